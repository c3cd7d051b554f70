// Pink shows where to look for the letter that a margin needs next. This file has the pink for when
// the proofreader is off, and proofreader.stet has the exact pink for when it's on.
import ./memo { Memo, Place }
import ./order { Order }
import ./printout { Printout }
import ./wrap { initial }

pub data PinkPlace { place: Int, letter: Char }

// The places near the first wrong line that have a word with its letter. That word may not be able
// to reach the margin.
pub fn nearby_pink(memo: Memo, order: Order) -> List<PinkPlace> {
  printout = Printout(memo, order)
  line = printout.rows.find_where(row => not row.is_right()) else return []
  letter = printout.rows[line].wanted else return []
  var pink = List<PinkPlace>()
  for place in Set.of(places_near(printout, line)) {
    if offers(memo.places[place], letter) { pink.push(PinkPlace { place, letter }) }
  }

  pink
}

// Only the opener can begin the first line. For any other, these are the places that are on it or
// on a line next to it.
fn places_near(printout: Printout, line: Int) -> List<Int> {
  if line == 0 { return [0] }
  with_words = printout.words.filter(word => (word.line - line).abs() <= 1).map(word => word.place)
  left_out = printout.gaps.filter(gap => (gap.line - line).abs() <= 1).map(gap => gap.place)
  (with_words + left_out).filter(place => place > 0)
}

fn offers(place: Place, letter: Char) -> Bool {
  place.phrases.any(phrase => phrase.words.any(word => Char(initial(word)) == letter))
}
