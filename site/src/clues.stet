// Points out where the letters that the margins need next can be found. A clue is only a lead: it
// doesn't say that the word can be brought to the margin.
import ./memo { Memo, Place }
import ./office { Delivery }
import ./order { Order }
import ./printout { Printout }
import ./wrap { initial }

pub data Clue { place: Int, letter: Char }

pub fn clues_for(memo: Memo, orders: [Order]) -> List<Clue> {
  var clues = List<Clue>()
  for order in orders {
    printout = Printout(memo, order)
    line = printout.rows.find_where(row => not row.is_right()) else continue
    letter = printout.rows[line].wanted else continue
    for place in places_near(printout, line) {
      clue = Clue { place, letter }
      if offers(memo.places[place], letter) and not clues.has(clue) { clues.push(clue) }
    }
  }

  clues
}

// What to do next for one machine, in words.
pub fn advice_for(memo: Memo, delivery: Delivery) -> Text {
  rows = Printout(memo, delivery.order()).rows
  name = delivery.to.first_name
  line =
    rows.find_where(row => not row.is_right()) else return "{name} will read {delivery.secret}."
  letter = rows[line].wanted else return "{name}'s fax is too long. End it on line {line}."
  "{name}'s line {line + 1} must begin with {letter}."
}

// Only the opener can begin the first line. For any other, these are the places that are on it or
// on a line next to it.
fn places_near(printout: Printout, line: Int) -> List<Int> {
  if line == 0 { return [0] }
  with_words = printout.words.filter(word => (word.line - line).abs() <= 1).map(word => word.place)
  left_out = printout.gaps.filter(gap => (gap.line - line).abs() <= 1).map(gap => gap.place)
  (with_words + left_out).filter(place => place > 0)
}

fn offers(place: Place, letter: Char) -> Bool {
  place.phrases.any(phrase => phrase.words.any(word => Char(initial(word)) == letter))
}
