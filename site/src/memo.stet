// A memo is a row of places, each of which holds one of the phrases that are listed for it.
import ./wrap { Word }

// An optional phrase that's left out has no words.
pub data Phrase { words: List<Word> }

pub fn Phrase.text(self) -> Text { @words.join(" ") }

// A place with only one phrase is fixed text.
pub data Place { phrases: List<Phrase> } where phrases.size >= 1

pub fn Place.is_fixed(self) -> Bool { @phrases.size == 1 }

// What's compared when someone types a phrase. Capitals, punctuation and spaces don't matter.
pub fn typing_key(text: Str) -> List<u8> {
  text.lower_ascii().bytes.filter(byte => not is_ignored(byte))
}

fn is_ignored(byte: u8) -> Bool { byte is ' ' | ',' | '.' | ':' | '!' | '?' | '-' | '\'' }

pub fn Phrase.is_typed_as(self, typed: Str) -> Bool { typing_key(@text()) == typing_key(typed) }

// The position of the phrase that was typed, if it's listed for this place.
pub fn Place.look_up(self, typed: Str) -> Size? {
  claim (result is none) == not @phrases.any(phrase => phrase.is_typed_as(typed))
  claim if result is some(pick) { pick < @phrases.size and @phrases[pick].is_typed_as(typed) }

  @phrases.find_where(phrase => phrase.is_typed_as(typed))
}

// Whether the picks name one listed phrase for each place.
pub fn are_listed(places: [Place], picks: [Int]) -> Bool {
  picks.size == places.size
    and every at in 0..places.size { 0 <= picks[at] < places[at].phrases.size }
}

// A memo holds no text of its own, so it can't say anything that isn't listed.
pub type Memo { pub readonly places: List<Place>, pub readonly picks: List<Int> }
  claim @picks.size == @places.size
  claim every at in 0..@places.size { 0 <= @picks[at] < @places[at].phrases.size }

pub fn Memo.worded(places: [Place], picks: [Int]) -> Memo? {
  claim (result is not none) == are_listed(places, picks)
  claim if result is some(memo) { memo.places == places and memo.picks == picks }

  if not are_listed(places, picks) { return none }
  Memo { places, picks }
}

// Returns false, and changes nothing, unless that phrase is listed for that place.
pub fn Memo.substitute(edit self, at: Int, pick: Int) -> Bool {
  claim result == (0 <= at < @places.size and 0 <= pick < @places[at].phrases.size)
  claim @places == old @places
  claim if result { @picks[at] == pick } else { identical(self, old self) }
  claim every other in 0..@picks.size { other == at or @picks[other] == (old @picks)[other] }

  if not (0 <= at < @places.size and 0 <= pick < @places[at].phrases.size) { return false }
  @picks[at] = pick
  true
}

pub fn Memo.phrase(self, at: Int) -> read Phrase { @places[at].phrases[@picks[at]] }

pub fn Memo.words(self) -> List<Word> {
  var words = List<Word>()
  for at in 0..@places.size { words.extend(@phrase(at).words) }
  words
}

// The places that are worded differently in another wording of the same memo.
pub fn Memo.differences(self, other: Memo) -> List<Int> {
  List.filled_by(@picks.size, at => at).filter(at => other.picks.get(at) != @picks[at])
}
