// A memo is a row of places, each of which holds one of the phrases that are listed for it.
import unicode
import ./wrap { Word }

// An optional phrase that's left out has no words.
pub data Phrase { words: List<Word> }

pub fn Phrase.text(self) -> Text { @words.join(" ") }

// The columns that the phrase takes up in the middle of a line, with the space before it.
pub fn Phrase.columns(self) -> Int { @words.sum(word => word.size + 1) }

// A place with only one phrase is fixed text.
pub data Place { phrases: List<Phrase> } where phrases.size >= 1

pub fn Place.is_fixed(self) -> Bool { @phrases.size == 1 }

// The letters and digits of a text, in order, with A to Z in lower case. Those of other alphabets
// count too, so "mugé" can't pass for "mug".
spec fn spelling(text: Str) -> [Char] {
  text.chars
    .map(c => c.lower_ascii())
    .filter(c => c is 'a'..='z' | '0'..='9' or (Int(c) >= 128 and unicode.is_word_char(c)))
}

// What's compared when someone types a phrase. Capitals, punctuation and spaces don't matter.
pub fn typing_key(text: Str) -> List<Char> {
  claim result == spelling(text)

  text.chars.list().map(c => c.lower_ascii()).filter(is_spelled)
}

fn is_spelled(c: Char) -> Bool {
  if Int(c) < 128 { u8(Int(c)).is_letter() or c.is_digit() } else { unicode.is_word_char(c) }
}

pub fn Phrase.is_typed_as(self, typed: Str) -> Bool {
  claim result == (spelling(@text()) == spelling(typed))

  typing_key(@text()) == typing_key(typed)
}

// The position of the phrase that was typed, if it's listed for this place.
pub fn Place.look_up(self, typed: Str) -> Size? {
  claim (result is none) == not @phrases.any(phrase => phrase.is_typed_as(typed))
  claim if result is some(pick) { pick < @phrases.size and @phrases[pick].is_typed_as(typed) }

  @phrases.find_where(phrase => phrase.is_typed_as(typed))
}

// The phrases that begin with what's been typed so far. One that's complete comes first.
pub fn Place.completions(self, typed: Str) -> List<Int> {
  claim every pick in result { 0 <= pick < @phrases.size }

  // Enter takes the first, so typing a whole phrase gives that phrase, and not a longer one.
  claim if @look_up(typed) is some(pick) { result.first() == pick }

  // Nothing else is offered, and none is missed. With no letters, only a whole phrase matches.
  claim every pick in result {
    spelling(typed).is_prefix_of(spelling(@phrases[pick].text()))
  }

  claim if spelling(typed).is_empty() {
    every pick in result { @phrases[pick].is_typed_as(typed) }
  } else {
    every pick, phrase in @phrases {
      if spelling(typed).is_prefix_of(spelling(phrase.text())) { result.has(pick) }
    }
  }

  start = typing_key(typed)
  var picks = List<Int>()
  if @look_up(typed) is some(pick) { picks.push(pick) }
  if start.is_empty() { return picks }
  for pick, phrase in @phrases {
    if typing_key(phrase.text()).starts_with(start) and not picks.has(pick) { picks.push(pick) }
  }

  picks
}

// Whether the picks name one listed phrase for each place.
pub fn are_listed(places: [Place], picks: [Int]) -> Bool {
  claim result
    == (picks.size == places.size
      and every at, pick in picks { places[at].phrases.get(pick) is not none })

  picks.size == places.size
    and every at in 0..places.size { 0 <= picks[at] < places[at].phrases.size }
}

// A memo holds no text of its own, so it can't say anything that isn't listed.
pub type Memo { pub readonly places: List<Place>, pub readonly picks: List<Int> }
  claim @picks.size == @places.size
  claim every at in 0..@places.size { 0 <= @picks[at] < @places[at].phrases.size }

pub fn Memo.worded(places: [Place], picks: [Int]) -> Memo? {
  claim (result is not none) == are_listed(places, picks)
  claim if result is some(memo) { memo.places == places and memo.picks == picks }

  if not are_listed(places, picks) { return none }
  Memo { places, picks }
}

pub proof fn is_a_wording(memo: Memo, picks: [Int]) {
  require picks.size == memo.places.size
  require every at, pick in picks { 0 <= pick < memo.places[at].phrases.size }
  claim any wording: Memo { wording.places == memo.places and wording.picks == picks }

  made = Memo { places: memo.places, picks }
  prove made.places == memo.places and made.picks == picks
}

// Returns false, and changes nothing, unless that phrase is listed for that place.
pub fn Memo.substitute(edit self, at: Int, pick: Int) -> Bool {
  claim result == (0 <= at < @places.size and 0 <= pick < @places[at].phrases.size)
  claim @places == old @places
  claim if result { @picks[at] == pick } else { identical(self, old self) }
  claim every other in 0..@picks.size { other == at or @picks[other] == (old @picks)[other] }

  if not (0 <= at < @places.size and 0 <= pick < @places[at].phrases.size) { return false }
  @picks[at] = pick
  true
}

pub fn Memo.phrase(self, at: Int) -> read Phrase { @places[at].phrases[@picks[at]] }

// The words of the picked phrases, in every place before this one.
pub spec fn Memo.words_before(self, end: Int) -> [Word] {
  require 0 <= end <= @places.size

  range_list(0, end).flat_map(at => @places[at].phrases[@picks[at]].words)
}

pub fn Memo.words(self) -> List<Word> {
  claim result == @words_before(@places.size)

  var words = List<Word>()
  for at in 0..@places.size { words.extend(@phrase(at).words) }
  words
}

// The next place that can be reworded, going round from the last to the first, or the other way.
pub fn Memo.open_place_after(self, at: Int, step: Int) -> Int {
  for distance in 1..@places.size {
    next = (at + distance * step).floor_mod(@places.size)
    if not @places[next].is_fixed() { return next }
  }

  at
}

// The number of places in which two wordings of one memo have different picks.
pub spec fn distance(from: [Int], to: [Int]) -> Int {
  range_list(0, min(from.size, to.size)).count(at => from[at] != to[at])
}

pub proof fn same_at_no_distance(from: Memo, to: Memo) {
  require from.places == to.places
  claim (distance(from.picks, to.picks) == 0) == (from == to)
}

pub proof fn distance_after_change(from: [Int], to: [Int], at: Int, pick: Int) {
  require from.size == to.size and 0 <= at < from.size
  claim distance(from.with_item_at(at, pick), to)
    == distance(from, to) - Int(from[at] != to[at]) + Int(pick != to[at])

  count_differs_at(
    range_list(0, from.size),
    at,
    i => from.with_item_at(at, pick)[i] != to[i],
    i => from[i] != to[i],
  )
}

// The places that are worded differently in another wording of the same memo.
pub fn Memo.differences(self, other: Memo) -> List<Int> {
  claim every at in result { 0 <= at < @picks.size and other.picks.get(at) != @picks[at] }
  claim if other.places == @places { result.size == distance(@picks, other.picks) }

  List.filled_by(@picks.size, at => at).filter(at => other.picks.get(at) != @picks[at])
}

// How many of the first places would change if they took these picks.
pub fn Memo.changes_in(self, picks: [Int]) -> Int {
  require picks.size <= @picks.size
  claim result == distance(@picks, picks)

  List.filled_by(picks.size, at => at).count(at => @picks[at] != picks[at])
}
