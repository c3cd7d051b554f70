// Composes a memo that can hide the given secrets.
//
// It tries sentences from the phrase book, one section at a time, and backs up whenever no wording
// of the memo so far keeps every margin right. So a solution is known before there's a draft.
import random { Rng }
import ./assignment { Assignment }
import ./memo { Memo, Place }
import ./order { Order }
import ./phrase_book { Section }
import ./search { Search }
import ./wrap { initial }

// These limit the work that's spent on secrets that the phrase book can't hide.
const attempts_per_topic = 6
const sentences_per_attempt = 250

const decoy_openers = 3

// A memo as far as it has been written, with a random wording that the search measures from.
data Outline { places: List<Place>, picks: List<Int>, search: Search }

type Composer { rng: Rng, orders: [Order], par: Int, sentences_left: Int = sentences_per_attempt }

// The same arguments always give the same assignment. Its solution takes exactly `par` changes.
// Neighboring seeds start from different topics.
pub fn compose(orders: [Order], par: Int, seed: u32) -> Assignment? {
  require not orders.is_empty() and par >= 1
  claim if result is some(made) { made.orders == orders }

  topics = phrase_book.topics
  for turn in 0..topics.size {
    topic = topics[(Int(seed) + turn) % topics.size]
    sections = phrase_book.sections_on(topic)
    for attempt in 0..attempts_per_topic {
      rng = random.stream(seed, turn * attempts_per_topic + attempt)
      var composer = Composer { rng, orders, par }
      start = composer.open()
      (draft, solution) = composer.write(start, sections) else continue
      if Assignment.checked(topic.subject, orders, draft, solution) is some(made) { return made }
    }
  }

  none
}

// The draft always opens with a wrong letter, which gives the player a plain first move.
fn Composer.open(edit self) -> Outline {
  letter = @orders[0].secret[0]
  right = phrase_book.openers.filter(opener => initial(opener.words[0]) == letter)
  wrong = phrase_book.openers.filter(opener => initial(opener.words[0]) != letter)
  decoys = @rng.sample(wrong, decoy_openers)
  place = Place { phrases: (right + decoys).sorted_by(opener => opener.text()) }
  pick = place.phrases.find(decoys[0]) else panic("the decoys are among the phrases")
  var search = Search(@orders)
  search.advance(place, pick)
  Outline { places: [place], picks: [pick], search }
}

// Goes on with a sentence from the first of these sections, and returns a draft and its solution.
fn Composer.write(edit self, outline: Outline, sections: [Section]) -> (Memo, Memo)? {
  sentences = (try sections.first()).sentences
  var choices = List.filled_by(sentences.size, i => i)
  @rng.shuffle(edit choices)
  for choice in choices {
    if @sentences_left == 0 { return none }
    @sentences_left -= 1
    longer = @add_sentence(outline, sentences[choice]) else continue
    if @conclude(longer) is some(found) { return found }
    for next in 1..sections.size {
      if @write(longer, sections[next..]) is some(found) { return found }
    }
  }

  none
}

fn Composer.add_sentence(edit self, outline: Outline, sentence: [Place]) -> Outline? {
  var search = copy outline.search, picks = copy outline.picks
  for place in sentence {
    pick = @rng.below(place.phrases.size)
    search.advance(place, pick)
    if search.is_stuck() { return none }
    picks.push(pick)
  }

  Outline { places: outline.places + sentence, picks, search }
}

// Ends the memo here if it can. Each step that the draft then takes toward its nearest solution
// leaves that solution the nearest, so the draft can be brought to exactly par.
fn Composer.conclude(edit self, outline: Outline) -> (Memo, Memo)? {
  route = try outline.search.best()
  if route.changes < @par { return none }
  solution = try Memo.worded(outline.places, route.picks)
  var draft = try Memo.worded(outline.places, outline.picks)
  after_opener = draft.differences(solution).filter(at => at > 0)
  for at in @rng.sample(after_opener, route.changes - @par) {
    _ = draft.substitute(at, solution.picks[at])
  }

  if @orders.any(order => is_given_away(order, draft)) { return none }
  (draft, solution)
}

fn is_given_away(order: Order, draft: Memo) -> Bool {
  2 * order.letters_in_place(draft).count(is_in_place => is_in_place) >= order.secret.size
}
