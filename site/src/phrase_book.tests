import ./memo { Place }
import ./wrap { initial }

fn all_sentences() -> List<List<Place>> {
  topics.flat_map(topic => sections_on(topic).flat_map(section => section.sentences))
}

fn all_places() -> List<Place> {
  all_sentences().flat_map(sentence => sentence) + [Place { phrases: openers }]
}

test "typing any phrase finds that phrase, and not another in its place" {
  for place in all_places() {
    for pick, phrase in place.phrases { expect place.look_up(phrase.text()) == pick }
  }
}

test "no notation is left in a phrase" {
  for place in all_places() {
    for phrase in place.phrases { expect phrase.text().find_in(ascii_set("[]()|*#")) is none }
  }
}

test "every wording of a sentence has a first word and a full stop" {
  for sentence in all_sentences() {
    expect sentence[0].phrases.all(phrase => not phrase.words.is_empty())
    expect sentence[sentence.size - 1].phrases.all(phrase => phrase.text().ends_with("."))
  }
}

test "no word is only punctuation" {
  for place in all_places() {
    for phrase in place.phrases {
      expect phrase.words.all(word => initial(word) is 'A'..='Z' | '0'..='9')
    }
  }
}

test "each letter has two openers" {
  for letter in "ABCDEFGHIJKLMNOPQRSTUVWXYZ".bytes {
    expect openers.count(opener => initial(opener.words[0]) == letter) == 2
  }
}
