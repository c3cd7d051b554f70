fn listed(places: [Place]) -> List<List<Text>> {
  places.map(place => place.phrases.map(phrase => phrase.text()))
}

test "a sentence is read as fixed text, synonyms and optional phrases" {
  places = read_sentence("the * is (sadly|once again) out of [order|action].", topic: "fax|machine")
  expect listed(places) == [
    ["the"],
    ["fax", "machine"],
    ["is"],
    ["", "sadly", "once again"],
    ["out of"],
    ["order.", "action."],
  ]
}

test "entries are paragraphs, whose lines are joined" {
  expect read_entries("# A note.\n\none\n  two\n\nthree\n") == ["one two", "three"]
}
