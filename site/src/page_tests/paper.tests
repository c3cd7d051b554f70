// What the machines draw: the words, the carets, the paper's length and the lamps.
import test_tabs { css, open_tab }
import ../job { workday }
import ../wrap { Width, printed_lines }
import ./helpers { fax, margins, reword, solve_first_memo }

with test_tabs

// The first memo is printed 32 wide:
//
//     For the record, rumors about the
//     AV equipment must desist. This
//     is a family, not a circus.

test "the first memo is printed, with the secret penciled beside it" {
  tab = open_tab("/")
  expect tab.texts(css(".guide .wanted")) == ["T", "E", "A"]
  expect margins(tab) == ["FAI"]
  expect tab.count(css(".guide.safe")) == 0
  expect tab.count(css(".free")) == 0 + 2 + 6
}

test "each word is drawn in its own columns" {
  tab = open_tab("/")
  reword(tab, "For the record,", "team")
  expect tab.attribute(css(".word", text: "desist."), "style") == "translate: 150px 27px;"
}

test "the lamp is lit only while the margin is the secret" {
  tab = open_tab("/")
  expect tab.count(css(".machine.ready")) == 0
  solve_first_memo(tab)
  expect tab.count(css(".machine.ready")) == 1
  expect tab.texts(css(".changed")) == ["Team,", "an enterprise,"]
}

test "the paper grows by a line when the memo does" {
  tab = open_tab("/")
  expect tab.attribute(css(".sheet[style]"), "style") == "translate: 0px 147px;"
  reword(tab, "desist.", "go no further")
  reword(tab, "not", "rather than")
  expect tab.count(css(".guide")) == 4
  expect tab.attribute(css(".sheet[style]"), "style") == "translate: 0px 174px;"
}

test "a caret follows the same word on each machine" {
  tab = open_tab("/")
  tab.click("Friday, 9:00")

  // "relabeled eventually. It has become" is Marge's second line as far as the gap, and
  // "eventually. It has become" is Otis's third.
  expect tab.attribute(css("{fax(0)} .word:has(.caret)"), "style") == "translate: 350px 27px;"
  expect tab.attribute(css("{fax(1)} .word:has(.caret)"), "style") == "translate: 250px 54px;"
}

test "each machine draws every word where it comes in its own printed lines" {
  tab = open_tab("/")
  tab.click("Friday, 9:00")
  words = workday(1, 9).assignment.draft.words()
  (machine, width): (Int, Width) = each((0, 44), (1, 28))
  expect tab.count(css("{fax(machine)} .word text")) == words.size
  for number, line in printed_lines(words, width) {
    var column = 0
    for word in line.words() {
      // A browser leaves out the second distance when it's zero.
      offset = if number == 0 { "{column * 10}px" } else { "{column * 10}px {number * 27}px" }
      expect tab.texts(css("{fax(machine)} .word[style='translate: {offset};'] text")) == [word]
      column += word.size + 1
    }
  }
}
