// Choosing a place, and trying and taking a phrase there. pointing.tests has what needs a layout.
import test_tabs { css, open_tab, role }
import ./helpers { fax, margins, phrase_in_use, reword, score }

with test_tabs

test "typing a listed phrase rewords the memo and moves the line breaks" {
  tab = open_tab("/")
  reword(tab, "For the record,", "team")
  expect phrase_in_use(tab) == "Team,"
  expect margins(tab) == ["TEF"]
  expect tab.count(css(".guide.safe")) == 2
  expect tab.attribute(css("svg.fax"), "aria-label")
    == "Priya's fax reads TEF: Team, rumors about the AV / equipment must desist. This is a / family, not a circus."
}

test "a phrase that isn't listed here is refused, even if it's listed elsewhere" {
  tab = open_tab("/")
  phrase = each("Tea time", "legends", "-")
  reword(tab, "For the record,", phrase)
  expect tab.texts(css(".refusal")) == ["“{phrase}” isn't listed for this place."]
  expect phrase_in_use(tab) == "For the record," and margins(tab) == ["FAI"]
}

test "a half-typed phrase is shown on the paper, and dropped by Escape or by moving on" {
  tab = open_tab("/")
  tab.type("Type a phrase", "te")
  expect margins(tab) == ["TEF"] and phrase_in_use(tab) == "For the record,"
  if each(true, false) { tab.press("escape") } else { tab.click(role(:button, "rumors")) }
  expect margins(tab) == ["FAI"] and tab.value("Type a phrase") == ""
}

test "pointing at a phrase tries it, and clicking takes it" {
  tab = open_tab("/")
  tab.hover(css("li", text: "Team, −10"))
  expect margins(tab) == ["TEF"]
  tab.hover("Next place")
  expect margins(tab) == ["FAI"]
  tab.click(css(".phrase", text: "Team,"))
  expect phrase_in_use(tab) == "Team,"
}

test "the book lists a place's phrases by length, with what each adds" {
  tab = open_tab("/")
  tab.click(role(:button, "desist."))
  expect tab.texts(css(".phrase"))
    == ["end.", "stop.", "halt.", "desist.", "let up.", "go no further."]
  expect tab.texts(css(".growth")) == ["−3", "−2", "−2", "in use", "±0", "+7"]
}

test "the arrow keys move between places and phrases" {
  tab = open_tab("/")
  tab.press_in("Type a phrase", "right")
  expect phrase_in_use(tab) == "rumors"
  tab.press("down")
  tab.press("enter")
  expect phrase_in_use(tab) == "jokes"
  tab.press("left")
  tab.press("left")
  expect phrase_in_use(tab) == "a circus."
}

test "Enter in the empty field moves on to the next place that isn't fixed" {
  tab = open_tab("/")
  for next in ["rumors", "about", "AV equipment"] {
    tab.press("enter")
    expect phrase_in_use(tab) == next
  }

  expect margins(tab) == ["FAI"] and score(tab)[0] == "Changes 0" and tab.count(css("dialog")) == 0
}

test "a word on the paper opens its place, unless it's fixed" {
  tab = open_tab("/")
  tab.click(css(".word", text: "equipment"))
  expect phrase_in_use(tab) == "AV equipment"
  tab.click(css(".word:not(.open)"))
  expect phrase_in_use(tab) == "AV equipment"
}

test "a player can type at once, without clicking anything" {
  expect open_tab("/").is_focused("Type a phrase")
}

test "Enter takes the phrase that the paper shows, when the pointer follows the arrow keys" {
  tab = open_tab("/")
  tab.press("down")
  tab.hover(css(".phrase", text: "To be clear,"))
  tab.press("enter")
  expect phrase_in_use(tab) == "To be clear,"
}

test "an optional phrase can be typed in and left out again" {
  tab = open_tab("/")
  tab.click("Friday, 9:00")
  tab.click(css("{fax(1)} .word:has(.caret)"))
  tab.type("Type a phrase", "quite")
  tab.press("enter")
  expect phrase_in_use(tab) == "quite" and tab.count(css(".caret")) == 0
  tab.type("Type a phrase", "-")
  tab.press("enter")
  expect phrase_in_use(tab) == "+" and tab.count(css(".caret")) == 2
}

test "Enter takes the first phrase that begins with what's typed" {
  tab = open_tab("/")
  reword(tab, "For the record,", "t")
  expect phrase_in_use(tab) == "Team,"
}

test "a curly apostrophe, as smart punctuation types it, counts as a straight one" {
  tab = open_tab("/")
  tab.click("Friday, 4:55")
  reword(tab, "Legal's", "HR’s")
  expect phrase_in_use(tab) == "HR's"
}
