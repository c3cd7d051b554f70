// Narrow windows and touch screens. These tests run in Chromium.
import test_tabs { css, open_blank_tab, open_tab }
import ./helpers { margins, phrase_in_use, received, solve_first_memo }

with test_tabs

test "the widest round fits a phone, a tablet and a laptop" {
  tab = open_tab("/")
  tab.resize(each(360, 768, 1024, 1280), 740)
  tab.click("Wednesday, 2:15")
  expect not tab.overflows_horizontally(css("html"))
}

test "the proofreader and its message fit a phone" {
  tab = open_tab("/")
  tab.resize(each(320, 390), 740)
  tab.type("Proofreader", "Par")
  expect not tab.overflows_horizontally(css("html"))
  expect not tab.overflows_horizontally(css(".controls"))
}

test "the form for one's own secret fits a phone, and so does Marge's paper" {
  tab = open_tab("/?secret=PIZZA%20PARTY&seed=4&to=Marge")
  width = each(320, 390)
  tab.resize(width, 640)
  for part in [css("dialog select"), css("dialog .alert"), css("dialog .primary")] {
    box = tab.bounding_box(part)
    expect box.x >= 0.0 and box.x + box.width <= F64(width)
    expect box.y >= 0.0 and box.y + box.height <= 640.0
  }

  expect not tab.overflows_horizontally(css("dialog"))
  tab.visit("/?secret=HELP&seed=4821&to=Marge")
  expect margins(tab) == ["GIRE"] and not tab.overflows_horizontally(css("html"))
}

test "on a phone, the help opens at its top" {
  tab = open_tab("/")
  tab.resize(360, 640)
  tab.click("How to play")
  expect tab.bounding_box(css("dialog h2")).y >= 0.0
}

test "a finger can reword the memo on the paper, and no keyboard comes up" {
  tab = open_blank_tab()
  tab.add_touch_screen()
  tab.resize(390, 800)
  tab.visit("/")
  tab.tap(css(".phrase", text: "Team,"))
  tab.tap(css(".word", text: "family,"))
  expect phrase_in_use(tab) == "a family," and not tab.is_focused("Type a phrase")
  tab.tap(css(".phrase", text: "an enterprise,"))
  expect margins(tab) == ["TEA"]
}

test "a tap on Send fax sends the phrase that's being typed" {
  tab = open_blank_tab()
  tab.add_touch_screen()
  tab.resize(390, 800)
  tab.visit("/")
  tab.tap("Type a phrase")
  tab.type("Type a phrase", "te")
  tab.tap("Send fax")
  expect received(tab) == ["TEF"]
}

test "on a phone, the next memo starts at the top of the page" {
  tab = open_blank_tab()
  tab.add_touch_screen()
  tab.resize(390, 560)
  tab.visit("/")
  solve_first_memo(tab)
  tab.click("Send fax")
  expect tab.bounding_box(css(".masthead")).y < 0.0
  tab.click("Next memo")
  expect tab.bounding_box(css(".masthead")).y == 0.0
}
