// Pointing at the phrase book's phrases, in real windows. These tests run in Chromium.
import test_tabs { BrowserTab, css, open_tab, wait }
import ./playing { phrase_in_use }

with test_tabs

fn scroll_to_bottom(tab: BrowserTab) { tab.scroll_by(css(".book input"), 0.0, 5000.0) }

// Unlike `click`, this doesn't look for a target, so it gets whatever is under the pointer.
fn click_without_moving(tab: BrowserTab) {
  tab.pointer_down()
  tab.pointer_up()
}

test "a phrase that adds a line to the paper stays under the pointer, and a click takes it" {
  is_link = each(true, false)
  (place, phrase): (Str, Str) = if is_link {
    ("naps", "debates")
  } else {
    ("past", "unusually far over")
  }

  tab = open_tab(if is_link { "/?secret=BIRTHDAY&seed=1&to=Otis" } else { "/" })
  tab.resize(1366, 650)
  if not is_link {
    tab.type("Week", "Week 2")
    tab.click("Monday, 12:25")
  }

  tab.click(css(".place", text: place))
  scroll_to_bottom(tab)
  (before, lines) = (tab.bounding_box(css(".book")), tab.count(css(".guide")))
  tab.hover(css(".phrase", text: phrase))
  wait(1s)
  expect tab.bounding_box(css(".book")) == before and tab.count(css(".guide")) == lines + 1
  click_without_moving(tab)
  expect phrase_in_use(tab) == phrase
}
