// Whether a hint can be seen, in real windows. These tests run in Chromium.
import test_tabs { BrowserTab, css, open_tab }
import ./playing { is_in_window, phrase_in_use }
import ./week { round_count }

with test_tabs

fn is_hint_in_window(tab: BrowserTab, width: Int, height: Int) -> Bool {
  is_in_window(tab, css(".hint"), width, height)
    and is_in_window(tab, css("li:has(.hint) .phrase"), width, height)
}

test "in a short window, the first hint of each of the week's memos is in view" {
  set_time_limit(120s)
  tab = open_tab("/")
  tab.resize(1280, 600)
  for number in 1..=round_count {
    tab.click("{week.round(number).day}, {week.round(number).time}")
    tab.click("Hint")
    expect is_hint_in_window(tab, 1280, 600)
  }

  expect tab.texts(css("li:has(.hint) .phrase")) == ["Distressingly,"]
  tab.click(css(".hint"))
  expect phrase_in_use(tab) == "Distressingly,"
}

test "a hint that's already in view doesn't scroll the page" {
  tab = open_tab("/")
  tab.resize(1920, 950)
  tab.click("Hint")
  expect is_hint_in_window(tab, 1920, 950) and tab.bounding_box(css("body")).y == 0.0
}
