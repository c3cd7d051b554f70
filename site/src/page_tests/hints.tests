// Whether a hint can be seen, in real windows. These tests run in Chromium.
import test_tabs { BoundingBox, BrowserTab, css, open_tab }
import ../week { round_count }
import ./helpers { is_in_window, phrase_in_use, scroll_down }

with test_tabs

fn is_hint_in_window(tab: BrowserTab, width: Int, height: Int) -> Bool {
  is_in_window(tab, css(".hint"), width, height)
    and is_in_window(tab, css("li:has(.hint) .phrase"), width, height)
}

test "in a short window, the first hint of each of the week's memos is in view" {
  set_time_limit(120s)
  tab = open_tab("/")
  tab.resize(1280, 600)
  for number in 1..=round_count {
    tab.click("{week.round(number).day}, {week.round(number).time}")
    tab.click("Hint")
    expect is_hint_in_window(tab, 1280, 600)
  }

  expect tab.texts(css("li:has(.hint) .phrase")) == ["Distressingly,"]
  tab.click(css(".hint"))
  expect phrase_in_use(tab) == "Distressingly,"
}

test "a hint that's already in view doesn't scroll the page" {
  tab = open_tab("/")
  tab.resize(1920, 950)
  tab.click("Hint")
  expect is_hint_in_window(tab, 1920, 950) and tab.bounding_box(css("body")).y == 0.0
}

fn is_inside(inner: BoundingBox, outer: BoundingBox) -> Bool {
  outer.x <= inner.x
    and inner.x + inner.width <= outer.x + outer.width
    and outer.y <= inner.y
    and inner.y + inner.height <= outer.y + outer.height
}

// It keeps to its own row, and nothing that floats over the page is on that.
fn is_hint_uncovered(tab: BrowserTab) -> Bool {
  row = tab.bounding_box(css("li:has(.hint)"))
  floating = css(".toast, #notices p")
  tab.bounding_boxes(css(".hint, li:has(.hint) .phrase")).all(box => is_inside(box, row))
    and (tab.count(floating) == 0 or not tab.bounding_boxes(floating).any(box => box.overlaps(row)))
}

// Copying the link brings up a toast, and full storage brings up a notice as the hint is saved.
test "each hint is in view with nothing over it, and the page scrolls only if it has to" {
  set_time_limit(120s)
  (width, height) = each((1366, 650), (1024, 500), (870, 400), (844, 340), (320, 568))
  tab = open_tab("/?secret=PIZZA%20PARTY&seed=5")
  tab.resize(width, height)
  tab.set_storage_full(true)
  tab.click("Copy a link to this memo")
  while tab.is_enabled("Hint") {
    tab.press_in("Hint", "enter")
    expect is_hint_in_window(tab, width, height) and is_hint_uncovered(tab)

    // It's asked for again from further up or down, which focusing the button may change.
    for distance in [0, 120, 5000] {
      scroll_down(tab, distance)
      tab.focus("Hint")
      (before, was_in_view) =
        (tab.bounding_box(css("body")), is_in_window(tab, css("li:has(.hint)"), width, height))
      tab.press("enter")
      expect is_hint_in_window(tab, width, height) and is_hint_uncovered(tab)
      if was_in_view { expect tab.bounding_box(css("body")) == before }
    }

    tab.click(css(".hint"))
  }

  expect tab.is_visible(css(".toast")) and tab.is_visible(css("#notices p"))
}

test "on the narrowest phone, a hint fits beside the longest phrases" {
  link = each("secret=JO&seed=0", "secret=UP&seed=10", "secret=UP&seed=22")
  tab = open_tab("/?{link}")
  tab.resize(320, 568)
  tab.click("Hint")
  expect is_hint_in_window(tab, 320, 568) and is_hint_uncovered(tab)
  expect not tab.overflows_horizontally(css("html"))
}
