// What a hint shows, what it costs, and whether it can be seen. The last of those needs Chromium.
import test_tabs { BoundingBox, BrowserTab, css, open_tab }
import ../week { round_count }
import ./helpers {
  is_in_window, margins, phrase_in_use, reword, scroll_down, solve_first_memo, stars,
}

with test_tabs

test "a hint opens a place and marks a phrase, until the wording changes" {
  tab = open_tab("/")
  reword(tab, "For the record,", "team")
  tab.click("Hint")
  expect tab.texts(css("li:has(.hint) .phrase")) == ["an enterprise,"]
  tab.click("Next place")
  expect tab.count(css(".hint")) == 0
  tab.click("Hint")
  tab.click(css("li:has(.hint)"))
  expect margins(tab) == ["TEA"] and tab.count(css(".hint")) == 0 and tab.is_disabled("Hint")
}

test "a hint is put away by Undo, since it was for another wording" {
  tab = open_tab("/")
  reword(tab, "For the record,", "team")
  tab.click("Hint")
  expect tab.count(css(".hint")) == 1
  tab.click("Undo")
  expect tab.count(css(".hint")) == 0
}

test "a hint is put away when a memo is opened" {
  tab = open_tab("/")
  tab.click("Hint")
  expect tab.count(css(".hint")) == 1
  tab.click("Monday, 12:25")
  expect tab.count(css(".hint")) == 0
}

test "a hint costs a star, even after starting over" {
  tab = open_tab("/")
  reword(tab, "rumors", "jokes")
  tab.click("Hint")
  tab.click("Start over")
  solve_first_memo(tab)
  tab.click("Send fax")
  expect tab.texts(css(".earned")) == ["Past the boss", "2 changes, par 2"]
}

test "a hint that's only looked at outlasts a reload" {
  tab = open_tab("/")
  tab.click("Hint")
  tab.reload()
  solve_first_memo(tab)
  tab.click("Send fax")
  expect stars(tab)[0] == 2
}

test "a hint still counts after a visit to another memo, even when nothing can be saved" {
  tab = open_tab("/")
  tab.set_storage_full(each(false, true))
  tab.click("Hint")
  tab.click("Monday, 12:25")
  tab.click("Monday, 9:10")
  solve_first_memo(tab)
  tab.click("Send fax")
  expect tab.texts(css(".earned")) == ["Past the boss", "2 changes, par 2"]
}

test "a hint in one tab counts against the same memo in another" {
  (first, second) = (open_tab("/"), open_tab("/"))
  first.click("Hint")
  solve_first_memo(second)
  second.click("Send fax")
  expect second.texts(css(".earned")) == ["Past the boss", "2 changes, par 2"]
  expect stars(second)[0] == 2
}

fn is_hint_in_window(tab: BrowserTab, width: Int, height: Int) -> Bool {
  is_in_window(tab, css(".hint"), width, height)
    and is_in_window(tab, css("li:has(.hint) .phrase"), width, height)
}

test "in a short window, the first hint of each of the week's memos is in view" {
  set_time_limit(120s)
  tab = open_tab("/")
  tab.resize(1280, 600)
  for number in 1..=round_count {
    tab.click("{week.round(number).day}, {week.round(number).time}")
    tab.click("Hint")
    expect is_hint_in_window(tab, 1280, 600)
  }

  expect tab.texts(css("li:has(.hint) .phrase")) == ["Distressingly,"]
  tab.click(css(".hint"))
  expect phrase_in_use(tab) == "Distressingly,"
}

test "a hint that's already in view doesn't scroll the page" {
  tab = open_tab("/")
  tab.resize(1920, 950)
  tab.click("Hint")
  expect is_hint_in_window(tab, 1920, 950) and tab.bounding_box(css("body")).y == 0.0
}

fn is_inside(inner: BoundingBox, outer: BoundingBox) -> Bool {
  outer.x <= inner.x
    and inner.x + inner.width <= outer.x + outer.width
    and outer.y <= inner.y
    and inner.y + inner.height <= outer.y + outer.height
}

// It keeps to its own row, and nothing that floats over the page is on that.
fn is_hint_uncovered(tab: BrowserTab) -> Bool {
  row = tab.bounding_box(css("li:has(.hint)"))
  floating = css(".toast, #notices p")
  tab.bounding_boxes(css(".hint, li:has(.hint) .phrase")).all(box => is_inside(box, row))
    and (tab.count(floating) == 0 or not tab.bounding_boxes(floating).any(box => box.overlaps(row)))
}

// Copying the link brings up a toast, and full storage brings up a notice as the hint is saved.
test "each hint is in view with nothing over it, and the page scrolls only if it has to" {
  set_time_limit(120s)
  (width, height) = each((1366, 650), (1024, 500), (870, 400), (844, 340), (320, 568))
  tab = open_tab("/?secret=PIZZA%20PARTY&seed=5")
  tab.resize(width, height)
  tab.set_storage_full(true)
  tab.click("Copy a link to this memo")
  while tab.is_enabled("Hint") {
    tab.press_in("Hint", "enter")
    expect is_hint_in_window(tab, width, height) and is_hint_uncovered(tab)

    // It's asked for again from further up or down, which focusing the button may change.
    for distance in [0, 120, 5000] {
      scroll_down(tab, distance)
      tab.focus("Hint")
      (before, was_in_view) =
        (tab.bounding_box(css("body")), is_in_window(tab, css("li:has(.hint)"), width, height))
      tab.press("enter")
      expect is_hint_in_window(tab, width, height) and is_hint_uncovered(tab)
      if was_in_view { expect tab.bounding_box(css("body")) == before }
    }

    tab.click(css(".hint"))
  }

  expect tab.is_visible(css(".toast")) and tab.is_visible(css("#notices p"))
}

test "on the narrowest phone, a hint fits beside the longest phrases" {
  link = each("secret=JO&seed=0", "secret=UP&seed=10", "secret=UP&seed=22")
  tab = open_tab("/?{link}")
  tab.resize(320, 568)
  tab.click("Hint")
  expect is_hint_in_window(tab, 320, 568) and is_hint_uncovered(tab)
  expect not tab.overflows_horizontally(css("html"))
}
