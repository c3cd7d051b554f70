// What the page tests do and read, as a player would.
import test_tabs { BrowserTab, css }

// Selects the place that has this phrase in it now, and types another.
pub fn reword(tab: BrowserTab, from: Str, to: Str) {
  tab.click(css(".place", text: from))
  tab.type("Type a phrase", to)
  tab.press("enter")
}

pub fn margins(tab: BrowserTab) -> List<Text> { tab.texts(css(".reading")) }

// The margin that each colleague got, as the replies give it.
pub fn received(tab: BrowserTab) -> List<Text> {
  tab.texts(css(".reply .letters")).map(letters => letters.replace(" ", ""))
}

pub fn wording(tab: BrowserTab) -> List<Text> { tab.texts(css(".place")) }

pub fn phrase_in_use(tab: BrowserTab) -> Text { tab.texts(css(".place[aria-current]")).join("") }

pub fn solve_first_memo(tab: BrowserTab) {
  reword(tab, "For the record,", "team")
  reword(tab, "a family,", "an enterprise")
}

pub fn solve_by_hints(tab: BrowserTab) {
  while not tab.is_disabled("Hint") {
    tab.click("Hint")
    tab.click(css("li:has(.hint)"))
  }
}

pub fn stars(tab: BrowserTab) -> List<Int> {
  tab.texts(css(".stars")).map(text => text.split_text("★").list().size - 1)
}

// What the form for one's own secret says is wrong.
pub fn complaints(tab: BrowserTab) -> List<Text> { tab.texts(css("dialog .alert")) }

// Scrolls the page to this many pixels from its top, or as near as it goes.
pub fn scroll_down(tab: BrowserTab, distance: Int) {
  tab.scroll_by(css("body"), 0.0, -5000.0)
  if distance > 0 { tab.scroll_by(css("body"), 0.0, F64(distance)) }
}

pub fn is_in_window(tab: BrowserTab, target: Str, width: Int, height: Int) -> Bool {
  box = tab.bounding_box(target)
  box.x >= 0.0
    and box.x + box.width <= F64(width)
    and box.y >= 0.0
    and box.y + box.height <= F64(height)
}
