// What the page tests do and read, as a player would.
import test_tabs { BrowserTab, css }

// Selects the place that has this phrase in it now, and types another.
pub fn reword(tab: BrowserTab, from: Str, to: Str) {
  tab.click(css(".place", text: from))
  tab.type("Type a phrase", to)
  tab.press("enter")
}

pub fn margins(tab: BrowserTab) -> List<Text> { tab.texts(css(".reading")) }

pub fn phrase_in_use(tab: BrowserTab) -> Text { tab.texts(css(".place[aria-current]")).join("") }

pub fn solve_first_memo(tab: BrowserTab) {
  reword(tab, "For the record,", "team")
  reword(tab, "a family,", "an enterprise")
}
