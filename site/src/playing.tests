// What the page tests do and read, as a player would.
import test_tabs { BrowserTab, css }

// Selects the place that has this phrase in it now, and types another.
pub fn reword(tab: BrowserTab, from: Str, to: Str) {
  tab.click(css(".place", text: from))
  tab.type("Type a phrase", to)
  tab.press("enter")
}

pub fn margins(tab: BrowserTab) -> List<Text> { tab.texts(css(".reading")) }

// The margin that each colleague got, as the replies give it.
pub fn received(tab: BrowserTab) -> List<Text> {
  tab.texts(css(".reply .letters")).map(letters => letters.replace(" ", ""))
}

pub fn wording(tab: BrowserTab) -> List<Text> { tab.texts(css(".place")) }

pub fn phrase_in_use(tab: BrowserTab) -> Text { tab.texts(css(".place[aria-current]")).join("") }

pub fn solve_first_memo(tab: BrowserTab) {
  reword(tab, "For the record,", "team")
  reword(tab, "a family,", "an enterprise")
}

pub fn solve_by_hints(tab: BrowserTab) {
  while not tab.is_disabled("Hint") {
    tab.click("Hint")
    tab.click(css("li:has(.hint)"))
  }
}

pub fn stars(tab: BrowserTab) -> List<Int> {
  tab.texts(css(".stars")).map(text => text.split_text("★").list().size - 1)
}

// What the form for one's own secret says is wrong.
pub fn complaints(tab: BrowserTab) -> List<Text> { tab.texts(css("dialog .alert")) }
