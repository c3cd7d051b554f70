// What the page tests do and read, as a player would.
import test_tabs { BrowserTab, css, open_blank_tab, wait }

pub const damaged_link = "This link is damaged. Ask for it again, or draft a new memo."
pub const save_notice = "Some saved progress couldn't be read."

// Opens the page in a browser that has this text as its saved progress.
pub fn open_with(saved: Str, address: Str = "/") -> BrowserTab {
  tab = open_blank_tab()
  tab.store(:local, "progress", saved)
  tab.visit(address)
  tab
}

// The day and the time on the note, as in "Monday, 9:10".
pub fn heading(tab: BrowserTab) -> Text { tab.texts(css(".note h2")).join(" and ") }

// The selector for a machine, counting from 0. CSS counts from 1, and the first drawing among the
// machines is their shading.
pub fn fax(machine: Int) -> Text { ".fax:nth-of-type({machine + 2})" }

// What a screen reader is told of each paper: whose it is, its margin and all of its lines.
pub fn papers(tab: BrowserTab) -> List<Text> {
  List.filled_by(margins(tab).size, machine => tab.name_of(css(fax(machine))))
}

// Whom each paper is for, and its margin, as in "Otis PIZZA".
pub fn readings(tab: BrowserTab) -> List<Text> {
  described = papers(tab)
  List.filled_by(described.size, i => "{described[i].cut_text("'s").0} {margins(tab)[i]}")
}

// Selects the place that has this phrase in it now, and types another.
pub fn reword(tab: BrowserTab, from: Str, to: Str) {
  tab.click(css(".place", text: from))
  tab.type("Type a phrase", to)
  tab.press("enter")
}

pub fn margins(tab: BrowserTab) -> List<Text> { tab.texts(css(".reading")) }

// The margin that each colleague got, as the replies give it.
pub fn received(tab: BrowserTab) -> List<Text> {
  tab.texts(css(".reply .letters")).map(letters => letters.replace(" ", ""))
}

pub fn replies(tab: BrowserTab) -> List<Text> { tab.texts(css(".reply .words")) }

pub fn wording(tab: BrowserTab) -> List<Text> { tab.texts(css(".place")) }

pub fn phrase_in_use(tab: BrowserTab) -> Text { tab.texts(css(".place[aria-current]")).join("") }

pub fn solve_first_memo(tab: BrowserTab) {
  reword(tab, "For the record,", "team")
  reword(tab, "a family,", "an enterprise")
}

pub fn solve_by_hints(tab: BrowserTab) {
  while not tab.is_disabled("Hint") {
    tab.click("Hint")
    tab.click(css("li:has(.hint)"))
  }
}

pub fn send_and_return(tab: BrowserTab) {
  tab.click("Send fax")
  tab.click("Back to the memo")
}

pub fn score(tab: BrowserTab) -> List<Text> { tab.texts(css(".score span")) }

pub fn stars(tab: BrowserTab) -> List<Int> {
  tab.texts(css(".stars")).map(text => text.split_text("★").list().size - 1)
}

// Opens the form for one's own secret, and drafts a memo there.
pub fn draft(tab: BrowserTab, secret: Str, to: Str? = none) {
  tab.click("Your own secret")
  draft_in_open_form(tab, secret, to: to)
}

// Fills in the form, and waits for the answer. Without `to`, the list is left as it is.
pub fn draft_in_open_form(tab: BrowserTab, secret: Str, to: Str? = none) {
  tab.type(css("dialog input"), secret)
  if to is some(name) { tab.type("Send to", name) }
  tab.click("Draft a memo")
  wait(1s)
}

// Whom the one paper is for, and how many characters it's drawn to hold, as in "Dale 38".
pub fn paper_for(tab: BrowserTab) -> Text {
  (name, _) = tab.name_of(css(".fax")).cut_text("'s fax")
  width = tab.attribute(css(".fax .paper"), "width")?.to_int() else panic("it has no width")
  "{name} {(width - 56) / 10}"
}

// What the Send to list shows. This opens the form to look, if it isn't open already.
pub fn chosen_colleague(tab: BrowserTab) -> Text {
  was_open = tab.count(css("dialog form")) == 1
  if not was_open { tab.click("Your own secret") }
  shown = tab.texts(css("dialog option:checked")).join(" and ")
  if not was_open { tab.click("Cancel") }
  shown
}

// What the form for one's own secret says is wrong.
pub fn complaints(tab: BrowserTab) -> List<Text> { tab.texts(css("dialog .alert")) }

// Scrolls the page to this many pixels from its top, or as near as it goes.
pub fn scroll_down(tab: BrowserTab, distance: Int) {
  tab.scroll_by(css("body"), 0.0, -5000.0)
  if distance > 0 { tab.scroll_by(css("body"), 0.0, F64(distance)) }
}

pub fn is_in_window(tab: BrowserTab, target: Str, width: Int, height: Int) -> Bool {
  box = tab.bounding_box(target)
  box.x >= 0.0
    and box.x + box.width <= F64(width)
    and box.y >= 0.0
    and box.y + box.height <= F64(height)
}
