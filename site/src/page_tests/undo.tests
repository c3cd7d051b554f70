import test_tabs { BrowserTab, css, open_tab }
import ./helpers { margins, phrase_in_use, reword, solve_first_memo, wording }

with test_tabs

fn score(tab: BrowserTab) -> List<Text> { tab.texts(css(".score span")) }

test "changes count the places that differ from the draft, and not the moves" {
  tab = open_tab("/")
  expect score(tab) == ["Changes 0", "Par 2"]
  reword(tab, "rumors", "jokes")
  reword(tab, "jokes", "legends")
  reword(tab, "desist.", "stop")
  expect score(tab) == ["Changes 2", "Par 2"]
  reword(tab, "legends", "rumors")
  expect score(tab) == ["Changes 1", "Par 2"]
}

test "Undo takes back one change at a time, and Start over can be undone" {
  tab = open_tab("/")
  reword(tab, "rumors", "rumors")
  expect tab.is_disabled("Undo") and tab.is_disabled("Start over")
  reword(tab, "For the record,", "team")
  reword(tab, "rumors", "jokes")
  tab.click("Start over")
  expect margins(tab) == ["FAI"]
  tab.click("Undo")
  expect score(tab)[0] == "Changes 2"
  tab.press_in("Type a phrase", "ctrl+z")
  expect phrase_in_use(tab) == "rumors" and margins(tab) == ["TEF"]
  tab.click("Undo")
  expect margins(tab) == ["FAI"] and tab.is_disabled("Undo")
}

test "a hint opens a place and marks a phrase, until the wording changes" {
  tab = open_tab("/")
  reword(tab, "For the record,", "team")
  tab.click("Hint")
  expect tab.texts(css("li:has(.hint) .phrase")) == ["an enterprise,"]
  tab.click("Next place")
  expect tab.count(css(".hint")) == 0
  tab.click("Hint")
  tab.click(css("li:has(.hint)"))
  expect margins(tab) == ["TEA"] and tab.count(css(".hint")) == 0 and tab.is_disabled("Hint")
}

test "Undo and Start over are saved" {
  tab = open_tab("/")
  reword(tab, "For the record,", "team")
  tab.click(each("Undo", "Start over"))
  tab.reload()
  expect margins(tab) == ["FAI"]
}

test "a hint is put away by Undo, since it was for another wording" {
  tab = open_tab("/")
  reword(tab, "For the record,", "team")
  tab.click("Hint")
  expect tab.count(css(".hint")) == 1
  tab.click("Undo")
  expect tab.count(css(".hint")) == 0
}

test "a hint is put away when a memo is opened" {
  tab = open_tab("/")
  tab.click("Hint")
  expect tab.count(css(".hint")) == 1
  tab.click("Monday, 12:25")
  expect tab.count(css(".hint")) == 0
}

test "Start over can still be undone after a click on the round that's already open" {
  tab = open_tab("/")
  solve_first_memo(tab)
  tab.click("Start over")
  tab.click("Monday, 9:10")
  tab.press_in("Type a phrase", "ctrl+z")
  expect margins(tab) == ["TEA"]
}

test "Undo lasts until a reload or a visit to another memo" {
  tab = open_tab("/")
  solve_first_memo(tab)
  expect tab.is_enabled("Undo")
  if each(true, false) {
    tab.reload()
  } else {
    tab.click("Monday, 12:25")
    tab.click("Monday, 9:10")
  }

  expect margins(tab) == ["TEA"] and tab.is_disabled("Undo")
}

test "the usual keys for Redo don't undo anything" {
  tab = open_tab("/")
  solve_first_memo(tab)
  tab.press(each("meta+shift+z", "ctrl+shift+z"))
  expect margins(tab) == ["TEA"]
}

test "Z undoes exactly when Ctrl or Cmd is held by itself" {
  held = "{each("", "alt+")}{each("", "ctrl+", "meta+")}{each("", "shift+")}"
  tab = open_tab("/")
  draft = wording(tab)
  tab.click(css(".phrase", text: "Team,"))
  tab.press_in("Type a phrase", "{held}z")
  expect (wording(tab) == draft) == (held == "ctrl+" or held == "meta+")
}
