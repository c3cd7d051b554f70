// Undo and Start over.
import test_tabs { css, open_tab }
import ./helpers { margins, phrase_in_use, reword, score, solve_first_memo, wording }

with test_tabs

test "Undo takes back one change at a time, and Start over can be undone" {
  tab = open_tab("/")
  reword(tab, "rumors", "rumors")
  expect tab.is_disabled("Undo") and tab.is_disabled("Start over")
  reword(tab, "For the record,", "team")
  reword(tab, "rumors", "jokes")
  tab.click("Start over")
  expect margins(tab) == ["FAI"]
  tab.click("Undo")
  expect score(tab)[0] == "Changes 2"
  tab.press_in("Type a phrase", "ctrl+z")
  expect phrase_in_use(tab) == "rumors" and margins(tab) == ["TEF"]
  tab.click("Undo")
  expect margins(tab) == ["FAI"] and tab.is_disabled("Undo")
}

test "Undo and Start over are saved" {
  tab = open_tab("/")
  reword(tab, "For the record,", "team")
  tab.click(each("Undo", "Start over"))
  tab.reload()
  expect margins(tab) == ["FAI"]
}

test "Start over can still be undone after a click on the round that's already open" {
  tab = open_tab("/")
  solve_first_memo(tab)
  tab.click("Start over")
  tab.click("Monday, 9:10")
  tab.press_in("Type a phrase", "ctrl+z")
  expect margins(tab) == ["TEA"]
}

test "Undo lasts until a reload or a visit to another memo" {
  tab = open_tab("/")
  solve_first_memo(tab)
  expect tab.is_enabled("Undo")
  if each(true, false) {
    tab.reload()
  } else {
    tab.click("Monday, 12:25")
    tab.click("Monday, 9:10")
  }

  expect margins(tab) == ["TEA"] and tab.is_disabled("Undo")
}

test "the usual keys for Redo don't undo anything" {
  tab = open_tab("/")
  solve_first_memo(tab)
  tab.press(each("meta+shift+z", "ctrl+shift+z"))
  expect margins(tab) == ["TEA"]
}

test "Z undoes exactly when Ctrl or Cmd is held by itself" {
  held = "{each("", "alt+")}{each("", "ctrl+", "meta+")}{each("", "shift+")}"
  tab = open_tab("/")
  draft = wording(tab)
  tab.click(css(".phrase", text: "Team,"))
  tab.press_in("Type a phrase", "{held}z")
  expect (wording(tab) == draft) == (held == "ctrl+" or held == "meta+")
}
