// What outlasts a reload, and playing on when nothing can be saved.
import test_tabs { css, open_tab }
import ./helpers { margins, solve_by_hints, solve_first_memo, wording }

with test_tabs

test "the round, its wording and its hint all outlast a reload" {
  tab = open_tab("/")
  tab.click("Monday, 12:25")
  solve_by_hints(tab)
  tab.reload()
  expect margins(tab) == ["LUNCH"]
  tab.click("Send fax")
  expect tab.is_visible("With hints")
}

test "the game can still be played when nothing can be saved" {
  tab = open_tab("/")
  tab.set_storage_full(true)
  solve_first_memo(tab)
  tab.click("Send fax")
  tab.click("Next memo")
  expect tab.texts(css(".letters.wanted")) == ["LUNCH"]
}

test "the week outlasts a reload, with its own wording" {
  tab = open_tab("/")
  tab.type("Week", "Week 2")
  solve_by_hints(tab)
  solved = wording(tab)
  tab.reload()
  expect wording(tab) == solved and margins(tab) == ["TEA"]
}
