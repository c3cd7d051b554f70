// What outlasts a reload, and playing on when nothing can be saved.
import test_tabs { css, open_tab }
import ./helpers {
  margins, reword, send_and_return, solve_by_hints, solve_first_memo, stars, wording,
}

with test_tabs

test "a worse replay keeps the best stars" {
  tab = open_tab("/")
  solve_first_memo(tab)
  send_and_return(tab)
  tab.click("Start over")
  tab.click("Send fax")
  expect tab.is_visible("Not understood") and stars(tab)[0] == 3
}

test "the round, its wording and its hint all outlast a reload" {
  tab = open_tab("/")
  tab.click("Monday, 12:25")
  solve_by_hints(tab)
  tab.reload()
  expect margins(tab) == ["LUNCH"]
  tab.click("Send fax")
  expect tab.is_visible("With hints")
}

test "one wording goes to two machines, and both have to be right" {
  tab = open_tab("/")
  tab.click("Wednesday, 9:30")
  expect tab.texts(css(".heading.width")) == ["44 wide", "32 wide"]
  solve_by_hints(tab)
  expect margins(tab) == ["TEA", "TIDY"]

  // "I am" just fits on Priya's first line, so her second begins with "not".
  reword(tab, "HR is", "i am")
  expect margins(tab) == ["TEA", "TNDY"]
  tab.click("Send fax")
  expect tab.texts(css(".words"))
    == ["I got TEA. Waiting until the other office gets theirs.", "“TNDY”? Is that a cost code?"]
  expect stars(tab)[4] == 0
}

test "a hint in one tab counts against the same memo in another" {
  (first, second) = (open_tab("/"), open_tab("/"))
  first.click("Hint")
  solve_first_memo(second)
  second.click("Send fax")
  expect second.texts(css(".earned")) == ["Past the boss", "2 changes, par 2"]
  expect stars(second)[0] == 2
}

test "a hint still counts after a visit to another memo, even when nothing can be saved" {
  tab = open_tab("/")
  tab.set_storage_full(each(false, true))
  tab.click("Hint")
  tab.click("Monday, 12:25")
  tab.click("Monday, 9:10")
  solve_first_memo(tab)
  tab.click("Send fax")
  expect tab.texts(css(".earned")) == ["Past the boss", "2 changes, par 2"]
}

test "a hint that's only looked at outlasts a reload" {
  tab = open_tab("/")
  tab.click("Hint")
  tab.reload()
  solve_first_memo(tab)
  tab.click("Send fax")
  expect stars(tab)[0] == 2
}

test "the game can still be played when nothing can be saved" {
  tab = open_tab("/")
  tab.set_storage_full(true)
  solve_first_memo(tab)
  tab.click("Send fax")
  tab.click("Next memo")
  expect tab.texts(css(".letters.wanted")) == ["LUNCH"]
}

test "the week outlasts a reload, with its own wording" {
  tab = open_tab("/")
  tab.type("Week", "Week 2")
  solve_by_hints(tab)
  solved = wording(tab)
  tab.reload()
  expect wording(tab) == solved and margins(tab) == ["TEA"]
}
