// The count of changes, par, and the three stars that a delivery can earn.
import test_tabs { css, open_tab }
import ./helpers { reword, score, send_and_return, solve_first_memo, stars }

with test_tabs

test "changes count the places that differ from the draft, and not the moves" {
  tab = open_tab("/")
  expect score(tab) == ["Changes 0", "Par 2"]
  reword(tab, "rumors", "jokes")
  reword(tab, "jokes", "legends")
  reword(tab, "desist.", "stop")
  expect score(tab) == ["Changes 2", "Par 2"]
  reword(tab, "legends", "rumors")
  expect score(tab) == ["Changes 1", "Par 2"]
}

test "a solution at par with no hints earns three stars" {
  tab = open_tab("/")
  solve_first_memo(tab)
  tab.click("Send fax")
  expect tab.is_visible("Delivered")
  expect tab.texts(css(".words")) == ["Kettle's on. Best memo I have had in years."]
  expect tab.texts(css(".earned")) == ["Past the boss", "2 changes, par 2", "No hints"]
}

test "a change over par costs a star" {
  tab = open_tab("/")
  solve_first_memo(tab)
  reword(tab, "a circus.", "a zoo")
  tab.click("Send fax")
  expect tab.texts(css(".earned")) == ["Past the boss", "No hints"]
  expect tab.is_visible("3 changes, par 2")
}

test "each award is a star on the time card" {
  (is_over_par, has_hint, earned) =
    each((false, false, 3), (true, false, 2), (false, true, 2), (true, true, 1))
  tab = open_tab("/")
  if has_hint { tab.click("Hint") }
  solve_first_memo(tab)
  if is_over_par { reword(tab, "a circus.", "a zoo") }
  tab.click("Send fax")
  expect tab.count(css(".earned")) == earned and stars(tab)[0] == earned
}

test "a worse replay keeps the best stars" {
  tab = open_tab("/")
  solve_first_memo(tab)
  send_and_return(tab)
  tab.click("Start over")
  tab.click("Send fax")
  expect tab.is_visible("Not understood") and stars(tab)[0] == 3
}
