import test_tabs { css, open_tab }
import ./helpers { margins, received, reword, solve_first_memo, stars }

with test_tabs

test "a solution at par with no hints earns three stars" {
  tab = open_tab("/")
  solve_first_memo(tab)
  tab.click("Send fax")
  expect tab.is_visible("Delivered")
  expect tab.texts(css(".words")) == ["Kettle's on. Best memo I have had in years."]
  expect tab.texts(css(".earned")) == ["Past the boss", "2 changes, par 2", "No hints"]
}

test "a change over par costs a star" {
  tab = open_tab("/")
  solve_first_memo(tab)
  reword(tab, "a circus.", "a zoo")
  tab.click("Send fax")
  expect tab.texts(css(".earned")) == ["Past the boss", "No hints"]
  expect tab.is_visible("3 changes, par 2")
}

test "a hint costs a star, even after starting over" {
  tab = open_tab("/")
  reword(tab, "rumors", "jokes")
  tab.click("Hint")
  tab.click("Start over")
  solve_first_memo(tab)
  tab.click("Send fax")
  expect tab.texts(css(".earned")) == ["Past the boss", "2 changes, par 2"]
}

test "each award is a star on the time card" {
  (is_over_par, has_hint, earned) =
    each((false, false, 3), (true, false, 2), (false, true, 2), (true, true, 1))
  tab = open_tab("/")
  if has_hint { tab.click("Hint") }
  solve_first_memo(tab)
  if is_over_par { reword(tab, "a circus.", "a zoo") }
  tab.click("Send fax")
  expect tab.count(css(".earned")) == earned and stars(tab)[0] == earned
}

test "a wrong margin puzzles the reader, and the player can go on" {
  tab = open_tab("/")
  reword(tab, "For the record,", "team")
  tab.click("Send fax")
  expect tab.is_visible("Not understood") and tab.count(css(".awards")) == 0
  expect tab.texts(css(".words")) == ["“TEF”? Is that a cost code?"]
  expect tab.texts(css(".reply .right")) == ["T", "E"]
  tab.click("Back to the memo")
  expect margins(tab) == ["TEF"] and tab.count(css("dialog")) == 0
}

test "a phrase that's being tried is sent, counts toward par, and is one step of Undo" {
  tab = open_tab("/")
  reword(tab, "For the record,", "team")
  tab.click(css(".place", text: "a family,"))
  if each(true, false) { tab.type("Type a phrase", "an ent") } else { tab.press("up") }
  expect margins(tab) == ["TEA"] and tab.count(css(".send.ready")) == 1
  tab.click("Send fax")
  expect received(tab) == ["TEA"] and stars(tab)[0] == 3
  expect tab.texts(css(".earned")) == ["Past the boss", "2 changes, par 2", "No hints"]
  tab.click("Back to the memo")
  tab.click("Undo")
  expect margins(tab) == ["TEF"]
}

test "a phrase that's being tried is sent and saved, even if it spoils the margin" {
  tab = open_tab("/")
  solve_first_memo(tab)
  tab.click(css(".place", text: "not"))
  tab.type("Type a phrase", "rather than")
  expect margins(tab) == ["TEAC"] and tab.count(css(".send.ready")) == 0
  tab.click("Send fax")
  expect received(tab) == ["TEAC"] and stars(tab)[0] == 0
  tab.reload()
  expect margins(tab) == ["TEAC"]
}

test "typed text that matches no phrase changes nothing, and the fax still goes" {
  tab = open_tab("/")
  solve_first_memo(tab)
  tab.type("Type a phrase", "zzz")
  tab.click("Send fax")
  expect received(tab) == ["TEA"] and stars(tab)[0] == 3
}

test "Enter in the empty field sends a memo that's ready" {
  tab = open_tab("/")
  solve_first_memo(tab)
  tab.press("enter")
  expect tab.is_visible("Delivered")
}

test "a margin that spells the secret with a line to spare isn't delivered" {
  tab = open_tab("/")
  solve_first_memo(tab)
  reword(tab, "not", "rather than")
  expect margins(tab) == ["TEAC"] and tab.count(css(".machine.ready")) == 0
  tab.click("Send fax")
  expect tab.texts(css(".words")) == ["“TEAC”? Is that a cost code?"] and stars(tab)[0] == 0
}
