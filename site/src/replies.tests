import test_tabs { css, open_tab }
import ./playing { margins, reword, solve_first_memo }

with test_tabs

test "a solution at par with no hints earns three stars" {
  tab = open_tab("/")
  solve_first_memo(tab)
  tab.click("Send fax")
  expect tab.is_visible("Delivered")
  expect tab.texts(css(".words")) == ["Kettle's on. Best memo I have had in years."]
  expect tab.texts(css(".earned")) == ["Past the boss", "2 changes, par 2", "No hints"]
}

test "a change over par costs a star" {
  tab = open_tab("/")
  solve_first_memo(tab)
  reword(tab, "a circus.", "a zoo")
  tab.click("Send fax")
  expect tab.texts(css(".earned")) == ["Past the boss", "No hints"]
  expect tab.is_visible("3 changes, par 2")
}

test "a hint costs a star, even after starting over" {
  tab = open_tab("/")
  reword(tab, "rumors", "jokes")
  tab.click("Hint")
  tab.click("Start over")
  solve_first_memo(tab)
  tab.click("Send fax")
  expect tab.texts(css(".earned")) == ["Past the boss", "2 changes, par 2"]
}

test "a wrong margin puzzles the reader, and the player can go on" {
  tab = open_tab("/")
  reword(tab, "For the record,", "team")
  tab.click("Send fax")
  expect tab.is_visible("Not understood") and tab.count(css(".awards")) == 0
  expect tab.texts(css(".words")) == ["“TEF”? Is that a cost code?"]
  expect tab.texts(css(".reply .right")) == ["T", "E"]
  tab.click("Back to the memo")
  expect margins(tab) == ["TEF"] and tab.count(css("dialog")) == 0
}

test "a phrase that was only being tried isn't sent" {
  tab = open_tab("/")
  reword(tab, "For the record,", "team")
  tab.click(css(".place", text: "a family,"))
  tab.type("Type a phrase", "an ent")
  expect margins(tab) == ["TEA"]
  tab.click("Send fax")
  expect tab.is_visible("Not understood") and margins(tab) == ["TEF"]
}

test "Enter in the empty field sends a memo that's ready" {
  tab = open_tab("/")
  solve_first_memo(tab)
  tab.press("enter")
  expect tab.is_visible("Delivered")
}
