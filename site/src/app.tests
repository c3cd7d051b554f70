// The page as a whole: its help, its sound, and playing at random. The rest is in page_tests/.
import test_tabs { css, open_tab }
import ./page_tests/helpers { solve_first_memo }

with test_tabs

test "the help opens and closes" {
  tab = open_tab("/")
  tab.click("How to play")
  expect tab.count(css("dialog ol li")) == 5
  expect tab.texts(css("dialog ul b")) == ["Dead ends.", "Par.", "Off."]
  tab.click("Back to work")
  expect tab.count(css("dialog")) == 0
}

test "sound starts off, and stays on once it's turned on" {
  tab = open_tab("/")
  expect tab.attribute("Sound", "aria-pressed") == "false"
  tab.click("Sound")
  tab.reload()
  expect tab.attribute("Sound", "aria-pressed") == "true"
  solve_first_memo(tab)
  tab.click("Send fax")
  expect tab.is_visible("Delivered")
}

test "nothing that a player does at random breaks the page" {
  set_time_limit(120s)
  tab = open_tab("/")
  tab.run_random_steps(150)
  expect tab.count(css(".terminal")) == 1
}
