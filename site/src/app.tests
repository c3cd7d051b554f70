// The page as a whole: README.md's example, the help, the sound, and playing at random. The rest is
// in page_tests/.
import test_tabs { css, open_tab }
import ./page_tests/helpers { heading, paper_for, papers, replies, reword, solve_first_memo, stars }

with test_tabs

test "README.md's first memo plays as it's shown" {
  tab = open_tab("/")
  expect heading(tab) == "Monday, 9:10" and paper_for(tab) == "Priya 32"
  expect papers(tab) == [
    "Priya's fax reads FAI: For the record, rumors about the / AV equipment must desist. This / is a family, not a circus.",
  ]
  expect tab.is_focused("Type a phrase")
  tab.type("Type a phrase", "team")
  tab.press("enter")
  expect papers(tab) == [
    "Priya's fax reads TEF: Team, rumors about the AV / equipment must desist. This is a / family, not a circus.",
  ]
  reword(tab, "a family,", "an enterprise")
  expect papers(tab) == [
    "Priya's fax reads TEA: Team, rumors about the AV / equipment must desist. This is / an enterprise, not a circus.",
  ]
  tab.click("Send fax")
  expect replies(tab) == ["Kettle's on. Best memo I have had in years."] and stars(tab)[0] == 3
}

test "the help opens and closes" {
  tab = open_tab("/")
  tab.click("How to play")
  expect tab.count(css("dialog ol li")) == 5
  expect tab.texts(css("dialog ul b")) == ["Dead ends.", "Par.", "Off."]
  tab.click("Back to work")
  expect tab.count(css("dialog")) == 0
}

test "sound starts off, and stays on once it's turned on" {
  tab = open_tab("/")
  expect tab.attribute("Sound", "aria-pressed") == "false"
  tab.click("Sound")
  tab.reload()
  expect tab.attribute("Sound", "aria-pressed") == "true"
  solve_first_memo(tab)
  tab.click("Send fax")
  expect tab.is_visible("Delivered")
}

test "nothing that a player does at random breaks the page" {
  set_time_limit(120s)
  tab = open_tab("/")
  tab.run_random_steps(150)
  expect tab.count(css(".terminal")) == 1
}
