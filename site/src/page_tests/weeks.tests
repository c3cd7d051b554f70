// The time card, the Week list, and the end of a week.
import test_tabs { css, open_tab }
import ./helpers {
  heading, margins, phrase_in_use, reword, send_and_return, solve_by_hints, solve_first_memo, stars,
  wording,
}

with test_tabs

test "a delivery stamps the time card, and leads to the next memo" {
  tab = open_tab("/")
  solve_first_memo(tab)
  expect stars(tab)[0] == 0
  tab.click("Send fax")
  tab.click("Next memo")
  expect stars(tab) == [3, 0, 0, 0, 0, 0, 0, 0, 0, 0]

  // The draft runs to a sixth line, which is crossed out.
  expect tab.texts(css(".guide .wanted")) == ["L", "U", "N", "C", "H", "×"]
  expect tab.is_disabled("Undo") and tab.is_focused("Type a phrase")
}

test "leaving a long memo from its last place, with a phrase half typed, starts the next one cleanly" {
  tab = open_tab("/")
  reword(tab, "For the record,", "team")
  tab.click("Friday, 4:55")
  tab.click("Previous place")
  tab.type("Type a phrase", "o")
  tab.click("Monday, 9:10")
  expect phrase_in_use(tab) == "Team," and margins(tab) == ["TEF"]
  expect tab.value("Type a phrase") == ""
}

test "another week has other memos, and its own stars" {
  tab = open_tab("/")
  solve_first_memo(tab)
  send_and_return(tab)
  first = wording(tab)
  tab.type("Week", "Week 2")
  expect wording(tab) != first and stars(tab)[0] == 0
  tab.type("Week", "Week 1")
  expect wording(tab) == first and stars(tab)[0] == 3
}

test "the arrow keys go through the weeks, and the time card moves the focus to the phrase field" {
  tab = open_tab("/")
  tab.focus("Week")
  for _ in 0..3 { tab.press("down") }
  expect tab.value("Week") == "4" and tab.is_focused("Week")
  tab.click("Monday, 12:25")
  expect tab.is_focused("Type a phrase")
}

test "choosing a week opens its first memo and keeps the focus, from wherever it's done" {
  tab = open_tab(each("/", "/?secret=HELP&seed=0"))
  tab.click("Previous place")
  tab.focus("Week")
  for week in [each(2, 52), 1] {
    tab.type("Week", "Week {week}")
    expect tab.is_focused("Week") and tab.value("Week") == "{week}" and tab.address() == "/"
    expect heading(tab) == "Monday, 9:10" and phrase_in_use(tab) == wording(tab)[0]
  }
}

test "a whole week ends with Grimsby's own acrostic, and leads to the next week" {
  set_time_limit(120s)
  tab = open_tab("/")
  solve_first_memo(tab)
  for _ in 2..=10 {
    tab.click("Send fax")
    expect not tab.is_visible("Clock out")
    tab.click("Next memo")
    solve_by_hints(tab)
  }

  tab.click("Send fax")
  expect tab.is_visible("Clock out")
  tab.click("Clock out")
  expect tab.texts(css(".finale b")).join("") == "Iknew"
  expect tab.is_visible("You earned 21 of 30 stars this week.")
  tab.click("Start week 2")
  expect stars(tab).sum() == 0 and tab.count(css("dialog")) == 0
  expect tab.texts(css(".letters.wanted")) == ["TEA"]
}

test "after the year's last week, a player can stay late or start week 1" {
  set_time_limit(120s)
  tab = open_tab("/")
  tab.type("Week", "Week 52")
  for number in 1..=10 {
    solve_by_hints(tab)
    tab.click("Send fax")
    tab.click(if number < 10 { "Next memo" } else { "Clock out" })
  }

  expect tab.is_visible("You earned 20 of 30 stars this week.")
  expect tab.texts(css("dialog button")) == ["Stay late", "Start week 1"]
  tab.click("Stay late")
  expect heading(tab) == "Friday, 4:55" and margins(tab) == ["DISCO", "DRINKS"]
  tab.click("Send fax")
  tab.click("Clock out")
  tab.click("Start week 1")
  expect tab.value("Week") == "1" and heading(tab) == "Monday, 9:10"
  expect margins(tab) == ["FAI"] and stars(tab).sum() == 0
}
