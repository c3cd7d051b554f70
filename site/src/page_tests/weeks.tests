import test_tabs { css, open_tab }
import ./helpers { solve_by_hints, solve_first_memo, stars }

with test_tabs

test "a whole week ends with Grimsby's own acrostic, and leads to the next week" {
  set_time_limit(120s)
  tab = open_tab("/")
  solve_first_memo(tab)
  for _ in 2..=10 {
    tab.click("Send fax")
    expect not tab.is_visible("Clock out")
    tab.click("Next memo")
    solve_by_hints(tab)
  }

  tab.click("Send fax")
  expect tab.is_visible("Clock out")
  tab.click("Clock out")
  expect tab.texts(css(".finale b")).join("") == "Iknew"
  expect tab.is_visible("You earned 21 of 30 stars this week.")
  tab.click("Start week 2")
  expect stars(tab).sum() == 0 and tab.count(css("dialog")) == 0
  expect tab.texts(css(".letters.wanted")) == ["TEA"]
}
