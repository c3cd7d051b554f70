// Back and Forward, among the weeks' memos and secrets of one's own.
import test_tabs { BrowserTab, css, open_tab, wait }
import ./playing { margins, reword }

with test_tabs

fn draft(tab: BrowserTab, secret: Str) {
  tab.click("Your own secret")
  tab.type(css("dialog input"), secret)
  tab.click("Draft a memo")
  wait(1s)
}

fn heading(tab: BrowserTab) -> Text { tab.texts(css(".note h2"))[0] }

test "Back and Forward return to two different memos of the week, each as it was left" {
  tab = open_tab("/")
  reword(tab, "For the record,", "team")
  draft(tab, "help")
  tab.click("Friday, 9:00")
  tab.back()
  expect tab.texts(css(".letters.wanted")) == ["HELP"]
  tab.back()
  expect heading(tab) == "Monday, 9:10" and margins(tab) == ["TEF"]
  tab.forward()
  tab.forward()
  expect heading(tab) == "Friday, 9:00" and margins(tab) == ["KRUK", "KTEOHKE"]
}

test "Back returns to this tab's memo and week, whatever another tab has opened" {
  tab = open_tab("/")
  draft(tab, "help")
  other = open_tab("/")
  other.type("Week", "Week 2")
  other.click("Friday, 9:00")
  shown = margins(other)
  tab.back()
  expect heading(tab) == "Monday, 9:10" and margins(tab) == ["FAI"] and tab.value("Week") == "1"
  expect heading(other) == "Friday, 9:00" and margins(other) == shown and other.value("Week") == "2"
}
