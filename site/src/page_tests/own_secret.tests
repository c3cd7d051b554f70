// The form for hiding a secret of one's own. send_to.tests has its list of colleagues.
import test_tabs { css, open_tab, wait }
import ../problem { Problem }
import ./helpers { complaints, draft, margins, solve_by_hints, stars }

with test_tabs

test "two secrets of one's own can be delivered, and leave the week as it was" {
  tab = open_tab("/")
  draft(tab, "pizza party")
  solve_by_hints(tab)
  expect margins(tab) == ["PIZZA", "PARTY"]
  tab.click("Send fax")
  expect tab.is_visible("Delivered") and stars(tab).sum() == 0
  tab.click("Back to the memo")
  tab.click("Monday, 9:10")
  tab.reload()
  expect margins(tab) == ["FAI"]
}

test "the form says what's wrong, until the secret is changed" {
  tab = open_tab("/")
  (secret, why) =
    each(("", Problem.not_words), ("tea cake", :different_initials), ("xxxxxxxx", :too_hard))
  draft(tab, secret)
  expect complaints(tab) == [why.message()]
  tab.type(css("dialog input"), "tea")
  expect tab.count(css("dialog .alert")) == 0
  tab.click("Cancel")
  expect margins(tab) == ["FAI"]
}

test "canceling while the memo is being drafted keeps the old one" {
  tab = open_tab("/")
  tab.click("Your own secret")
  tab.type(css("dialog input"), "help")
  tab.click("Draft a memo")
  tab.press("escape")
  wait(1s)
  expect margins(tab) == ["FAI"]
}
