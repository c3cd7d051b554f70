// Back and Forward, among the weeks' memos and secrets of one's own.
import test_tabs { BrowserTab, css, open_tab }
import ./helpers { complaints, draft, heading, margins, reword, wording }

with test_tabs

test "Back and Forward return to two different memos of the week, each as it was left" {
  tab = open_tab("/")
  reword(tab, "For the record,", "team")
  draft(tab, "help")
  tab.click("Friday, 9:00")
  tab.back()
  expect tab.texts(css(".letters.wanted")) == ["HELP"]
  tab.back()
  expect heading(tab) == "Monday, 9:10" and margins(tab) == ["TEF"]
  tab.forward()
  tab.forward()
  expect heading(tab) == "Friday, 9:00" and margins(tab) == ["KRUK", "KTEOHKE"]
}

test "Back returns to this tab's memo and week, whatever another tab has opened" {
  tab = open_tab("/")
  draft(tab, "help")
  other = open_tab("/")
  other.type("Week", "Week 2")
  other.click("Friday, 9:00")
  shown = margins(other)
  tab.back()
  expect heading(tab) == "Monday, 9:10" and margins(tab) == ["FAI"] and tab.value("Week") == "1"
  expect heading(other) == "Friday, 9:00" and margins(other) == shown and other.value("Week") == "2"
}

// The address, the week in the list, and the memo.
fn showing(tab: BrowserTab) -> List<Text> {
  [tab.address(), tab.value("Week"), heading(tab)] + wording(tab)
}

type Stop = monday | tuesday | week_1 | week_2 | own_secret
type Move = visit(Stop) | visit_in_other_tab(Stop) | back | forward
type Moves = List<Move> where it.size <= 6

fn visit(tab: BrowserTab, stop: Stop) {
  match stop {
    :monday => tab.click("Monday, 12:25")
    :tuesday => tab.click("Tuesday, 10:05")
    :week_1 => tab.type("Week", "Week 1")
    :week_2 => tab.type("Week", "Week 2")
    :own_secret => draft(tab, "hi")
  }
}

// Going straight from one of the weeks' memos to another adds no step.
test "Back and Forward return to what this tab was showing when it left that step" (moves: Moves) {
  tab = open_tab("/")
  other = open_tab("/")
  var steps = [showing(tab)].list(), at = 0
  there_and_back: List<Move> = [:visit(:own_secret), :visit(:tuesday), :back, :back, :back]
  for move in moves + there_and_back {
    match move {
      :visit(stop) => {
        was_at_link = tab.address() != "/"
        visit(tab, stop)
        if was_at_link != (tab.address() != "/") or stop == :own_secret {
          at += 1
          steps.truncate(at)
          steps.push([])
        }

        steps[at] = showing(tab)
      }
      :visit_in_other_tab(stop) => visit(other, stop)
      :back => if at > 0 {
        tab.back()
        at -= 1
      }
      :forward => if at + 1 < steps.size {
        tab.forward()
        at += 1
      }
    }

    expect showing(tab) == steps[at]
  }
}

test "Back returns to the memo that was behind a damaged link" {
  tab = open_tab("/?secret=HELP&seed=x")
  tab.click("Cancel")
  tab.click("Tuesday, 10:05")
  tab.back()
  expect heading(tab) == "Monday, 9:10" and complaints(tab).size == 1
}

test "Back returns to the memo that was left, even if the page has been loaded again since" {
  tab = open_tab("/")
  tab.click("Monday, 12:25")
  left = showing(tab)
  if each(true, false) {
    tab.visit("/?secret=HELP&seed=0")
  } else {
    draft(tab, "help")
    tab.reload()
  }

  open_tab("/").type("Week", "Week 2")
  tab.back()
  expect showing(tab) == left
}

test "a reload opens the round that any tab opened last, and Back then returns to that" {
  tab = open_tab("/")
  other = open_tab("/")
  other.click("Friday, 9:00")
  tab.reload()
  expect heading(tab) == "Friday, 9:00"
  draft(tab, "help")
  other.click("Monday, 12:25")
  tab.back()
  expect heading(tab) == "Friday, 9:00"
}
