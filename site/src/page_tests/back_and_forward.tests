// Back and Forward, among the weeks' memos and secrets of one's own.
import test_tabs { BrowserTab, css, open_tab, wait }
import ./helpers {
  chosen_colleague, complaints, draft, draft_in_open_form, heading, margins, paper_for,
  phrase_in_use, reword, solve_by_hints, wording,
}

with test_tabs

test "Back and Forward return to two different memos of the week, each as it was left" {
  tab = open_tab("/")
  reword(tab, "For the record,", "team")
  draft(tab, "help")
  tab.click("Friday, 9:00")
  tab.back()
  expect tab.texts(css(".letters.wanted")) == ["HELP"]
  tab.back()
  expect heading(tab) == "Monday, 9:10" and margins(tab) == ["TEF"]
  tab.forward()
  tab.forward()
  expect heading(tab) == "Friday, 9:00" and margins(tab) == ["KRUK", "KTEOHKE"]
}

test "Back returns to this tab's memo and week, whatever another tab has opened" {
  tab = open_tab("/")
  draft(tab, "help")
  other = open_tab("/")
  other.type("Week", "Week 2")
  other.click("Friday, 9:00")
  shown = margins(other)
  tab.back()
  expect heading(tab) == "Monday, 9:10" and margins(tab) == ["FAI"] and tab.value("Week") == "1"
  expect heading(other) == "Friday, 9:00" and margins(other) == shown and other.value("Week") == "2"
}

test "the form stays open through Back, with what was typed in it" {
  tab = open_tab("/")
  tab.type("Week", "Week 3")
  tab.click("Tuesday, 10:05")
  expect margins(tab) == ["YOAIRI"]
  draft(tab, "help")
  tab.click("Your own secret")
  tab.type(css("dialog input"), "tea")
  tab.back()
  expect tab.is_visible(css("dialog form")) and tab.value(css("dialog input")) == "tea"
  expect heading(tab) == "Tuesday, 10:05" and margins(tab) == ["YOAIRI"]
}

test "Back and Forward start at the opener, with the focus in an empty phrase field" {
  tab = open_tab("/")
  draft(tab, "birthday")
  for is_back in [true, false] {
    tab.click("Previous place")
    tab.type("Type a phrase", "o")
    if each(true, false) { tab.focus("Week") }
    if is_back { tab.back() } else { tab.forward() }
    expect phrase_in_use(tab) == wording(tab)[0]
    expect tab.is_focused("Type a phrase") and tab.value("Type a phrase") == ""
  }
}

// The address, the week in the list, and the memo.
fn showing(tab: BrowserTab) -> List<Text> {
  [tab.address(), tab.value("Week"), heading(tab)] + wording(tab)
}

type Stop = monday | tuesday | week_1 | week_2 | own_secret
type Move = visit(Stop) | visit_in_other_tab(Stop) | back | forward
type Moves = List<Move> where it.size <= 6

fn visit(tab: BrowserTab, stop: Stop) {
  match stop {
    :monday => tab.click("Monday, 12:25")
    :tuesday => tab.click("Tuesday, 10:05")
    :week_1 => tab.type("Week", "Week 1")
    :week_2 => tab.type("Week", "Week 2")
    :own_secret => draft(tab, "hi")
  }
}

// Going straight from one of the weeks' memos to another adds no step.
test "Back and Forward return to what this tab was showing when it left that step" (moves: Moves) {
  tab = open_tab("/")
  other = open_tab("/")
  var steps = [showing(tab)].list(), at = 0
  there_and_back: List<Move> = [:visit(:own_secret), :visit(:tuesday), :back, :back, :back]
  for move in moves + there_and_back {
    match move {
      :visit(stop) => {
        was_at_link = tab.address() != "/"
        visit(tab, stop)
        if was_at_link != (tab.address() != "/") or stop == :own_secret {
          at += 1
          steps.truncate(at)
          steps.push([])
        }

        steps[at] = showing(tab)
      }
      :visit_in_other_tab(stop) => visit(other, stop)
      :back => if at > 0 {
        tab.back()
        at -= 1
      }
      :forward => if at + 1 < steps.size {
        tab.forward()
        at += 1
      }
    }

    expect showing(tab) == steps[at]
  }
}

test "Back returns to the memo that was behind a damaged link" {
  tab = open_tab("/?secret=HELP&seed=x")
  tab.click("Cancel")
  tab.click("Tuesday, 10:05")
  tab.back()
  expect heading(tab) == "Monday, 9:10" and complaints(tab).size == 1
}

test "Back returns to the memo that was left, even if the page has been loaded again since" {
  tab = open_tab("/")
  tab.click("Monday, 12:25")
  left = showing(tab)
  if each(true, false) {
    tab.visit("/?secret=HELP&seed=0")
  } else {
    draft(tab, "help")
    tab.reload()
  }

  open_tab("/").type("Week", "Week 2")
  tab.back()
  expect showing(tab) == left
}

test "a reload opens the round that any tab opened last, and Back then returns to that" {
  tab = open_tab("/")
  other = open_tab("/")
  other.click("Friday, 9:00")
  tab.reload()
  expect heading(tab) == "Friday, 9:00"
  draft(tab, "help")
  other.click("Monday, 12:25")
  tab.back()
  expect heading(tab) == "Friday, 9:00"
}

test "Back returns to a secret of one's own that was left for the time card" {
  tab = open_tab("/")
  draft(tab, "help")
  solve_by_hints(tab)
  tab.click("Monday, 9:10")
  tab.back()
  expect margins(tab) == ["HELP"]
}

test "going back to a damaged link leaves no memo open whose link would be copied wrong" {
  tab = open_tab(each("/?secret=R2D2&seed=4", "/?secret=HELP&seed=4."))
  draft_in_open_form(tab, "help")
  expect tab.is_visible("Copy a link to this memo")
  tab.back()
  tab.click("Cancel")
  expect margins(tab) == ["FAI"] and not tab.is_visible("Copy a link to this memo")
}

test "Back and Forward return to each colleague's memo, and set the list" {
  tab = open_tab("/?secret=HELP&seed=4821&to=Otis")
  expect margins(tab) == ["GHMCG"]
  draft(tab, "tea", to: "Marge")
  for_marge = wording(tab)
  tab.back()
  expect paper_for(tab) == "Otis 28"
    and margins(tab) == ["GHMCG"]
    and chosen_colleague(tab) == "Otis"
  tab.forward()
  expect paper_for(tab) == "Marge 44"
    and wording(tab) == for_marge
    and chosen_colleague(tab) == "Marge"
}

test "going back to a link with no name opens Anyone's memo, whatever the list had" {
  tab = open_tab("/?secret=HELP&seed=4821")
  draft(tab, "help", to: "Marge")
  tab.back()
  expect paper_for(tab) == "Priya 32"
    and margins(tab) == ["GDMU"]
    and chosen_colleague(tab) == "Anyone"
  expect tab.address() == "/?secret=HELP&seed=4821"
}

type Errand = tea | help | week

// Opens a memo from wherever the player is, and changes its first place. It uses only the keyboard.
fn work_at(tab: BrowserTab, errand: Errand) {
  if errand == :week {
    tab.press_in("Monday, 12:25", "enter")
  } else {
    tab.press_in("Your own secret", "enter")
    tab.type(css("dialog input"), errand.name)
    tab.press("enter")
    wait(1s)
  }

  expect tab.is_focused("Type a phrase")
  tab.press("down")
  tab.press("enter")
}

// The week's memos share one step in the history, and each of one's own has a step to itself.
test "Back and Forward lead through every memo that was opened, each as it was left" {
  tab = open_tab(each("/", "/?secret=QUIT&seed=7"))
  if tab.address() == "/" { work_at(tab, :week) }
  var visits = [(tab.address(), wording(tab))].list()
  for _ in 0..3 {
    errand = each(Errand.tea, :help, :week)
    was_in_week = not tab.is_visible("Copy a link to this memo")
    work_at(tab, errand)
    if not (was_in_week and errand == :week) { visits.push((tab.address(), wording(tab))) }
  }

  for visit in reverse visits[..visits.size - 1] {
    tab.back()
    expect (tab.address(), wording(tab)) == visit
  }

  for visit in visits[1..] {
    tab.forward()
    expect (tab.address(), wording(tab)) == visit
  }
}
