import test_tabs { css, open_tab }
import ./helpers {
  heading, margins, phrase_in_use, reword, send_and_return, solve_by_hints, solve_first_memo, stars,
  wording,
}

with test_tabs

test "a delivery stamps the time card, and leads to the next memo" {
  tab = open_tab("/")
  solve_first_memo(tab)
  expect stars(tab)[0] == 0
  tab.click("Send fax")
  tab.click("Next memo")
  expect stars(tab) == [3, 0, 0, 0, 0, 0, 0, 0, 0, 0]

  // The draft runs to a sixth line, which is crossed out.
  expect tab.texts(css(".guide .wanted")) == ["L", "U", "N", "C", "H", "×"]
  expect tab.is_disabled("Undo") and tab.is_focused("Type a phrase")
}

test "a worse replay keeps the best stars" {
  tab = open_tab("/")
  solve_first_memo(tab)
  send_and_return(tab)
  tab.click("Start over")
  tab.click("Send fax")
  expect tab.is_visible("Not understood") and stars(tab)[0] == 3
}

test "the round, its wording and its hint all outlast a reload" {
  tab = open_tab("/")
  tab.click("Monday, 12:25")
  solve_by_hints(tab)
  tab.reload()
  expect margins(tab) == ["LUNCH"]
  tab.click("Send fax")
  expect tab.is_visible("With hints")
}

test "leaving a long memo from its last place, with a phrase half typed, starts the next one cleanly" {
  tab = open_tab("/")
  reword(tab, "For the record,", "team")
  tab.click("Friday, 4:55")
  tab.click("Previous place")
  tab.type("Type a phrase", "o")
  tab.click("Monday, 9:10")
  expect phrase_in_use(tab) == "Team," and margins(tab) == ["TEF"]
  expect tab.value("Type a phrase") == ""
}

test "one wording goes to two machines, and both have to be right" {
  tab = open_tab("/")
  tab.click("Wednesday, 9:30")
  expect tab.texts(css(".heading.width")) == ["44 wide", "32 wide"]
  solve_by_hints(tab)
  expect margins(tab) == ["TEA", "TIDY"]

  // "I am" just fits on Priya's first line, so her second begins with "not".
  reword(tab, "HR is", "i am")
  expect margins(tab) == ["TEA", "TNDY"]
  tab.click("Send fax")
  expect tab.texts(css(".words"))
    == ["I got TEA. Waiting until the other office gets theirs.", "“TNDY”? Is that a cost code?"]
  expect stars(tab)[4] == 0
}

test "another week has other memos, and its own stars" {
  tab = open_tab("/")
  solve_first_memo(tab)
  send_and_return(tab)
  first = wording(tab)
  tab.type("Week", "Week 2")
  expect wording(tab) != first and stars(tab)[0] == 0
  tab.type("Week", "Week 1")
  expect wording(tab) == first and stars(tab)[0] == 3
}

test "the arrow keys go through the weeks, and the time card moves the focus to the phrase field" {
  tab = open_tab("/")
  tab.focus("Week")
  for _ in 0..3 { tab.press("down") }
  expect tab.value("Week") == "4" and tab.is_focused("Week")
  tab.click("Monday, 12:25")
  expect tab.is_focused("Type a phrase")
}

test "choosing a week opens its first memo and keeps the focus, from wherever it's done" {
  tab = open_tab(each("/", "/?secret=HELP&seed=0"))
  tab.click("Previous place")
  tab.focus("Week")
  for week in [each(2, 52), 1] {
    tab.type("Week", "Week {week}")
    expect tab.is_focused("Week") and tab.value("Week") == "{week}" and tab.address() == "/"
    expect heading(tab) == "Monday, 9:10" and phrase_in_use(tab) == wording(tab)[0]
  }
}

test "two tabs play their own memos, and keep each other's stars" {
  (first, second) = (open_tab("/"), open_tab("/"))
  second.click("Monday, 12:25")
  solve_first_memo(first)
  solve_by_hints(second)
  first.click("Send fax")
  second.click("Send fax")
  expect margins(first) == ["TEA"] and margins(second) == ["LUNCH"]
  first.reload()
  expect stars(first)[..2] == [3, 2]
}

test "a hint in one tab counts against the same memo in another" {
  (first, second) = (open_tab("/"), open_tab("/"))
  first.click("Hint")
  solve_first_memo(second)
  second.click("Send fax")
  expect second.texts(css(".earned")) == ["Past the boss", "2 changes, par 2"]
  expect stars(second)[0] == 2
}

test "a hint still counts after a visit to another memo, even when nothing can be saved" {
  tab = open_tab("/")
  tab.set_storage_full(each(false, true))
  tab.click("Hint")
  tab.click("Monday, 12:25")
  tab.click("Monday, 9:10")
  solve_first_memo(tab)
  tab.click("Send fax")
  expect tab.texts(css(".earned")) == ["Past the boss", "2 changes, par 2"]
}

test "a hint that's only looked at outlasts a reload" {
  tab = open_tab("/")
  tab.click("Hint")
  tab.reload()
  solve_first_memo(tab)
  tab.click("Send fax")
  expect stars(tab)[0] == 2
}

test "saved text that can't be read gives a fresh start" {
  tab = open_tab("/")
  tab.store(:local, "progress", each("nonsense", `{"week": 99, "round": 0}`))
  tab.reload()
  expect margins(tab) == ["FAI"]
}

test "the game can still be played when nothing can be saved" {
  tab = open_tab("/")
  tab.set_storage_full(true)
  solve_first_memo(tab)
  tab.click("Send fax")
  tab.click("Next memo")
  expect tab.texts(css(".letters.wanted")) == ["LUNCH"]
}

test "the week outlasts a reload, with its own wording" {
  tab = open_tab("/")
  tab.type("Week", "Week 2")
  solve_by_hints(tab)
  solved = wording(tab)
  tab.reload()
  expect wording(tab) == solved and margins(tab) == ["TEA"]
}

test "if two tabs edit one memo, the changes from both are kept" {
  (first, second) = (open_tab("/"), open_tab("/"))
  reword(first, "a family,", "an enterprise")
  reword(second, "For the record,", "team")
  first.reload()
  expect margins(first) == ["TEA"]
}

test "a hint and the replies are put away when another tab rewords the memo" {
  (first, second) = (open_tab("/"), open_tab("/"))
  first.click("Hint")
  first.click("Send fax")
  expect first.count(css(".hint")) == 1 and first.count(css("dialog")) == 1
  reword(second, "rumors", "jokes")
  expect first.count(css(".hint")) == 0 and first.count(css("dialog")) == 0
}

test "work on another memo leaves a tab's Undo alone" {
  (first, second) = (open_tab("/"), open_tab("/"))
  solve_first_memo(first)
  second.click("Monday, 12:25")
  solve_by_hints(second)
  first.click("Undo")
  expect margins(first) == ["TEF"]
}

test "a wording that couldn't be saved isn't replaced by another tab's" {
  (first, second) = (open_tab("/"), open_tab("/"))
  first.set_storage_full(true)
  solve_first_memo(first)
  first.set_storage_full(false)
  reword(second, "rumors", "jokes")
  expect margins(first) == ["TEA"]
}

test "a tab that was left open doesn't erase the wording from another" {
  idle = open_tab("/")
  reword(idle, "rumors", "jokes")
  busy = open_tab("/")
  reword(busy, "jokes", "rumors")
  solve_first_memo(busy)
  reword(busy, "not", "rather than")
  if each(true, false) {
    idle.click(each("Hint", "Send fax"))
  } else {
    idle.press_in("Type a phrase", "ctrl+z")
  }

  busy.reload()
  expect margins(busy) == ["TEAC"]
}

test "a tab that was frozen goes on from the wording that it missed" {
  frozen = open_tab("/")
  reword(frozen, "rumors", "jokes")
  busy = open_tab("/", browser: "other")
  solve_first_memo(busy)
  reword(busy, "not", "rather than")
  frozen.store(:local, "progress", busy.stored(:local, "progress"), is_heard: false)
  move = each("Hint", "Send fax", "Undo", "a phrase")
  if move == "a phrase" {
    for tab in [frozen, busy] { reword(tab, "desist.", "stop") }
  } else {
    frozen.click(move)
  }

  expect wording(frozen) == wording(busy)
  frozen.reload()
  expect wording(frozen) == wording(busy)
}
