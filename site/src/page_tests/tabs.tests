// Several tabs of one browser, including one that was frozen and missed a save.
import test_tabs { BrowserTab, css, open_tab }
import ./helpers {
  margins, received, replies, reword, send_and_return, solve_by_hints, solve_first_memo, stars,
  wording,
}

with test_tabs

test "two tabs play their own memos, and keep each other's stars" {
  (first, second) = (open_tab("/"), open_tab("/"))
  second.click("Monday, 12:25")
  solve_first_memo(first)
  solve_by_hints(second)
  first.click("Send fax")
  second.click("Send fax")
  expect margins(first) == ["TEA"] and margins(second) == ["LUNCH"]
  first.reload()
  expect stars(first)[..2] == [3, 2]
}

test "if two tabs edit one memo, the changes from both are kept" {
  (first, second) = (open_tab("/"), open_tab("/"))
  reword(first, "a family,", "an enterprise")
  reword(second, "For the record,", "team")
  first.reload()
  expect margins(first) == ["TEA"]
}

test "a hint and the replies are put away when another tab rewords the memo" {
  (first, second) = (open_tab("/"), open_tab("/"))
  first.click("Hint")
  first.click("Send fax")
  expect first.count(css(".hint")) == 1 and first.count(css("dialog")) == 1
  reword(second, "rumors", "jokes")
  expect first.count(css(".hint")) == 0 and first.count(css("dialog")) == 0
}

test "work on another memo leaves a tab's Undo alone" {
  (first, second) = (open_tab("/"), open_tab("/"))
  solve_first_memo(first)
  second.click("Monday, 12:25")
  solve_by_hints(second)
  first.click("Undo")
  expect margins(first) == ["TEF"]
}

test "a wording that couldn't be saved isn't replaced by another tab's" {
  (first, second) = (open_tab("/"), open_tab("/"))
  first.set_storage_full(true)
  solve_first_memo(first)
  first.set_storage_full(false)
  reword(second, "rumors", "jokes")
  expect margins(first) == ["TEA"]
}

test "a tab that was left open doesn't erase the wording from another" {
  idle = open_tab("/")
  reword(idle, "rumors", "jokes")
  busy = open_tab("/")
  reword(busy, "jokes", "rumors")
  solve_first_memo(busy)
  reword(busy, "not", "rather than")
  if each(true, false) {
    idle.click(each("Hint", "Send fax"))
  } else {
    idle.press_in("Type a phrase", "ctrl+z")
  }

  busy.reload()
  expect margins(busy) == ["TEAC"]
}

test "a tab that was frozen goes on from the wording that it missed" {
  frozen = open_tab("/")
  reword(frozen, "rumors", "jokes")
  busy = open_tab("/", browser: "other")
  solve_first_memo(busy)
  reword(busy, "not", "rather than")
  frozen.store(:local, "progress", busy.stored(:local, "progress"), is_heard: false)
  move = each("Hint", "Send fax", "Undo", "a phrase")
  if move == "a phrase" {
    for tab in [frozen, busy] { reword(tab, "desist.", "stop") }
  } else {
    frozen.click(move)
  }

  expect wording(frozen) == wording(busy)
  frozen.reload()
  expect wording(frozen) == wording(busy)
}

test "a tab that was frozen sends its own paper, and then shows the wording that it missed" {
  (frozen, busy) = (open_tab("/"), open_tab("/", browser: "other"))
  solve_first_memo(frozen)
  reword(busy, "For the record,", "team")
  frozen.store(:local, "progress", busy.stored(:local, "progress"), is_heard: false)
  expect margins(frozen) == ["TEA"]
  frozen.click("Send fax")
  expect received(frozen) == ["TEA"] and stars(frozen)[0] == 3
  expect replies(frozen) == ["Kettle's on. Best memo I have had in years."]
  expect frozen.texts(css(".earned")) == ["Past the boss", "2 changes, par 2", "No hints"]
  expect margins(frozen) == ["TEF"]
}

type Side = left | right
type Move = reword(place: u8, phrase: u8) | start_over | undo | hint | send | reopen | reload
type Moves = List<(Side, Move)> where it.size <= 12

// What the player has made of one memo, in whichever tab. Only the tab that changed it last can
// undo.
data Work { wording: List<Text>, earlier: List<List<Text>> = [], author: Side = :left }

fn Work.change(edit self, side: Side, next: [Text]) {
  if next == @wording { return }
  if side != @author { @earlier.clear() }
  @earlier.push(copy @wording)
  (@wording, @author) = (next, side)
}

fn Work.can_undo(self, side: Side) -> Bool { side == @author and not @earlier.is_empty() }

// Clicks a phrase at a place, and returns it. The first memo has no optional phrases.
fn choose(tab: BrowserTab, place: Int, phrase: Int) -> Text {
  tab.click(css(".place:nth-of-type({place + 1})"))
  phrases = tab.texts(css(".phrase"))
  chosen = phrases[phrase % phrases.size]
  tab.click(css(".phrase", text: chosen))
  chosen
}

test "two tabs share one wording, which changes only as the player asks" (moves: Moves) {
  tabs = [open_tab("/"), open_tab("/")]
  draft = wording(tabs[0])
  var work = Work { wording: draft }
  for (side, move) in moves {
    tab = tabs[Int(side)]
    match move {
      :reword(place, phrase) => {
        var next = copy work.wording
        at = Int(place) % next.size
        next[at] = choose(tab, at, Int(phrase))
        work.change(side, next)
      }
      :start_over => if work.wording != draft {
        tab.click("Start over")
        work.change(side, draft)
      }
      :undo => {
        tab.press_in("Type a phrase", "ctrl+z")
        if work.can_undo(side) { work.wording = work.earlier.pop() else panic("it can undo") }
      }
      :hint => if tab.is_enabled("Hint") { tab.click("Hint") }
      :send => send_and_return(tab)
      :reopen => tab.click("Monday, 9:10")
      :reload => {
        tab.reload()
        if side == work.author { work.earlier.clear() }
      }
    }

    for each_side in Side.all {
      expect wording(tabs[Int(each_side)]) == work.wording
      expect tabs[Int(each_side)].is_enabled("Undo") == work.can_undo(each_side)
    }
  }

  expect wording(open_tab("/")) == work.wording
}
