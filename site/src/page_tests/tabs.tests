import test_tabs { BrowserTab, css, open_tab }
import ./helpers { reword, send_and_return, wording }

with test_tabs

type Side = left | right
type Move = reword(place: u8, phrase: u8) | start_over | undo | hint | send | reopen | reload
type Moves = List<(Side, Move)> where it.size <= 12

// What the player has made of one memo, in whichever tab. Only the tab that changed it last can
// undo.
data Work { wording: List<Text>, earlier: List<List<Text>> = [], author: Side = :left }

fn Work.change(edit self, side: Side, next: [Text]) {
  if next == @wording { return }
  if side != @author { @earlier.clear() }
  @earlier.push(copy @wording)
  (@wording, @author) = (next, side)
}

fn Work.can_undo(self, side: Side) -> Bool { side == @author and not @earlier.is_empty() }

// Clicks a phrase at a place, and returns it. The first memo has no optional phrases.
fn choose(tab: BrowserTab, place: Int, phrase: Int) -> Text {
  tab.click(css(".place:nth-of-type({place + 1})"))
  phrases = tab.texts(css(".phrase"))
  chosen = phrases[phrase % phrases.size]
  tab.click(css(".phrase", text: chosen))
  chosen
}

test "two tabs share one wording, which changes only as the player asks" (moves: Moves) {
  tabs = [open_tab("/"), open_tab("/")]
  draft = wording(tabs[0])
  var work = Work { wording: draft }
  for (side, move) in moves {
    tab = tabs[Int(side)]
    match move {
      :reword(place, phrase) => {
        var next = copy work.wording
        at = Int(place) % next.size
        next[at] = choose(tab, at, Int(phrase))
        work.change(side, next)
      }
      :start_over => if work.wording != draft {
        tab.click("Start over")
        work.change(side, draft)
      }
      :undo => {
        tab.press_in("Type a phrase", "ctrl+z")
        if work.can_undo(side) { work.wording = work.earlier.pop() else panic("it can undo") }
      }
      :hint => if tab.is_enabled("Hint") { tab.click("Hint") }
      :send => send_and_return(tab)
      :reopen => tab.click("Monday, 9:10")
      :reload => {
        tab.reload()
        if side == work.author { work.earlier.clear() }
      }
    }

    for each_side in Side.all {
      expect wording(tabs[Int(each_side)]) == work.wording
      expect tabs[Int(each_side)].is_enabled("Undo") == work.can_undo(each_side)
    }
  }

  expect wording(open_tab("/")) == work.wording
}

test "Z undoes exactly when Ctrl or Cmd is held by itself" {
  held = "{each("", "alt+")}{each("", "ctrl+", "meta+")}{each("", "shift+")}"
  tab = open_tab("/")
  draft = wording(tab)
  _ = choose(tab, 0, 0)
  tab.press_in("Type a phrase", "{held}z")
  expect (wording(tab) == draft) == (held == "ctrl+" or held == "meta+")
}
