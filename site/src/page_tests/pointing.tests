// Pointing at the phrase book's phrases, in real windows. These tests run in Chromium.
import test_tabs { BrowserTab, css, open_tab, wait }
import ../job { Job, workday }
import ../wrap { margin }
import ./helpers { is_in_window, margins, phrase_in_use, scroll_down }

with test_tabs

// Unlike `click`, this doesn't look for a target, so it gets whatever is under the pointer.
fn click_without_moving(tab: BrowserTab) {
  tab.pointer_down()
  tab.pointer_up()
}

test "a phrase that adds a line to the paper stays under the pointer, and a click takes it" {
  set_time_limit(120s)
  is_link = each(true, false)
  (place, phrase): (Str, Str) = if is_link {
    ("naps", "debates")
  } else {
    ("past", "unusually far over")
  }

  tab = open_tab(if is_link { "/?secret=BIRTHDAY&seed=1&to=Otis" } else { "/" })
  tab.resize(1366, 650)
  if not is_link {
    tab.type("Week", "Week 2")
    tab.click("Monday, 12:25")
  }

  tab.click(css(".place", text: place))
  scroll_down(tab, 5000)
  (before, lines) = (tab.bounding_box(css(".book")), tab.count(css(".guide")))
  tab.hover(css(".phrase", text: phrase))
  wait(1s)
  expect tab.bounding_box(css(".book")) == before and tab.count(css(".guide")) == lines + 1
  click_without_moving(tab)
  expect phrase_in_use(tab) == phrase
}

// What the margins would read with this phrase at this place.
fn margins_with(job: Job, at: Int, pick: Int) -> List<Text> {
  var memo = copy job.assignment.draft
  _ = memo.substitute(at, pick)
  job.assignment.orders.map(order => margin(memo.words(), order.width).utf8_lossy())
}

// The places and picks that give the draft its shortest papers and its longest.
fn extremes(job: Job) -> List<(Int, Int)> {
  var changes = List<(Int, Int)>()
  for at, place in job.assignment.draft.places {
    if place.is_fixed() { continue }
    for pick, phrase in place.phrases {
      if not phrase.words.is_empty() { changes.push((at, pick)) }
    }
  }

  changes.sort_by(((at, pick)) => margins_with(job, at, pick).sum(letters => letters.size))
  [changes[0], changes[changes.size - 1]]
}

// There's a short window and a tall one for each layout: with the papers side by side, with one
// above the other, and with everything in one column.
test "wherever a phrase is tried, the book stays put, and a click takes what the paper shows" {
  set_time_limit(120s)
  (width, height) =
    each((1280, 600), (1400, 1100), (1024, 500), (900, 950), (390, 700), (800, 1700))
  (week, number): (Int, Int) = each((2, 2), (1, 9))
  job = workday(week, number)
  tab = open_tab("/")
  tab.resize(width, height)
  tab.type("Week", "Week {week}")
  tab.click("{job.round.day}, {job.round.time}")
  var lengths = Set<Int>()
  for (at, pick) in extremes(job) {
    text = job.assignment.draft.places[at].phrases[pick].text()
    phrase = css(".phrase", text: text)
    for distance in [0, 150, 5000] {
      tab.click(css(".text > :nth-child({at + 1})"))
      scroll_down(tab, distance)
      if not is_in_window(tab, phrase, width, height) { continue }
      before = tab.bounding_box(css(".book"))
      tab.type("Type a phrase", text)
      expect tab.bounding_box(css(".book")) == before
      tab.press("escape")
      tab.hover(phrase)
      expect tab.bounding_box(css(".book")) == before
      expect margins(tab) == margins_with(job, at, pick)
      click_without_moving(tab)
      expect phrase_in_use(tab) == text and margins(tab) == margins_with(job, at, pick)
      _ = lengths.add(margins(tab).join("").size)
      tab.press("ctrl+z")
    }
  }

  expect lengths.size == 2
}

test "trying a phrase after one was refused leaves the list where it was" {
  tab = open_tab("/")
  tab.resize(each(390, 900), 600)
  tab.type("Type a phrase", each("zzz", "w".repeat(30)))
  tab.press("enter")
  scroll_down(tab, 5000)
  expect tab.has_text(css(".refusal"), "isn't listed")
  before = tab.bounding_box(css(".book ul"))
  tab.type("Type a phrase", "te")
  expect margins(tab) == ["TEF"] and tab.bounding_box(css(".book ul")) == before
}

test "the arrow keys scroll to a phrase that's out of view, unless the pointer is on the book" {
  tab = open_tab("/")
  tab.resize(1280, 600)
  tab.click("Friday, 4:55")
  is_pointing = each(true, false)
  if is_pointing { tab.hover(css("li:first-child")) }
  before = tab.bounding_box(css(".book"))
  tab.press("up")
  expect (tab.bounding_box(css(".book")) == before) == is_pointing
  expect is_in_window(tab, css("li.proposed .phrase"), 1280, 600) == not is_pointing
}

test "when the wheel brings another phrase under the pointer, the paper shows that one" {
  tab = open_tab("/")
  tab.resize(1280, 500)
  first = css("li:first-child")
  tab.hover(first)
  tab.scroll_by(first, 0.0, 32.0)
  wait(1s)
  expect tab.texts(css("li.proposed")) == tab.texts(css("li:nth-child(2)"))
  shown = margins(tab)
  click_without_moving(tab)
  expect margins(tab) == shown
}

test "a press shows the phrase that the click will take, even if the keys had tried another" {
  tab = open_tab("/")
  tab.hover(css(".phrase", text: "Team,"))
  tab.press("up")
  expect margins(tab) != ["TEF"]
  tab.pointer_down()
  expect margins(tab) == ["TEF"]
  tab.pointer_up()
  expect phrase_in_use(tab) == "Team,"
}

test "a double click takes one phrase, even if taking it moves the book" {
  tab = open_tab("/")
  tab.resize(1366, 650)
  tab.click("Monday, 12:25")
  before = tab.bounding_box(css(".book"))
  tab.double_click(css(".phrase", text: "Look,"))
  expect phrase_in_use(tab) == "Look," and tab.bounding_box(css(".book")).y < before.y - 20.0
}
