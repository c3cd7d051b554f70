// Links to a secret of one's own: copying one, opening one, and what a damaged one says.
import test_tabs { css, open_tab, wait }
import ../overtime
import ../problem { Problem }
import ../wrap { printed_lines }
import ./helpers { complaints, damaged_link, draft, heading, margins, solve_by_hints, wording }

with test_tabs

test "a friend who opens the link gets the same draft" {
  tab = open_tab("/")
  draft(tab, "tea toast")
  drafted = wording(tab)
  solve_by_hints(tab)
  tab.click("Copy a link to this memo")
  link = tab.copied() else panic("nothing was copied")
  expect link.starts_with("http") and link.ends_with(tab.address())
  friend = open_tab(tab.address(), browser: "friend")
  expect wording(friend) == drafted
  tab.reload()
  expect margins(tab) == ["TEA", "TOAST"]
}

test "a good link opens its memo, with no message" {
  (seed, margin) = each((4821, "GDMU"), (0, "QPOEE"), (4_294_967_295, "JBGH"))
  tab = open_tab("/?secret=HELP&seed={seed}")
  expect margins(tab) == [margin] and tab.count(css("dialog")) == 0
}

test "a link with a bad secret says so, whatever its seed" {
  tab = open_tab("/?secret=R2D2{each("&seed=4", "&seed=x", "")}")
  expect complaints(tab) == [Problem.not_words.message()]
}

test "a link whose seed is missing or damaged says so, and opens no memo" {
  tab = open_tab(
    "/?secret=HELP{each("&seed=4821.", "", "&seed=-9", "&seed=4294967296", "&seed=x")}"
  )
  expect complaints(tab) == [damaged_link] and tab.value(css("dialog input")) == "HELP"
  tab.click("Cancel")
  expect margins(tab) == ["FAI"] and not tab.is_visible("Copy a link to this memo")
}

test "a link that has lost its secret says so, until a round is chosen" {
  tab = open_tab("/?seed=4821")
  expect complaints(tab) == [damaged_link] and tab.value(css("dialog input")) == ""
  tab.click("Cancel")
  tab.click("Monday, 12:25")
  tab.reload()
  expect tab.count(css("dialog")) == 0
}

test "a new memo can be drafted for a damaged link, and gets a good one" {
  tab = open_tab("/?secret=HELP&seed=4821.")
  tab.click("Draft a memo")
  wait(1s)
  expect tab.texts(css(".letters.wanted")) == ["HELP"] and tab.count(css("dialog")) == 0
  expect wording(open_tab(tab.address(), browser: "friend")) == wording(tab)
}

type Damage = intact | cut_short(at: u8) | stray_mark(at: u8, mark: u8) | below_zero | too_large

const marks: List<Text> = [".", ",", ")", ">", "x", "e", "_", "%20", "%", "%E2%80%A6"]

// What follows the secret in a link, and the seed that it still names, if any.
fn after_damage(seed: u32, damage: Damage) -> (Text, u32?) {
  whole = "&seed={seed}"
  match damage {
    :intact => (whole, seed)
    :cut_short(at) => {
      kept = Int(at) % whole.size
      (
        whole[..kept],
        if kept > "&seed=".size { seed / u32(10.pow(whole.size - kept)) } else { none },
      )
    }
    :stray_mark(at, mark) => {
      split = 1 + Int(at) % whole.size
      ("{whole[..split]}{marks[Int(mark) % marks.size]}{whole[split..]}", none)
    }
    :below_zero => ("&seed={-1 - Int(seed)}", none)
    :too_large => ("&seed={Int(seed) + 4_294_967_296}", none)
  }
}

test "a link opens the memo that it names, or says why it can't" (seed: u32, damage: Damage) {
  (ending, named) = after_damage(seed, damage)
  tab = open_tab("/?secret=TEA{ending}")
  if named is some(number) {
    job = overtime.overtime(["TEA"], number)
    lines = printed_lines(job.assignment.draft.words(), job.assignment.orders[0].width)
    expect tab.name_of(css(".fax")).ends_with(lines.join(" / ")) and complaints(tab) == []
  } else {
    expect complaints(tab) == [damaged_link] and heading(tab) == "Monday, 9:10"
  }
}
