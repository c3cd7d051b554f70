// Sending the fax: which wording goes, and what the colleagues reply.
import test_tabs { BrowserTab, css, open_tab }
import ./helpers {
  margins, papers, received, replies, reword, solve_by_hints, solve_first_memo, stars,
}

with test_tabs

test "a wrong margin puzzles the reader, and the player can go on" {
  tab = open_tab("/")
  reword(tab, "For the record,", "team")
  tab.click("Send fax")
  expect tab.is_visible("Not understood") and tab.count(css(".awards")) == 0
  expect replies(tab) == ["“TEF”? Is that a cost code?"]
  expect tab.texts(css(".reply .right")) == ["T", "E"]
  tab.click("Back to the memo")
  expect margins(tab) == ["TEF"] and tab.count(css("dialog")) == 0
}

test "a phrase that's being tried is sent, counts toward par, and is one step of Undo" {
  tab = open_tab("/")
  reword(tab, "For the record,", "team")
  tab.click(css(".place", text: "a family,"))
  if each(true, false) { tab.type("Type a phrase", "an ent") } else { tab.press("up") }
  expect margins(tab) == ["TEA"] and tab.count(css(".send.ready")) == 1
  tab.click("Send fax")
  expect received(tab) == ["TEA"] and stars(tab)[0] == 3
  expect tab.texts(css(".earned")) == ["Past the boss", "2 changes, par 2", "No hints"]
  tab.click("Back to the memo")
  tab.click("Undo")
  expect margins(tab) == ["TEF"]
}

test "a phrase that's being tried is sent and saved, even if it spoils the margin" {
  tab = open_tab("/")
  solve_first_memo(tab)
  tab.click(css(".place", text: "not"))
  tab.type("Type a phrase", "rather than")
  expect margins(tab) == ["TEAC"] and tab.count(css(".send.ready")) == 0
  tab.click("Send fax")
  expect received(tab) == ["TEAC"] and stars(tab)[0] == 0
  tab.reload()
  expect margins(tab) == ["TEAC"]
}

test "typed text that matches no phrase changes nothing, and the fax still goes" {
  tab = open_tab("/")
  solve_first_memo(tab)
  tab.type("Type a phrase", "zzz")
  tab.click("Send fax")
  expect received(tab) == ["TEA"] and stars(tab)[0] == 3
}

test "Enter in the empty field sends a memo that's ready" {
  tab = open_tab("/")
  solve_first_memo(tab)
  tab.press("enter")
  expect tab.is_visible("Delivered")
}

test "a margin that spells the secret with a line to spare isn't delivered" {
  tab = open_tab("/")
  solve_first_memo(tab)
  reword(tab, "not", "rather than")
  expect margins(tab) == ["TEAC"] and tab.count(css(".machine.ready")) == 0
  tab.click("Send fax")
  expect replies(tab) == ["“TEAC”? Is that a cost code?"] and stars(tab)[0] == 0
}

test "one wording goes to two machines, and both have to be right" {
  tab = open_tab("/")
  tab.click("Wednesday, 9:30")
  expect tab.texts(css(".heading.width")) == ["44 wide", "32 wide"]
  solve_by_hints(tab)
  expect margins(tab) == ["TEA", "TIDY"]

  // "I am" just fits on Priya's first line, so her second begins with "not".
  reword(tab, "HR is", "i am")
  expect margins(tab) == ["TEA", "TNDY"]
  tab.click("Send fax")
  expect replies(tab)
    == ["I got TEA. Waiting until the other office gets theirs.", "“TNDY”? Is that a cost code?"]
  expect stars(tab)[4] == 0
}

// Each thing that can change the paper, short of opening another memo.
type Step =
  | move_on(places: u8)
  | type_start(phrase: u8, letters: u8)
  | type_nonsense
  | up
  | down
  | point(phrase: u8)
  | take_phrase(phrase: u8)
  | escape

type Steps = List<Step> where it.size <= 4

fn listed(tab: BrowserTab, phrase: u8) -> Text {
  phrases = tab.texts(css(".phrase"))
  phrases[Int(phrase) % phrases.size]
}

fn perform(tab: BrowserTab, step: Step) {
  match step {
    :move_on(places) => for _ in 0..=places % 3 { tab.click("Next place") }
    :type_start(phrase, letters) =>
      tab.type("Type a phrase", listed(tab, phrase).first_bytes(1 + letters % 4))
    :type_nonsense => tab.type("Type a phrase", "zzz")
    :up => tab.press_in("Type a phrase", "up")
    :down => tab.press_in("Type a phrase", "down")
    :point(phrase) => tab.hover(css(".phrase", text: listed(tab, phrase)))
    :take_phrase(phrase) => tab.click(css(".phrase", text: listed(tab, phrase)))
    :escape => tab.press_in("Type a phrase", "escape")
  }
}

// Saves another wording of the first memo, which the tab doesn't hear of.
fn miss_a_save(tab: BrowserTab) {
  busy = open_tab("/", browser: "other")
  reword(busy, "rumors", "jokes")
  tab.store(:local, "progress", busy.stored(:local, "progress"), is_heard: false)
}

type Scene = one_machine | two_machines | frozen_tab

test "whatever led up to it, the colleagues get what the paper showed" (
  scene: Scene,
  steps: Steps,
  is_clicked: Bool,
) {
  tab = open_tab("/")
  if scene == :two_machines { tab.click("Wednesday, 9:30") }
  for step in steps { perform(tab, step) }
  if scene == :frozen_tab { miss_a_save(tab) }

  if is_clicked { tab.hover("Send fax") } else { tab.focus("Send fax") }
  (shown_margins, shown_papers) = (margins(tab), papers(tab))
  if is_clicked { tab.click("Send fax") } else { tab.press("enter") }
  expect received(tab) == shown_margins

  // The replies give only the margins, but the wording that was sent is the one that's kept.
  if scene != :frozen_tab { expect papers(open_tab("/")) == shown_papers }
}

test "each colleague is puzzled by a wrong margin in their own words" {
  (to, reply): (Str, Text) = each(
    ("Otis", "“GHMCG” has no meaning in law. Please resubmit."),
    ("Dale", "We don't stock any “GHAN”."),
    ("Marge", "Nobody called “GIRE” works here, dear."),
  )
  tab = open_tab("/?secret=HELP&seed=4821&to={to}")
  tab.click("Send fax")
  expect replies(tab) == [reply] and tab.texts(css("dialog button")) == ["Back to the memo"]
}

test "each colleague answers a secret of one's own, and there's no next memo to go to" {
  (to, reply): (Str, Text) = each(
    ("Otis", "HELP. Noted, without prejudice."),
    ("Dale", "HELP. Copy that."),
    ("Priya", "HELP! That all adds up."),
  )
  tab = open_tab("/?secret=HELP&seed=4821&to={to}")
  solve_by_hints(tab)
  tab.click("Send fax")
  expect replies(tab) == [reply] and tab.texts(css("dialog button")) == ["Back to the memo"]
}
