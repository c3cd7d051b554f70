// What the page shows of the proofreader: its marks, its pink, its advice and its setting.
import test_tabs { BrowserTab, css, open_tab }
import ./helpers {
  fax, margins, open_with, reword, send_and_return, solve_by_hints, solve_first_memo, stars,
  wording,
}

with test_tabs

fn marks(tab: BrowserTab, machine: Int = 0) -> Text {
  guides = "{fax(machine)} .guide"
  names = List.filled_by(tab.count(css(guides)), line => {
    guide = "{guides}:nth-child({line + 1})"
    if tab.count(css("{guide}.safe .ring")) == 1 { return "safe" }
    if tab.count(css("{guide}.dead-end .sign")) == 1 { "dead" } else { "wrong" }
  })

  names.join(" ")
}

fn pink_on_paper(tab: BrowserTab, machine: Int = 0) -> Text {
  tab.texts(css("{fax(machine)} .word.pink")).join(" ")
}

// Each place on the blue screen that has a pink tag, and then the tag's letters.
fn tags(tab: BrowserTab) -> List<Text> {
  var found = List<Text>()
  for at, text in tab.texts(css(".text > *")) {
    tag = css(".text > :nth-child({at + 1}) .tag")
    if tab.count(tag) == 1 and tab.attribute(tag, "data-letters") is some(letters) {
      found.push("{text} {letters}")
    }
  }

  found
}

fn advice(tab: BrowserTab) -> List<Text> { tab.texts(css(".screen footer p")) }

fn enter_opener(tab: BrowserTab, opener: Str) { reword(tab, wording(tab)[0], opener) }

fn lunch_memo(opener: Str) -> BrowserTab {
  tab = open_tab("/")
  tab.click("Monday, 12:25")
  enter_opener(tab, opener)
  tab
}

test "an opener with the right letter can be a dead end, which a screen reader hears too" {
  tab = lunch_memo("Let it be known")
  expect margins(tab) == ["LHMLNA"] and marks(tab) == "dead wrong wrong wrong wrong wrong"
  expect tags(tab) == ["Let it be known: L"] and pink_on_paper(tab) == "Let it be known:"
  expect advice(tab) == ["Priya's line 1 is a dead end. Find another way to L."]
  expect tab.name_of(css(".fax"))
    .starts_with("Priya's fax reads LHMLNA, and line 1 is a dead end: Let")

  // The book doesn't say which of the two to take.
  expect tab.texts(css("mark")) == ["L", "L"]
}

test "pink marks only the place that can begin the line, and Off marks all that are near" {
  tab = lunch_memo("Let it be known")
  enter_opener(tab, "Look")
  expect margins(tab) == ["LUCBUH"] and marks(tab) == "safe safe wrong wrong wrong wrong"
  expect tags(tab) == ["no less N"] and pink_on_paper(tab) == "no less"
  expect advice(tab) == ["Priya's line 3 must begin with N."]
  expect not tab.name_of(css(".fax")).contains("dead end")
  tab.type("Proofreader", "Off")
  expect tags(tab) == ["under N", "new Xerox machine. N", "no less N", "cubicle N", "now. N"]
  expect pink_on_paper(tab) == "under new Xerox machine. no less cubicle now."
}

test "the paper follows a phrase that's being tried, and the blue screen doesn't" {
  tab = lunch_memo("Look")
  tab.type("Type a phrase", "let it")
  expect marks(tab).starts_with("dead wrong") and pink_on_paper(tab) == "Let it be known:"
  expect advice(tab) == ["Priya's line 3 must begin with N."] and tags(tab) == ["no less N"]
  tab.press("escape")
  expect marks(tab).starts_with("safe safe wrong") and pink_on_paper(tab) == "no less"
  tab.type("Proofreader", "Off")
  enter_opener(tab, "Let it be known")
  expect marks(tab).starts_with("safe wrong")
}

test "a line is safe only if both machines can deliver, and each paper has its own pink" {
  tab = open_tab("/")
  tab.click("Wednesday, 9:30")
  enter_opener(tab, "Team")
  expect margins(tab) == ["TEI", "TNDI"]
  expect marks(tab) == "safe dead wrong" and marks(tab, machine: 1) == "safe wrong dead wrong"
  expect pink_on_paper(tab) == "enraged," and pink_on_paper(tab, machine: 1) == "HR is"
  expect tags(tab) == ["HR is I", "enraged, E"]
  expect advice(tab)
    == ["Marge's line 2 is a dead end. Find another way to E.", "Priya's line 2 must begin with I."]
  expect tab.name_of(css(fax(1))).starts_with("Priya's fax reads TNDI, and line 3 is a dead end:")
  enter_opener(tab, "To be clear")
  expect marks(tab).starts_with("dead") and marks(tab, machine: 1).starts_with("dead")
  expect tags(tab) == ["To be clear, T"]

  tab.click("Monday, 9:10")
  expect marks(tab) == "wrong wrong wrong" and tags(tab) == ["For the record, T"]
}

test "a spare line has no pink, and proofreading costs no star" {
  tab = open_tab("/")
  enter_opener(tab, "Team")
  expect marks(tab) == "safe safe wrong" and tags(tab) == ["This is A", "a family, A"]
  reword(tab, "a family,", "an enterprise")
  reword(tab, "not", "rather than")
  expect margins(tab) == ["TEAC"] and marks(tab) == "safe safe safe wrong"
  expect tags(tab).is_empty() and pink_on_paper(tab) == ""
  expect advice(tab) == ["Priya's fax is too long. End it on line 3."]
  tab.click("Undo")
  tab.click("Send fax")
  expect stars(tab)[0] == 3
}

test "the setting keeps the focus, isn't undone, and is the same in every memo and tab" {
  (other, tab) = (open_tab("/"), open_tab("/"))
  enter_opener(tab, "Team")
  expect tab.texts(css("#proofreader option")) == ["Off", "Dead ends", "Par"]
  tab.press_in("Proofreader", "up")
  expect tab.value("Proofreader") == "off" and tab.is_focused("Proofreader")
  tab.click("Undo")
  expect margins(tab) == ["FAI"] and tab.value("Proofreader") == "off" and tab.is_disabled("Undo")
  tab.reload()
  expect tab.value("Proofreader") == "off"
  tab.visit("/?secret=HELP&seed=4821")
  expect tab.value("Proofreader") == "off" and margins(tab) == ["GDMU"]
  expect other.value("Proofreader") == "off"
}

test "a frozen tab takes up the setting at its next move" {
  tab = open_tab("/")
  tab.store(:local, "proofreader", `"off"`, is_heard: false)
  enter_opener(tab, "Team")
  expect tab.value("Proofreader") == "off"
}

test "a setting that can't be read becomes Dead ends, and costs nothing else" {
  tab = open_tab("/")
  solve_first_memo(tab)
  tab.type("Proofreader", "Off")
  tab.click("Send fax")
  tab.store(:local, "proofreader", each("", "nonsense", `"loud"`, "7", "null", "[]"))
  expect tab.value(css("#proofreader")) == "dead_ends"
  tab.reload()
  expect tab.value("Proofreader") == "dead_ends" and tab.count(css(".alert")) == 0
  expect stars(tab)[0] == 3 and margins(tab) == ["TEA"]
  tab.type("Proofreader", "Off")
  tab.reload()
  expect tab.value("Proofreader") == "off"
}

test "the setting outlasts damage to the progress, and never writes to it" {
  tab = open_tab("/")
  tab.type("Proofreader", "Off")
  tab.store(:local, "progress", "nonsense")
  tab.reload()
  expect tab.value("Proofreader") == "off"
  tab.type("Proofreader", "Dead ends")
  expect tab.stored(:local, "progress") == "nonsense" and tab.count(css(".alert")) == 1
}

test "the setting still works when nothing can be saved" {
  tab = lunch_memo("Look")
  tab.set_storage_full(true)
  tab.type("Proofreader", "Off")
  enter_opener(tab, "Let it be known")
  expect tab.value("Proofreader") == "off" and marks(tab).starts_with("safe")
}

const not_earned = "Deliver this memo first to proofread for par."

test "Par acts as Dead ends until the memo is delivered, and then works at once, in every tab" {
  (other, tab) = (open_tab("/"), open_tab("/"))
  expect not tab.is_visible(not_earned)
  tab.type("Proofreader", "Par")
  send_and_return(tab)
  expect tab.is_visible(not_earned) and other.is_visible(not_earned)
  solve_first_memo(tab)
  reword(tab, "rumors", "jokes")
  expect margins(tab) == ["TEA"] and marks(tab) == "safe safe safe"
  expect advice(tab) == ["Priya will read TEA."]

  send_and_return(tab)
  for shown in [tab, other] {
    expect stars(shown)[0] == 2 and not shown.is_visible(not_earned)
    expect marks(shown) == "safe dead dead" and tags(shown) == ["AV equipment E"]
    expect advice(shown) == ["Priya's line 2 can't make par. Find another way to E."]
    expect shown.count(css(".machine.ready")) == 1 and shown.count(css(".send.ready")) == 1
  }

  reword(tab, "jokes", "rumors")
  expect marks(tab) == "safe safe safe" and advice(tab) == ["Priya will read TEA."]
  tab.click("Send fax")
  expect stars(tab)[0] == 3
}

test "with Par, the last line can still be over par, and only places at par are pink" {
  tab = open_tab("/")
  solve_first_memo(tab)
  reword(tab, "a circus.", "a zoo")
  send_and_return(tab)
  expect advice(tab) == ["Priya will read TEA."]
  tab.type("Proofreader", "Par")
  expect marks(tab) == "safe safe safe" and tags(tab).is_empty() and pink_on_paper(tab) == ""
  expect advice(tab) == ["Priya will read TEA.", "Over par. Look at the last line."]

  // A spare line isn't safe.
  reword(tab, "a zoo.", "kindergarten")
  reword(tab, "not", "rather than")
  expect advice(tab) == ["Priya's fax is too long. End it on line 3."]

  tab.click("Start over")
  enter_opener(tab, "Team")
  expect tags(tab) == ["a family, A"]
  tab.click("Monday, 12:25")
  expect tab.value("Proofreader") == "par" and tab.is_visible(not_earned)
  enter_opener(tab, "Let it be known")
  expect advice(tab) == ["Priya's line 1 is a dead end. Find another way to L."]
}

test "an older save opens with Dead ends, and its hint still counts after Par" {
  record = `{"picks":[3,3,0,0,5,0,3,1,4,0,1],"has_had_hint":true,"stars":1}`
  tab = open_with(`{"week":1,"round":1,"records":{"week 1 memo 1":` + record + "}}")
  expect tab.value("Proofreader") == "dead_ends" and tab.count(css(".alert")) == 0
  expect marks(tab) == "safe safe safe"
  tab.type("Proofreader", "Par")
  expect marks(tab) == "safe dead dead"

  // The replies go by the margin alone.
  tab.click("Send fax")
  expect tab.texts(css(".reply .right")) == ["T", "E", "A"]
  tab.click("Back to the memo")

  reword(tab, "jokes", "rumors")
  tab.click("Send fax")
  expect stars(tab)[0] == 2 and tab.texts(css(".earned")) == ["Past the boss", "2 changes, par 2"]
}

test "a secret of one's own earns Par too" {
  tab = open_tab("/?secret=HELP&seed=4821")
  tab.type("Proofreader", "Par")
  solve_by_hints(tab)
  expect tab.is_visible(not_earned)
  send_and_return(tab)
  expect not tab.is_visible(not_earned) and marks(tab) == "safe safe safe safe"
}

test "the hints, the wording and what's saved are the same at every setting" {
  saves = ["Off", "Dead ends", "Par"].map(setting => {
    tab = open_tab("/", browser: setting)
    tab.click("Wednesday, 9:30")
    tab.type("Proofreader", setting)
    solve_by_hints(tab)
    send_and_return(tab)
    tab.click("Start over")
    enter_opener(tab, "To be clear")
    solve_by_hints(tab)
    tab.stored(:local, "progress") else panic("it was saved")
  })

  expect saves[0] == saves[1] and saves[0] == saves[2]
}

test "a screen reader hears of a dead end before the memo, and not as its last sentence" {
  expect open_tab("/?secret=TEA&seed=0").name_of(css(".fax"))
    == "Priya's fax reads PUA, and line 3 is a dead end: People, each floor's photocopier / utters a hum. Head office / appears ill at ease."
}

test "with the proofreader off, pink tags follow the first letter that's still wrong" {
  tab = open_tab("/")
  tab.type("Proofreader", "Off")
  expect tab.texts(css(".place:has([data-letters=T])")) == ["For the record,"]
  expect tab.texts(css("mark")) == ["T", "T"]
  reword(tab, "For the record,", "team")
  expect tab.count(css("[data-letters=T]")) == 0
  expect tab.texts(css(".word.pink")).join(" ") == "AV equipment must This is a family, a circus."
  expect tab.texts(css(".place:has([data-letters=A])"))
    == ["AV equipment", "must", "This is", "a family,", "a circus."]
}

test "the screen says what the margin needs next" {
  tab = open_tab("/")
  expect tab.texts(css(".screen footer p")) == ["Priya's line 1 must begin with T."]
  reword(tab, "For the record,", "team")
  expect tab.texts(css(".screen footer p")) == ["Priya's line 3 must begin with A."]
}
