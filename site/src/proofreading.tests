// What the page shows of the proofreader.
import test_tabs { BrowserTab, css, open_blank_tab, open_tab }
import ./playing { margins, reword, solve_first_memo, stars, wording }

with test_tabs

// The first drawing among the machines is their shading.
fn fax(machine: Int) -> Text { ".fax:nth-of-type({machine + 2})" }

fn marks(tab: BrowserTab, machine: Int = 0) -> Text {
  guides = "{fax(machine)} .guide"
  names = List.filled_by(tab.count(css(guides)), line => {
    guide = "{guides}:nth-child({line + 1})"
    if tab.count(css("{guide}.right .ring")) == 1 { return "safe" }
    if tab.count(css("{guide}.dead-end .sign")) == 1 { "dead" } else { "wrong" }
  })

  names.join(" ")
}

fn pink_on_paper(tab: BrowserTab, machine: Int = 0) -> Text {
  tab.texts(css("{fax(machine)} .word.lead")).join(" ")
}

// Each place on the blue screen that has a pink tag, and then the tag's letters.
fn tags(tab: BrowserTab) -> List<Text> {
  var found = List<Text>()
  for at, text in tab.texts(css(".text > *")) {
    tag = css(".text > :nth-child({at + 1}) .tag")
    if tab.count(tag) == 1 and tab.attribute(tag, "data-letters") is some(letters) {
      found.push("{text} {letters}")
    }
  }

  found
}

fn advice(tab: BrowserTab) -> List<Text> { tab.texts(css(".screen footer p")) }

fn open_with(tab: BrowserTab, opener: Str) { reword(tab, wording(tab)[0], opener) }

fn lunch_memo(opener: Str) -> BrowserTab {
  tab = open_tab("/")
  tab.click("Monday, 12:25")
  open_with(tab, opener)
  tab
}

test "an opener with the right letter can be a dead end, which a screen reader hears too" {
  tab = lunch_memo("Let it be known")
  expect margins(tab) == ["LHMLNA"] and marks(tab) == "dead wrong wrong wrong wrong wrong"
  expect tags(tab) == ["Let it be known: L"] and pink_on_paper(tab) == "Let it be known:"
  expect advice(tab) == ["Priya's line 1 is a dead end. Find another way to L."]
  expect tab.name_of(css(".fax")).ends_with("an hour. Line 1 is a dead end.")

  // The book doesn't say which of the two to take.
  expect tab.texts(css("mark")) == ["L", "L"]
}

test "pink marks only the place that can begin the line, and Off marks all that are near" {
  tab = lunch_memo("Let it be known")
  open_with(tab, "Look")
  expect margins(tab) == ["LUCBUH"] and marks(tab) == "safe safe wrong wrong wrong wrong"
  expect tags(tab) == ["no less N"] and pink_on_paper(tab) == "no less"
  expect advice(tab) == ["Priya's line 3 must begin with N."]
  expect not tab.name_of(css(".fax")).contains("dead end")
  tab.type("Proofreader", "Off")
  expect tags(tab) == ["under N", "new Xerox machine. N", "no less N", "cubicle N", "now. N"]
  expect pink_on_paper(tab) == "under new Xerox machine. no less cubicle now."
}

test "the paper follows a phrase that's being tried, and the blue screen doesn't" {
  tab = lunch_memo("Look")
  tab.type("Type a phrase", "let it")
  expect marks(tab).starts_with("dead wrong") and pink_on_paper(tab) == "Let it be known:"
  expect advice(tab) == ["Priya's line 3 must begin with N."] and tags(tab) == ["no less N"]
  tab.press("escape")
  expect marks(tab).starts_with("safe safe wrong") and pink_on_paper(tab) == "no less"
  tab.type("Proofreader", "Off")
  open_with(tab, "Let it be known")
  expect marks(tab).starts_with("safe wrong")
}

test "a line is safe only if both machines can deliver, and each paper has its own pink" {
  tab = open_tab("/")
  tab.click("Wednesday, 9:30")
  open_with(tab, "Team")
  expect margins(tab) == ["TEI", "TNDI"]
  expect marks(tab) == "safe dead wrong" and marks(tab, machine: 1) == "safe wrong dead wrong"
  expect pink_on_paper(tab) == "enraged," and pink_on_paper(tab, machine: 1) == "HR is"
  expect tags(tab) == ["HR is I", "enraged, E"]
  expect advice(tab)
    == ["Marge's line 2 is a dead end. Find another way to E.", "Priya's line 2 must begin with I."]
  expect tab.name_of(css(fax(1))).ends_with(". Line 3 is a dead end.")
  open_with(tab, "To be clear")
  expect marks(tab).starts_with("dead") and marks(tab, machine: 1).starts_with("dead")

  tab.click("Monday, 9:10")
  expect marks(tab) == "wrong wrong wrong" and tags(tab) == ["For the record, T"]
}

test "a spare line has no pink, and proofreading costs no star" {
  tab = open_tab("/")
  open_with(tab, "Team")
  expect marks(tab) == "safe safe wrong" and tags(tab) == ["This is A", "a family, A"]
  reword(tab, "a family,", "an enterprise")
  reword(tab, "not", "rather than")
  expect margins(tab) == ["TEAC"] and marks(tab) == "safe safe safe wrong"
  expect tags(tab).is_empty() and pink_on_paper(tab) == ""
  expect advice(tab) == ["Priya's fax is too long. End it on line 3."]
  tab.click("Undo")
  tab.click("Send fax")
  expect stars(tab)[0] == 3
}

test "the setting keeps the focus, isn't undone, and is the same in every memo and tab" {
  (other, tab) = (open_tab("/"), open_tab("/"))
  open_with(tab, "Team")
  expect tab.texts(css("#proofreader option")) == ["Off", "Dead ends", "Par"]
  tab.press_in("Proofreader", "up")
  expect tab.value("Proofreader") == "off" and tab.is_focused("Proofreader")
  tab.click("Undo")
  expect margins(tab) == ["FAI"] and tab.value("Proofreader") == "off" and tab.is_disabled("Undo")
  tab.reload()
  expect tab.value("Proofreader") == "off"
  tab.visit("/?secret=HELP&seed=4821")
  expect tab.value("Proofreader") == "off" and margins(tab) == ["GDMU"]
  expect other.value("Proofreader") == "off"
}

test "a frozen tab takes up the setting at its next move" {
  tab = open_tab("/")
  tab.store(:local, "proofreader", `"off"`, is_heard: false)
  open_with(tab, "Team")
  expect tab.value("Proofreader") == "off"
}

test "a setting that can't be read becomes Dead ends, and costs nothing else" {
  tab = open_tab("/")
  solve_first_memo(tab)
  tab.type("Proofreader", "Off")
  tab.click("Send fax")
  tab.store(:local, "proofreader", each("", "nonsense", `"loud"`, "7", "null", "[]"))
  expect tab.value(css("#proofreader")) == "dead_ends"
  tab.reload()
  expect tab.value("Proofreader") == "dead_ends" and tab.count(css(".alert")) == 0
  expect stars(tab)[0] == 3 and margins(tab) == ["TEA"]
  tab.type("Proofreader", "Off")
  tab.reload()
  expect tab.value("Proofreader") == "off"
}

test "the setting outlasts damage to the progress, and never writes to it" {
  tab = open_tab("/")
  tab.type("Proofreader", "Off")
  tab.store(:local, "progress", "nonsense")
  tab.reload()
  expect tab.value("Proofreader") == "off"
  tab.type("Proofreader", "Dead ends")
  expect tab.stored(:local, "progress") == "nonsense" and tab.count(css(".alert")) == 1
}

test "the setting still works when nothing can be saved" {
  tab = lunch_memo("Look")
  tab.set_storage_full(true)
  tab.type("Proofreader", "Off")
  open_with(tab, "Let it be known")
  expect tab.value("Proofreader") == "off" and marks(tab).starts_with("safe")
}
