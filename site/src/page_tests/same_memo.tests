// A memo can be reached in several ways, and has one wording, one set of stars and any hint.
import json
import test_tabs { BrowserTab, css, open_tab }
import ../progress { Progress }
import ./helpers {
  heading, margins, open_with, paper_for, readings, save_notice, score, solve_by_hints, stars,
}

with test_tabs

const pizza_party = "/?secret=PIZZA%20PARTY&seed=5"
const party_pizza = "/?secret=PARTY%20PIZZA&seed=5"

fn send_expecting_two_stars_with_hints(tab: BrowserTab) {
  tab.click("Send fax")
  expect tab.count(css(".earned")) == 2 and tab.is_visible("With hints")
  tab.click("Back to the memo")
}

test "each order of a link's words has its own note, order of papers and address" {
  (link, secrets, shown): (Str, Str, List<Text>) = each(
    (pizza_party, "PIZZA and PARTY", ["Otis HYZUCA", "Priya HACAT"]),
    (party_pizza, "PARTY and PIZZA", ["Priya HACAT", "Otis HYZUCA"]),
  )
  tab = open_tab(link)
  expect heading(tab) == "Overtime, 6:30" and readings(tab) == shown and tab.address() == link
  expect tab.texts(css(".note p")) == ["After hours, a message is waiting to go out: {secrets}."]
}

fn saved_keys(tab: BrowserTab) -> List<Text> {
  saved = tab.stored(:local, "progress") else panic("nothing was saved")
  json.decode<Progress>(saved).records.keys()
}

test "a link's memo is saved once, under the first of its keys" {
  (link, key): (Str, Text) = each(
    (pizza_party, "PARTY PIZZA 5"),
    (party_pizza, "PARTY PIZZA 5"),
    ("/?secret=AUDIT&seed=14&to=Marge", "week 1 memo 4"),
    ("/?secret=HELP&seed=4821&to=Priya", "HELP 4821"),
    ("/?secret=HELP&seed=4821&to=Marge", "HELP 4821 to marge"),
  )
  tab = open_tab(link)
  tab.click("Hint")
  expect saved_keys(tab) == [key]
}

test "a link with a round's seed, secret and colleague is another memo if its par differs" {
  tab = open_tab("/?secret=TEA&seed=11")
  expect readings(tab) == ["Priya FAFO"] and score(tab) == ["Changes 0", "Par 3"]
  tab.click("Hint")
  expect saved_keys(tab) == ["TEA 11"]
}

test "a link with its words exchanged keeps the wording and the hint, and another seed doesn't" {
  tab = open_tab(pizza_party)
  solve_by_hints(tab)
  send_expecting_two_stars_with_hints(tab)
  tab.visit(party_pizza)
  expect readings(tab).sorted() == ["Otis PIZZA", "Priya PARTY"]
  send_expecting_two_stars_with_hints(tab)
  tab.visit("/?secret=PIZZA%20PARTY&seed=6")
  expect margins(tab) == ["UOBABE", "UTRAG"]
}

test "a link to one of the weeks' memos counts on the time card, in that week alone" {
  tab = open_tab("/?secret=AUDIT&seed=14&to=Marge")
  solve_by_hints(tab)
  send_expecting_two_stars_with_hints(tab)
  expect stars(tab) == [0, 0, 0, 2, 0, 0, 0, 0, 0, 0]
  tab.click("Tuesday, 4:40")
  expect heading(tab) == "Tuesday, 4:40" and margins(tab) == ["AUDIT"]
  send_expecting_two_stars_with_hints(tab)
  expect stars(tab)[3] == 2
  tab.type("Week", "Week 2")
  tab.click("Tuesday, 4:40")
  expect stars(tab).sum() == 0 and margins(tab) == ["WMKL"]
}

test "of a save's two records for one memo, the one with more stars is kept, and either's hint" {
  (hinted, solved): (Str, Str) =
    each(("PIZZA PARTY 5", "PARTY PIZZA 5"), ("PARTY PIZZA 5", "PIZZA PARTY 5"))
  saved = `{"week":1,"round":1,"records":{"`
    + hinted
    + `":{"picks":[],"has_had_hint":true,"stars":0},"`
    + solved
    + `":{"picks":[2,3,0,4,3,0,5,3,1,0,0,1,3,2,0,2,3],"has_had_hint":false,"stars":2}}}`
  tab = open_with(saved, address: each(pizza_party, party_pizza))
  expect not tab.is_visible(save_notice)
  expect readings(tab).sorted() == ["Otis PIZZA", "Priya PARTY"]
  send_expecting_two_stars_with_hints(tab)
}

test "the time card has the stars that an older save kept under a link, before that's opened" {
  tab = open_with(
    `{"records":{"AUDIT 14 to marge":{"picks":[],"has_had_hint":true,"stars":2},`
      + `"week 1 memo 4":{"picks":[],"has_had_hint":false,"stars":0}}}`
  )
  expect stars(tab) == [0, 0, 0, 2, 0, 0, 0, 0, 0, 0]

  // Next memo skips it, as it does any that's been delivered.
  tab.click("Tuesday, 10:05")
  solve_by_hints(tab)
  tab.click("Send fax")
  tab.click("Next memo")
  expect heading(tab) == "Wednesday, 9:30"
}

test "two tabs that came to one memo in different ways follow each other" {
  (first, second) = (open_tab(pizza_party), open_tab(party_pizza))
  for tab in [first, second, first] {
    tab.click("Hint")
    tab.click(css("li:has(.hint)"))
    expect readings(first).sorted() == readings(second).sorted()
  }

  solve_by_hints(second)
  expect readings(first).sorted() == ["Otis PIZZA", "Priya PARTY"]
  send_expecting_two_stars_with_hints(first)
}

test "tabs share a wording and a hint if their links open the same memo, and only then" {
  first = open_tab("/?secret=HELP&seed=4821")
  same = open_tab("/?secret=HELP&seed=4821&to=Priya")
  other = open_tab("/?secret=HELP&seed=4821&to=Marge")
  solve_by_hints(first)
  expect margins(same) == ["HELP"] and margins(other) == ["GIRE"]
  same.click("Send fax")
  expect same.is_visible("With hints")
  solve_by_hints(other)
  first.reload()
  expect paper_for(first) == "Priya 32"
    and margins(first) == ["HELP"]
    and margins(other) == ["HELP"]
}
