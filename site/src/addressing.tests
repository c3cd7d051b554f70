// Sending a secret of one's own to a chosen colleague, as the page does it.
import test_tabs { BrowserTab, css, open_tab }
import ./overtime { Problem }
import ./playing { complaints, margins, solve_by_hints, wording }

with test_tabs

const damaged = "This link is damaged. Ask for it again, or draft a new memo."
const two_machines = "Two secrets need two machines. Choose Anyone."

// Whom the one paper is for, and how many characters it's drawn to hold, as in "Dale 38".
fn paper(tab: BrowserTab) -> Text {
  (name, _) = tab.name_of(css(".fax")).cut_text("'s fax")
  width = tab.attribute(css(".fax .paper"), "width")?.to_int() else panic("it has no width")
  "{name} {(width - 56) / 10}"
}

fn is_at_monday(tab: BrowserTab) -> Bool {
  margins(tab) == ["FAI"] and tab.texts(css(".note h2")) == ["Monday, 9:10"]
}

test "a link's name may have any capitals, and the address then has it as the list does" {
  tab = open_tab("/?secret=help&seed=4821&to=dALE")
  for _ in 0..2 {
    expect tab.address() == "/?secret=HELP&seed=4821&to=Dale"
    expect paper(tab) == "Dale 38" and margins(tab) == ["GHAN"]
    tab.reload()
  }

  other = open_tab("/?secret=HELP&seed=4821&to=Marge", browser: "other")
  expect paper(other) == "Marge 44" and margins(other) == ["GIRE"]
}

test "naming the colleague whom Anyone picks opens the same memo, and each address is kept" {
  link = "/?secret=HELP&seed=4821{each("", "&to=Priya")}"
  tab = open_tab("/?secret=HELP&seed=4821")
  other = open_tab(link, browser: "other")
  expect paper(other) == "Priya 32" and margins(other) == ["GDMU"] and other.address() == link
  expect wording(other) == wording(tab)
}

test "a link that its colleague's machine can't hide says so, and opens no other's memo" {
  tab = open_tab("/?secret=BIRTHDAY&seed=0&to=Priya")
  expect complaints(tab)
    == ["The phrase book couldn't hide that on Priya's machine. Try another colleague, or Anyone."]
  expect tab.value(css("dialog input")) == "BIRTHDAY" and is_at_monday(tab)
}

test "a link whose name isn't a colleague's is damaged, and opens no memo" {
  name = each("=Grimsby", "=Marg", "=Anyone", "=", "", "=Marge.", "=Marge%", "=Marge+", "=%FF")
  tab = open_tab("/?secret=HELP&seed=4821&to{name}")
  expect complaints(tab) == [damaged] and is_at_monday(tab)
}

test "a link's bad secret is reported first, then damage, and then two words with a name" {
  (query, why): (Str, Text) = each(
    ("secret=R2D2&seed=4&to=Grimsby", Problem.not_words.message()),
    ("secret=TEA%20CAKE&seed=x&to=Marge", Problem.different_initials.message()),
    ("to=Marge", damaged),
    ("secret=PIZZA%20PARTY&seed=x&to=Marge", damaged),
    ("secret=PIZZA%20PARTY&seed=4&to=Grimsby", damaged),
    ("secret=PIZZA%20PARTY&seed=4&to=Marge", two_machines),
  )
  tab = open_tab("/?{query}")
  expect complaints(tab) == [why] and is_at_monday(tab)
}

test "choosing a round leaves a link that has only a name" {
  tab = open_tab("/?to=Marge")
  tab.click("Cancel")
  tab.click("Monday, 12:25")
  tab.reload()
  expect tab.count(css("dialog")) == 0
}

test "tabs share a wording and a hint if their links open the same memo, and only then" {
  first = open_tab("/?secret=HELP&seed=4821")
  same = open_tab("/?secret=HELP&seed=4821&to=Priya")
  other = open_tab("/?secret=HELP&seed=4821&to=Marge")
  solve_by_hints(first)
  expect margins(same) == ["HELP"] and margins(other) == ["GIRE"]
  same.click("Send fax")
  expect same.is_visible("With hints")
  solve_by_hints(other)
  first.reload()
  expect paper(first) == "Priya 32" and margins(first) == ["HELP"] and margins(other) == ["HELP"]
}
