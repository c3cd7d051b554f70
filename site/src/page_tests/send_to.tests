// Sending a secret of one's own to a chosen colleague, from the form or by a link with a name.
import test_tabs { BrowserTab, css, open_tab, wait }
import ../office { Colleague }
import ../problem { Problem }
import ./helpers {
  chosen_colleague, complaints, damaged_link, draft, draft_in_open_form, heading, margins,
  paper_for, readings, replies, solve_by_hints, wording,
}

with test_tabs

const two_machines = "Two secrets need two machines. Choose Anyone."

fn refusal_for(name: Str) -> Text {
  "This try couldn't hide that on {name}'s machine. Click Draft a memo for another try, or choose another colleague, or Anyone."
}

const refusal_for_anyone = "This try couldn't hide that. Click Draft a memo for another try, or use commoner letters, a shorter word, or two words of similar length."

fn is_at_monday(tab: BrowserTab) -> Bool {
  margins(tab) == ["FAI"] and heading(tab) == "Monday, 9:10"
}

test "the list has Anyone and each colleague, and starts as Anyone" {
  tab = open_tab("/")
  tab.click("Your own secret")
  expect tab.texts(css("dialog option")) == ["Anyone", "Otis", "Priya", "Dale", "Marge"]
  expect chosen_colleague(tab) == "Anyone"
}

test "a secret for Marge goes to her machine, and she replies" {
  tab = open_tab("/")
  draft(tab, "help", to: "Marge")
  expect paper_for(tab) == "Marge 44" and tab.texts(css(".score b")) == ["0", "4"]
  expect tab.address().ends_with("&to=Marge")
  solve_by_hints(tab)
  expect margins(tab) == ["HELP"]
  tab.click("Send fax")
  expect replies(tab) == ["HELP, is it? Mum's the word, dear."]
}

test "the copied link gives a friend the same memo, whatever the list has been changed to since" {
  to = each(Colleague.all)
  tab = open_tab("/")
  draft(tab, "help", to: to.first_name)
  draft(tab, "pizza party", to: if to == :otis { "Dale" } else { "Otis" })
  tab.click("Cancel")
  tab.click("Copy a link to this memo")
  link = tab.copied() else panic("nothing was copied")
  expect link.ends_with(tab.address()) and link.ends_with("&to={to.first_name}")
  friend = open_tab(tab.address(), browser: "friend")
  expect paper_for(friend) == "{to.first_name} {to.width}" and wording(friend) == wording(tab)
  expect friend.name_of(css(".fax")) == tab.name_of(css(".fax"))
}

test "two words need Anyone, and the list keeps its choice while the form is closed" {
  tab = open_tab("/")
  draft(tab, "pizza party", to: "Dale")
  expect complaints(tab) == [two_machines]
  draft_in_open_form(tab, "tea cake", to: "Dale")
  expect complaints(tab) == [Problem.different_initials.message()]
  tab.click("Cancel")
  expect is_at_monday(tab)
  tab.click("Your own secret")
  expect chosen_colleague(tab) == "Dale"
  draft_in_open_form(tab, "pizza party", to: "Anyone")
  expect tab.texts(css(".letters.wanted")) == ["PIZZA", "PARTY"]
  expect tab.address().starts_with("/?secret=PIZZA") and not tab.address().contains("to=")
}

test "a link's name may have any capitals, and the address then has it as the list does" {
  tab = open_tab("/?secret=help&seed=4821&to=dALE")
  for _ in 0..2 {
    expect tab.address() == "/?secret=HELP&seed=4821&to=Dale"
    expect paper_for(tab) == "Dale 38"
      and margins(tab) == ["GHAN"]
      and chosen_colleague(tab) == "Dale"
    tab.reload()
  }

  other = open_tab("/?secret=HELP&seed=4821&to=Marge", browser: "other")
  expect paper_for(other) == "Marge 44" and margins(other) == ["GIRE"]
}

test "naming the colleague whom Anyone picks opens the same memo, and each address is kept" {
  (ending, listed): (Str, Str) = each(("", "Anyone"), ("&to=Priya", "Priya"))
  link = "/?secret=HELP&seed=4821{ending}"
  tab = open_tab("/?secret=HELP&seed=4821")
  other = open_tab(link, browser: "other")
  expect paper_for(other) == "Priya 32" and margins(other) == ["GDMU"] and other.address() == link
  expect wording(other) == wording(tab) and chosen_colleague(other) == listed
}

test "a link that its colleague's machine can't hide says so, and opens no other's memo" {
  tab = open_tab("/?secret=BIRTHDAY&seed=0&to=Priya")
  expect complaints(tab) == [refusal_for("Priya")]
  expect tab.value(css("dialog input")) == "BIRTHDAY" and is_at_monday(tab)
  expect chosen_colleague(tab) == "Priya"
  tab.type("Send to", "Otis")
  expect complaints(tab) == []
  tab.click("Draft a memo")
  wait(1s)
  expect paper_for(tab) == "Otis 28" and tab.texts(css(".letters.wanted")) == ["BIRTHDAY"]
}

test "the form stays open, and names the colleague whose machine can't hide the secret" {
  tab = open_tab("/")
  draft(tab, "xxxxxxxx", to: "Marge")
  expect complaints(tab) == [refusal_for("Marge")]
  expect is_at_monday(tab) and tab.address() == "/"
}

test "a link whose name isn't a colleague's is damaged, and opens no memo" {
  name = each("=Grimsby", "=Marg", "=Anyone", "=", "", "=Marge.", "=Marge%", "=Marge+", "=%FF")
  tab = open_tab("/?secret=HELP&seed=4821&to{name}")
  expect complaints(tab) == [damaged_link]
    and is_at_monday(tab)
    and chosen_colleague(tab) == "Anyone"
}

test "a link whose `to` is cut short or misspelled opens Anyone's memo, with no warning" {
  tab = open_tab("/?secret=HELP&seed=4821{each("&t", "&To=Marge")}")
  expect readings(tab) == ["Priya GDMU"] and tab.count(css("dialog")) == 0
  expect tab.address() == "/?secret=HELP&seed=4821"
}

test "a link's bad secret is reported first, then damage, and then two words with a name" {
  (query, why, listed): (Str, Text, Str) = each(
    ("secret=R2D2&seed=4&to=Grimsby", Problem.not_words.message(), "Anyone"),
    ("secret=TEA%20CAKE&seed=x&to=Marge", Problem.different_initials.message(), "Marge"),
    ("to=Marge", damaged_link, "Marge"),
    ("secret=PIZZA%20PARTY&seed=x&to=Marge", damaged_link, "Marge"),
    ("secret=PIZZA%20PARTY&seed=4&to=Grimsby", damaged_link, "Anyone"),
    ("secret=PIZZA%20PARTY&seed=4&to=Marge", two_machines, "Marge"),
  )
  tab = open_tab("/?{query}")
  expect complaints(tab) == [why] and is_at_monday(tab) and chosen_colleague(tab) == listed
}

test "choosing a round leaves a link that has only a name" {
  tab = open_tab("/?to=Marge")
  tab.click("Cancel")
  tab.click("Monday, 12:25")
  tab.reload()
  expect tab.count(css("dialog")) == 0
}

test "a refused link says that another try may work" {
  set_time_limit(120s)
  expect complaints(open_tab("/?secret=MEETING&seed=3&to=Marge")) == [refusal_for("Marge")]
  expect complaints(open_tab("/?secret=XXXXXXXX&seed=0")) == [refusal_for_anyone]
  expect margins(open_tab("/?secret=MEETING&seed=0&to=Marge")) == ["YEBWBE"]
}

test "whenever it's the seed that failed, the form offers another try, and that can succeed" {
  set_time_limit(480s)
  (link, secret): (Str, Str) = each(
    ("secret=MEETING&seed=3&to=Marge", "MEETING"),
    ("secret=BIRTHDAY&seed=0&to=Priya", "BIRTHDAY"),
    ("secret=HOLIDAY+HOURS&seed=0", "HOLIDAY HOURS"),
  )
  tab = open_tab("/?{link}")
  expect complaints(tab).size == 1
  for _ in 0..20 {
    if complaints(tab).is_empty() { break }
    expect tab.has_text(css("dialog .alert"), "Click Draft a memo for another try")
    tab.click("Draft a memo")
    wait(1s)
  }

  expect tab.texts(css(".letters.wanted")).join(" ") == secret
}
