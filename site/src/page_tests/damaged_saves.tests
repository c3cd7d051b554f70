// What the page makes of saved progress that it can't wholly read.
import json
import test_tabs { BrowserTab, css, open_tab }
import ../job { workday }
import ../progress { Progress, Record }
import ../save_keys { workday_key }
import ./helpers { heading, margins, open_with, reword, save_notice, solve_first_memo, stars }

with test_tabs

const one_bad_record = `{"week":1,"round":1,"records":{`
  + `"week 1 memo 1":{"picks":[3,0,0,0,5,0,3,1,4,0,1],"has_had_hint":false,"stars":3},`
  + `"week 1 memo 2":{"picks":[],"has_had_hint":false,"stars":7},`
  + `"week 1 memo 3":{"picks":[],"has_had_hint":true,"stars":2}}}`

fn open_round(tab: BrowserTab) -> Text { "{tab.value("Week")} {heading(tab)}" }

test "only the memo with a bad record starts afresh, and the notice goes once that's saved" {
  tab = open_with(one_bad_record)
  expect stars(tab)[..3] == [3, 0, 2] and margins(tab) == ["TEA"] and tab.is_visible(save_notice)
  tab.click("Start over")
  tab.reload()
  expect stars(tab)[..3] == [3, 0, 2]
    and margins(tab) == ["FAI"]
    and not tab.is_visible(save_notice)
  expect tab.stored(:local, "progress.unread") == one_bad_record
}

test "a hint beside a bad record still counts" {
  tab = open_with(one_bad_record)
  tab.click("Tuesday, 10:05")
  made = workday(1, 3).assignment
  for at in made.solution.differences(made.draft) {
    tab.click(css(".text > :nth-child({at + 1})"))
    tab.click(css(".phrase", text: made.solution.phrase(at).text()))
  }

  tab.click("Send fax")
  expect tab.texts(css(".earned")) == ["Past the boss", "4 changes, par 4"] and stars(tab)[2] == 2
}

test "a week that can't be read becomes 1, and costs nothing else" {
  tab = open_with(
    `{"week":99,"round":2,"records":{"week 1 memo 1":{"picks":[],"has_had_hint":false,"stars":3}}}`
  )
  expect open_round(tab) == "1 Monday, 12:25" and stars(tab)[0] == 3 and tab.is_visible(save_notice)
}

test "if nothing in the text can be read, everything starts afresh, and the page says so" {
  saved = each("nonsense", "[]", one_bad_record[..120], `{"week": 99, "round": 0}`)
  tab = open_with(saved)
  expect margins(tab) == ["FAI"]
  expect open_round(tab) == "1 Monday, 9:10"
    and stars(tab).sum() == 0
    and tab.is_visible(save_notice)
  reword(tab, "For the record,", "team")
  tab.reload()
  expect not tab.is_visible(save_notice) and tab.stored(:local, "progress.unread") == saved
}

test "a reload saves nothing, so the notice is still there" {
  tab = open_with(one_bad_record)
  tab.reload()
  expect tab.is_visible(save_notice) and tab.stored(:local, "progress") == one_bad_record
  expect tab.stored_keys(:local) == ["progress"]
}

test "a first visit and a good save show no notice" {
  tab = open_tab("/")
  expect not tab.is_visible(save_notice)
  solve_first_memo(tab)
  tab.reload()
  expect not tab.is_visible(save_notice) and tab.stored(:local, "progress.unread") is none
}

test "a wording that doesn't fit its memo goes back to the draft, with its stars and no notice" {
  tab = open_with(
    `{"week":1,"round":1,"records":{"week 1 memo 1":`
      + `{"picks":[9,0,0,0,5,0,3,1,4,0,1],"has_had_hint":false,"stars":3}}}`
  )
  expect margins(tab) == ["FAI"] and stars(tab)[0] == 3 and not tab.is_visible(save_notice)
}

test "a misspelled field is lost with no notice, and the text that had it is kept" {
  saved = `{"week":1,"round":1,"records":{"week 1 memo 1":`
    + `{"picks":[3,0,0,0,5,0,3,1,4,0,1],"has_had_hint":false,"stbrs":3}}}`
  tab = open_with(saved)
  expect margins(tab) == ["TEA"] and stars(tab).sum() == 0 and not tab.is_visible(save_notice)
  tab.click("Monday, 12:25")
  expect tab.stored(:local, "progress.replaced") == saved
  expect tab.stored(:local, "progress.unread") is none
}

// None of these is a week, a round or a record.
const junk: List<Text> = [
  "0", "-1", "99", "1.5", "1e999", "null", "true", `"2"`, `"\ud800"`, "[]", `{"stars":7}`,
  `{"stars":-1}`, `{"stars":1,"stars":2}`, `{"picks":["a"],"stars":3}`, `{"has_had_hint":1}`,
  `{"picks":[99999999999999999999]}`, "[".repeat(300) + "]".repeat(300),
]

type Fate = intact | spoiled(by: u8)
type Memos = List<(Record, Fate)> where it.size <= 4

fn Fate.written(self, good: Str) -> Text {
  if self is :spoiled(by) { junk[Int(by) % junk.size] } else { good }
}

// The text may be there when the page loads, or come later, and a frozen tab doesn't hear of it.
type Arrival = at_load | heard | missed

test "damage costs only the part that it's in, at once and after a save" (
  memos: Memos,
  week_fate: Fate,
  round_fate: Fate,
  arrival: Arrival,
) {
  week = if week_fate == :intact { 2 } else { 1 }
  round = if round_fate == :intact { 2 } else { 1 }

  // These memos begin on Tuesday, so none is the one that's open.
  var members = List<Text>(), good = Map<Text, Record>()
  for i, (record, fate) in memos {
    key = workday_key(week, 3 + i)
    members.push("\"{key}\":{fate.written(json.encode(record))}")
    if fate == :intact { good[key] = record }
  }

  saved = "\{\"week\":{week_fate.written("2")},\"round\":{round_fate.written("2")},"
    + "\"records\":\{{members.join(",")}}}"
  is_damaged = week == 1 or round == 1 or good.size < memos.size

  tab = open_with(if arrival == :at_load { saved } else { "\{}" })
  if arrival != :at_load {
    tab.store(:local, "progress", saved, is_heard: arrival == :heard)
  }

  if arrival != :missed { expect tab.is_visible(save_notice) == is_damaged }
  if arrival == :at_load {
    expect stars(tab).sum() == good.values().sum(record => record.stars)
  }

  tab.click("Hint")
  expect tab.stored(:local, "progress.unread") == if is_damaged { some(saved) } else { none }
  kept = json.decode<Progress>(tab.stored(:local, "progress") else panic("the hint was saved"))
  expect kept.week == week and kept.round == round
  for number in 3..=6 {
    expect kept.records.get(workday_key(week, number)) == good.get(workday_key(week, number))
  }
}

test "a key that's damaged into another memo's doesn't cost that one its stars" {
  (first, second) = each((3, 1), (1, 3))
  record = `"week 1 memo 1":{"stars":`
  tab = open_with(`{"records":{` + "{record}{first}},{record}{second}}}}")
  expect stars(tab)[0] == 3 and tab.is_visible(save_notice)
}

test "of two records under one key, either's hint is kept" {
  (first, second) = each((0, 2), (2, 0), (2, 2))
  key = `"week 1 memo 1":`
  tab = open_with(
    `{"records":{` + "{key}\{\"stars\":{first},\"has_had_hint\":true},{key}\{\"stars\":{second}}}}"
  )
  solve_first_memo(tab)
  tab.click("Send fax")
  expect tab.is_visible("With hints") and stars(tab)[0] == 2
}

test "if the records aren't there to read, the week and the round still are" {
  tab = open_with(`{"week":3,"round":2,"records":7}`)
  expect open_round(tab) == "3 Monday, 12:25" and tab.is_visible(save_notice)
}

test "an open tab takes the good wording from a damaged save, and loses it if that's cleared" {
  tab = open_tab("/")
  reword(tab, "rumors", "jokes")
  tab.store(:local, "progress", one_bad_record)
  expect margins(tab) == ["TEA"] and stars(tab)[..3] == [3, 0, 2] and tab.is_visible(save_notice)
  tab.store(:local, "progress", none)
  expect margins(tab) == ["FAI"] and stars(tab).sum() == 0 and not tab.is_visible(save_notice)
}

test "a tab that missed a damaged save keeps its good records, whichever move comes first" {
  tab = open_tab("/")
  reword(tab, "rumors", "jokes")
  tab.store(:local, "progress", one_bad_record, is_heard: false)
  tab.click(
    each("Monday, 12:25", "Send fax", "Start over", "Undo", css(".phrase", text: "legends"))
  )
  tab.reload()
  expect stars(tab)[..3] == [3, 0, 2] and tab.stored(:local, "progress.unread") == one_bad_record
}

test "the good records are still played on when nothing can be saved" {
  tab = open_with(one_bad_record)
  tab.set_storage_full(true)
  tab.click("Start over")
  expect margins(tab) == ["FAI"] and stars(tab)[..3] == [3, 0, 2]
  tab.click("Undo")
  expect margins(tab) == ["TEA"] and tab.stored(:local, "progress") == one_bad_record
}
