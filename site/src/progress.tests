import ./job { workday }

fn with_delivered(numbers: [RoundNumber]) -> Progress {
  var progress = Progress {}
  for number in numbers {
    progress.records[workday_key(1, number)] = Record { stars: 2 }
  }

  progress
}

test "the next round skips those that are delivered, and goes round to Monday" {
  expect with_delivered([1, 2, 4]).next_round(1, 1) == 3
  expect with_delivered([1, 9, 10]).next_round(1, 9) == 2
  expect with_delivered([1, 2, 3, 4, 5, 6, 7, 8, 9, 10]).next_round(1, 4) is none
}

test "each week has its own stars" {
  expect with_delivered([1, 10]).stars_in(1) == 4 and with_delivered([1, 10]).stars_in(2) == 0
}

test "a saved wording that doesn't fit the memo is dropped" {
  first = workday(1, 1)
  var progress = Progress {}
  too_large = first.assignment.draft.picks.map(_ => 99)
  progress.records[first.key] = Record { picks: if each(true, false) { too_large } else { [0] } }
  expect progress.resume(first).memo == first.assignment.draft
}

test "a game that was saved by the first release is read back" {
  first = workday(1, 1)
  picks = first.assignment.solution.picks
  record = `"picks": ` + json.encode(picks) + `, "has_had_hint": true, "stars": 2`
  saved = `{"week": 3, "round": 7, "records": {"week 1 memo 1": {` + record + "}}}"
  progress = json.decode<Progress>(saved)
  expect Progress.salvage(saved) == progress
  expect progress.week == 3 and progress.round == 7 and progress.stars(first.key) == 2
  expect progress.resume(first).memo.picks == picks and progress.resume(first).has_had_hint
}

test "progress is read back as it was saved" (progress: Progress) {
  expect json.decode<Progress>(json.encode(progress)) == progress
  expect Progress.salvage(json.encode(progress)) == progress
}
