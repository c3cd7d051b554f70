import ./job { workday }
import ./save_keys { workday_key }

fn with_delivered(numbers: [RoundNumber]) -> Progress {
  var progress = Progress {}
  for number in numbers {
    progress.records[workday_key(1, number)] = Record { stars: 2 }
  }

  progress
}

test "the next round skips those that are delivered, and goes round to Monday" {
  expect with_delivered([1, 2, 4]).next_round(1, 1) == 3
  expect with_delivered([1, 9, 10]).next_round(1, 9) == 2
  expect with_delivered([1, 2, 3, 4, 5, 6, 7, 8, 9, 10]).next_round(1, 4) is none
}

test "each week has its own stars" {
  expect with_delivered([1, 10]).stars_in(1) == 4 and with_delivered([1, 10]).stars_in(2) == 0
}

test "a saved wording that doesn't fit the memo is dropped" {
  first = workday(1, 1)
  var progress = Progress {}
  too_large = first.assignment.draft.picks.map(_ => 99)
  progress.records[workday_key(1, 1)] = Record {
    picks: if each(true, false) { too_large } else { [0] },
  }

  expect progress.resume(first).memo == first.assignment.draft
}

test "a game that was saved by the first release is read back" {
  first = workday(1, 1)
  picks = first.assignment.solution.picks
  record = `"picks": ` + json.encode(picks) + `, "has_had_hint": true, "stars": 2`
  saved = `{"week": 3, "round": 7, "records": {"week 1 memo 1": {` + record + "}}}"
  progress = json.decode<Progress>(saved)
  expect Progress.salvage(saved) == progress
  expect progress.week == 3 and progress.round == 7 and progress.stars(first.keys) == 2
  expect progress.resume(first).memo.picks == picks and progress.resume(first).has_had_hint
}

test "progress is read back as it was saved" (progress: Progress) {
  expect json.decode<Progress>(json.encode(progress)) == progress
  expect Progress.salvage(json.encode(progress)) == progress
}

test "two records for one memo lose no star and no hint, and its wording can still be changed" (
  first: (Stars, Bool),
  second: (Stars, Bool),
  is_first_worded: Bool,
) {
  job = workday(1, 4)
  (draft, solution) = (job.assignment.draft, job.assignment.solution)
  var progress = Progress {}
  for i, (stars, has_had_hint) in [first, second] {
    picks = if (i == 0) == is_first_worded { solution.picks } else { List<Int>() }
    progress.records[job.keys[i]] = Record { picks, has_had_hint, stars }
  }

  // If they have the same stars, it's the one with a wording that's kept.
  (worded, bare) = if is_first_worded { (first, second) } else { (second, first) }
  var attempt = progress.resume(job)
  expect attempt.memo == if worded.0 >= bare.0 { solution } else { draft }
  attempt.substitute(0, (solution.picks[0] + 1) % draft.places[0].phrases.size)
  progress.keep(job.keys, attempt)
  expect progress.resume(job).memo == attempt.memo
  expect progress.resume(job).has_had_hint == (first.1 or second.1)
  expect progress.stars_in(1) == max(first.0, second.0)
}
