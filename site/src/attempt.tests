import ./week { RoundNumber, WeekNumber, assignment_for }

fn fresh_attempt(week: WeekNumber, number: RoundNumber) -> Attempt {
  Attempt.resumed(assignment_for(week, number), [], false)
}

test "hints solve any wording that a player has wandered into" (
  week: WeekNumber,
  number: RoundNumber,
  moves: List<(u8, u8)>,
) {
  var attempt = fresh_attempt(week, number)
  for (at, pick) in moves {
    attempt.substitute(Int(at) % attempt.memo.places.size, Int(pick) % 7)
  }

  for _ in 0..attempt.memo.places.size {
    hint = attempt.take_hint() else break
    attempt.substitute(hint.place, hint.pick)
  }

  expect attempt.is_solved()
}

test "hints from the draft reach a solution at par" {
  var attempt = fresh_attempt(1, each(1..=10))
  while attempt.take_hint() is some(hint) { attempt.substitute(hint.place, hint.pick) }
  expect attempt.is_solved() and attempt.changes() == attempt.assignment.par()
}

test "asking for a hint on a solved memo costs nothing" {
  var attempt = fresh_attempt(1, 1)
  attempt.reword(copy attempt.assignment.solution.picks)
  expect attempt.take_hint() is none and not attempt.has_had_hint
}
