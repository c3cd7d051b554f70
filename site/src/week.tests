import ./wrap { printed_lines }

test "every round of the year has a memo whose solution prints each secret" {
  set_time_limit(120s)
  for week in 1..=weeks_in_year {
    for number in 1..=round_count {
      made = assignment_for(week, number)
      expect made.par() == round(number).par
      for delivery in round(number).deliveries {
        lines = printed_lines(made.solution.words(), delivery.to.width)
        expect lines.map(line => line.first_bytes(1).upper_ascii()).join("") == delivery.secret
      }
    }
  }
}

test "the week starts with one machine, and goes on to two of different widths" {
  expect rounds.map(round => round.deliveries.size) == [1, 1, 1, 1, 2, 2, 2, 2, 2, 2]
  for round in rounds[4..] {
    expect round.deliveries[0].to.width != round.deliveries[1].to.width
  }
}

test "the last week is followed by the first" { expect week_after(1) == 2 and week_after(52) == 1 }
