import ./attempt { Attempt }
import ./job { Job, workday }
import ./link { read_secrets }
import ./office { Colleague }
import ./overtime { overtime }
import ./progress { Progress }
import ./week { round_count, weeks_in_year }

// It takes an odd word for Dale to be picked.
test "naming the colleague whom Anyone would pick gives the same job, saved under the old key" {
  (secret, picked): (Secret, Colleague) =
    each(("HELP", :priya), ("ILBXP", :dale), ("BIRTHDAY", :otis))
  named = overtime([secret], 0, to: picked)
  expect named == overtime([secret], 0) and named.keys == ["{secret} 0"]
}

test "any other colleague's memo is saved under that colleague's name" {
  (secret, to): (Secret, Colleague) = each(("HELP", :dale), ("HELP", :otis), ("ILBXP", :marge))
  expect overtime([secret], 0, to: to).keys == ["{secret} 0 to {to.name}"]
}

test "two links share a saved record exactly when they open the same memo" (seed: u32) {
  secret: Secret = each("HI", "HELP")
  jobs = [overtime([secret], seed)] + Colleague.all.map(to => overtime([secret], seed, to: to))
  for one in jobs {
    for other in jobs {
      expect (one.keys == other.keys) == (one.assignment == other.assignment)
    }
  }
}

// Memos are the same if they have the same draft, and the same secret for each colleague.
fn is_same_memo(one: Job, other: Job) -> Bool {
  told = [one, other].map(job => job.round.deliveries.map(d => "{d.to.name} {d.secret}").sorted())
  one.assignment.draft == other.assignment.draft and told[0] == told[1]
}

// The jobs of all the links that have this seed and these words, in either order.
fn every_link(secrets: [Secret], seed: u32) -> List<Job> {
  var jobs = List<Job>()
  for words in Set.of([secrets.list(), secrets.reversed()]) {
    jobs.push(overtime(words, seed) catch :too_hard { continue })
  }

  for to in Colleague.all {
    jobs.push(overtime(secrets, seed, to: to) catch _ { continue })
  }

  jobs
}

// Solves each job with a hint, and looks at what that has done for each of the others.
fn expect_one_record_for_each_memo(jobs: [Job]) {
  for one in jobs {
    var progress = Progress()
    (hinted, _) = progress.give_hint(one.keys, progress.resume(one))
    solved = Attempt.resumed(one.assignment, one.assignment.solution.picks, hinted.has_had_hint)
    progress.keep(one.keys, solved)
    _ = progress.send(one.keys, solved)
    for other in jobs {
      is_same = is_same_memo(one, other)
      resumed = progress.resume(other)
      expect resumed.has_had_hint == is_same
      expect resumed.memo == if is_same { solved.memo } else { other.assignment.draft }
      expect progress.stars(other.keys) == if is_same { 2 } else { 0 }
    }
  }
}

test "links share their progress exactly when they open the same memo" (seed: u32) {
  secrets = read_secrets(each("hi", "hi ho", "tea tea", "tea two", "to tea"))
  expect_one_record_for_each_memo(every_link(secrets, seed))
}

// With these, one order or both often go on to a second or a third pair of machines.
test "links for secrets that are hard to hide share their progress in the same way" {
  set_time_limit(120s)
  secrets = read_secrets(each("pizza party", "strike sunday", "holiday hours", "puzzle"))
  expect_one_record_for_each_memo(every_link(secrets, u32(each(3..=5))))
}

test "a round shares its progress with a link exactly when that opens the same memo" {
  set_time_limit(120s)
  (week, number) = (each(1, 2, weeks_in_year), each(1..=round_count))
  job = workday(week, number)
  secrets = job.round.deliveries.map(delivery => delivery.secret)
  links = every_link(secrets, u32(week * 10 + number))
  expect_one_record_for_each_memo([job, workday(week % weeks_in_year + 1, number)] + links)
}
