import random
import ./job { workday }
import ./memo { Place }
import ./order { Secret, delivers }
import ./samples { every_wording, first_wording, order_met_by, random_memo }
import ./search { nearest_solution }
import ./week { round_count }
import ./wrap { Width }

// The place that holds a line's first word, as the paper has it.
fn holder(memo: Memo, order: Order, line: Int) -> Int? {
  Printout(memo, order).words.first_where(word => word.line == line)?.place
}

fn lead_in(memo: Memo, order: Order, line: Int) -> List<Int>? {
  memo.picks[..(try holder(memo, order, line)) + 1]
}

// The rules as README.md gives them, over a list of every goal.
fn model(memo: Memo, orders: [Order], goals: [Memo]) -> List<Markup> {
  var markups = orders.map(_ => Markup { marks: [], pink: [] }), settled = List<Int>()
  for machine, order in orders {
    for line, row in Printout(memo, order).rows {
      var mark = Mark.wrong
      if row.is_right() and lead_in(memo, order, line) is some(own) {
        mark = if goals.any(goal => lead_in(goal, order, line) == own) { :safe } else { :dead_end }
        if mark == :safe and own.size > settled.size { settled = own }
      }

      markups[machine].marks.push(mark)
    }
  }

  kept = goals.filter(goal => goal.picks[..settled.size] == settled)
  for machine, order in orders {
    edit markup = markups[machine]
    line = markup.marks[..order.secret.size].find_where(mark => mark != :safe) else continue
    holders = kept.filter_map(goal => holder(goal, order, line))
    for place in 0..memo.places.size {
      if holders.has(place) {
        markup.pink.push(PinkPlace { place, letter: Char(order.secret[line]) })
      }
    }
  }

  markups
}

// A wording near a solution has safe lines, dead ends and wrong ones.
fn stray_from(take memo: Memo, edit rng: random.Rng) -> Memo {
  for _ in 0..rng.below(4) {
    at = rng.below(memo.places.size)
    _ = memo.substitute(at, rng.below(memo.places[at].phrases.size))
  }

  memo
}

test "the marks and the pink agree with listing every goal" (
  seed: Int,
  has_par: Bool,
  is_pair: Bool,
) {
  var rng = random.new(seed)
  wordings = every_wording(random_memo(edit rng).places)
  [draft, solution] = rng.sample(wordings, 2) else panic("there are many wordings")
  widths: List<Width> = if is_pair { [27, 20] } else { [20] }
  orders = widths.filter_map(width => order_met_by(solution, width))
  var listed = wordings.filter(memo => delivers(memo, orders))
  par = if has_par { listed.map(memo => memo.differences(draft).size).min() } else { none }
  if has_par { listed.retain(memo => memo.differences(draft).size == par) }

  goals = Goals(Aim { draft, orders, par })
  for _ in 0..6 {
    memo = stray_from(solution, edit rng)
    expect proofread(memo, goals) == model(memo, orders, listed)
  }
}

// The fewest changes to the draft that deliver with this lead-in, by the search that gives hints.
fn fewest_with(kept: [Int], made: Assignment) -> Int? {
  var places = copy made.draft.places, picks = copy made.draft.picks, changes = 0
  for at, pick in kept {
    changes += Int(pick != picks[at])
    (places[at], picks[at]) = (Place { phrases: [copy places[at].phrases[pick]] }, 0)
  }

  pinned = Memo.worded(places, picks) else panic("each pick is listed")
  changes + pinned.differences(try nearest_solution(pinned, made.orders)).size
}

test "a real memo can be finished from each green line, and from no amber one" {
  setting = each(Setting.dead_ends, :par)
  var rng = random.new(1), seen = Set<Mark>()
  for number in 1..=round_count {
    made = workday(1, number).assignment
    reader = Proofreader(made, setting)
    for _ in 0..10 {
      memo = stray_from(made.solution, edit rng)
      for machine, markup in reader.mark_up(memo) {
        for line, mark in markup.marks {
          seen.add(mark)
          if mark == :wrong { continue }
          kept = lead_in(memo, made.orders[machine], line) else panic("the line is printed")
          fewest = fewest_with(kept, made)
          expect (mark == :safe)
            == if setting == :par { fewest == made.par() } else { fewest is not none }
        }
      }
    }
  }

  expect seen.size == 3
}

test "Off makes every right letter green, with the nearby pink and the plain advice" {
  var rng = random.new(2)
  job = workday(1, each(1..=round_count))
  reader = Proofreader(job.assignment, :off)
  for _ in 0..20 {
    memo = stray_from(job.assignment.solution, edit rng)
    expect reader.mark_up(memo) == job.assignment.orders.map(order => Markup {
      marks: Printout(memo, order).rows.map(row => if row.is_right() { Mark.safe } else { :wrong }),
      pink: nearby_pink(memo, order),
    })

    expect reader.advice(memo, job.round.deliveries)
      == job.round.deliveries.map(delivery => plain_advice(memo, delivery))
  }
}

test "a place can begin several lines, and one that's left out begins none" {
  memo =
    first_wording("Please wash your mug (now) [today|soon], then dry it and put it away for good.")
  expect Order { width: 20, secret: "PTAF" }.line_starts(memo) == [0, 2, 3, 3]
}

test "two machines are told only once that the memo is over par" {
  // This memo's last place begins no line, and any of its phrases fits.
  job = workday(3, 5)
  (reader, solution) = (Proofreader(job.assignment, :par), job.assignment.solution)
  delivered: List<Text> = ["Marge will read TEA.", "Priya will read TIDY."]
  expect reader.advice(solution, job.round.deliveries) == delivered

  var memo = copy solution
  last = memo.places.size - 1
  expect memo.substitute(last, (memo.picks[last] + 1) % memo.places[last].phrases.size)
  expect reader.advice(memo, job.round.deliveries)
    == delivered + ["Over par. Look at the last line."]
}

test "the advice names the first line that's wrong, missing or left over" {
  // At Otis's width the lines begin with "Please", "then" and "for".
  memo = first_wording("Please wash your mug today, then dry it and put it away for good.")
  (secret, advice): (Secret, Str) = each(
    ("PTF", "Otis will read PTF."),
    ("PAX", "Otis's line 2 must begin with A."),
    ("PTFE", "Otis's line 4 must begin with E."),
    ("PT", "Otis's fax is too long. End it on line 2."),
  )
  expect plain_advice(memo, Delivery { to: :otis, secret, reply: "" }) == advice
}
