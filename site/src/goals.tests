import random
import ./order { Secret, delivers }
import ./samples { every_wording, first_wording, mug_notice, order_met_by, random_memo }
import ./wrap { Width }

fn mug_goals(secret: Secret, par: Int? = none) -> Goals {
  Goals(Aim { draft: mug_notice(), orders: [Order { width: 20, secret }], par })
}

test "a lead-in can be kept only if the rest can still deliver" {
  // "Please always wash / your mug after use." is one goal.
  goals = mug_goals("PY")
  expect goals.can_keep([]) and goals.can_keep([0, 1]) and goals.can_keep([0, 1, 0, 0, 0, 0])

  // These begin with K, fit "your" on the first line, and run to a third line.
  expect not goals.can_keep([1])
  expect not goals.can_keep([0, 0, 0])
  expect not goals.can_keep([0, 1, 0, 0, 1])
}

test "par counts the changes in the lead-in together with those still to come" {
  // "Please now" needs "rinse out" as well.
  expect mug_goals("PY", par: 2).can_keep([0, 2])
  expect not mug_goals("PY", par: 1).can_keep([0, 2])
  expect mug_goals("PY", par: 1).can_keep([0, 0])
}

test "nothing can be kept if there's no goal, or if it isn't listed" {
  expect not mug_goals("PZ").can_keep([])
  expect not mug_goals("PA").can_keep([0, 3])
  expect not mug_goals("PA").can_keep([0, 0, 0, 0, 0, 0, 0])
}

test "a line can begin only where some goal begins it, which may be in fixed text" {
  // Both "out" and "own" can begin the second line, but only "out" can put "cup" on the third.
  expect mug_goals("POU").places_to_begin(0, 1, [0]) == [2, 4]
  expect mug_goals("POC").places_to_begin(0, 1, [0]) == [2]
  expect mug_goals("PY").places_to_begin(0, 1, [0]) == [3]
  expect mug_goals("KM").places_to_begin(0, 0, []) == [0]
}

test "the settled part and par each narrow where a line can begin" {
  draft = first_wording("Please (all) wash your [cup|mug] [later|meanwhile].")
  aim = Aim { draft, orders: [Order { width: 20, secret: "PM" }], par: none }
  expect Goals(aim).places_to_begin(0, 1, [0]) == [3, 4]
  expect Goals(aim).places_to_begin(0, 1, [0, 1]) == [3]
  expect Goals(Aim { ..aim, par: 1 }).places_to_begin(0, 1, [0]) == [4]
  expect Goals(Aim { ..aim, par: 1 }).places_to_begin(0, 1, [0, 1]).is_empty()
}

test "what can be kept agrees with trying every wording" (seed: Int, has_par: Bool) {
  var rng = random.new(seed)
  wordings = every_wording(random_memo(edit rng).places)
  [draft, solution] = rng.sample(wordings, 2) else panic("there are many wordings")
  widths: List<Width> = [20, 27]
  orders = widths.filter_map(width => order_met_by(solution, width))
  most = if has_par { rng.below(4) } else { draft.places.size }
  found = wordings.filter(memo => memo.differences(draft).size <= most and delivers(memo, orders))

  goals = Goals(Aim { draft, orders, par: if has_par { most } else { none } })
  for memo in rng.sample(wordings, 20) + [solution] {
    for count in 0..=memo.picks.size {
      lead_in = memo.picks[..count]
      expect goals.can_keep(lead_in) == found.any(goal => goal.picks[..count] == lead_in)
    }
  }
}
