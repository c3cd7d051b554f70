import random
import ./order { delivers }
import ./samples { every_wording, first_wording, mug_notice, order_met_by, random_memo }
import ./wrap { Width }

test "the nearest solution changes as little as it can" {
  found = nearest_solution(mug_notice(), [Order { width: 20, secret: "KM" }])
  expect found is some(memo) and memo.words().join(" ") == "Kindly now wash your mug after use."
}

test "there's no solution if a letter is missing, or if a line would be left over" {
  expect nearest_solution(mug_notice(), [Order { width: 20, secret: "PZ" }]) is none
  long = first_wording("Please wash your mug after use, and dry it [well|twice].")
  expect nearest_solution(long, [Order { width: 20, secret: "PA" }]) is none
  expect nearest_solution(long, [Order { width: 20, secret: "PAI" }]) is not none
}

test "the search agrees with trying every wording" (seed: Int) {
  var rng = random.new(seed)
  start = random_memo(edit rng)
  wordings = every_wording(start.places)

  // Each secret comes from a wording of its own, so the two can't always be had together.
  widths: List<Width> = [20, 27]
  orders = widths.filter_map(width => order_met_by(wordings[rng.below(wordings.size)], width))
  solutions = wordings.filter(memo => delivers(memo, orders))

  found = nearest_solution(start, orders)
  expect found.map(memo => memo.differences(start).size)
    == solutions.map(memo => memo.differences(start).size).min()
  if found is some(memo) { expect solutions.has(memo) }
}
