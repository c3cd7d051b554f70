import random
import ./order { Secret, delivers }
import ./samples { first_wording, mug_notice }
import ./wrap { Width, margin }

test "the nearest solution changes as little as it can" {
  found = nearest_solution(mug_notice(), [Order { width: 20, secret: "KM" }])
  expect found is some(memo) and memo.words().join(" ") == "Kindly now wash your mug after use."
}

test "there's no solution if a letter is missing, or if a line would be left over" {
  expect nearest_solution(mug_notice(), [Order { width: 20, secret: "PZ" }]) is none
  long = first_wording("Please wash your mug after use, and dry it [well|twice].")
  expect nearest_solution(long, [Order { width: 20, secret: "PA" }]) is none
  expect nearest_solution(long, [Order { width: 20, secret: "PAI" }]) is not none
}

fn every_wording(places: [Place]) -> List<Memo> {
  var wordings: List<List<Int>> = [[]]
  for place in places {
    wordings =
      wordings.flat_map(picks => List.filled_by(place.phrases.size, pick => picks + [pick]))
  }

  wordings.filter_map(picks => Memo.worded(places, picks))
}

// With only two initials, a secret has many solutions to choose between.
fn random_place(edit rng: random.Rng) -> Text {
  phrases =
    List.filled_by(3, _ => (if rng.chance(0.5) { "a" } else { "B" }).repeat(rng.between(5, 12)))
  if rng.chance(0.3) { "({phrases[0]} {phrases[1]})" } else { "[{phrases.join("|")}]" }
}

fn order_met_by(memo: Memo, width: Width) -> Order? {
  letters = margin(memo.words(), width)
  Order { width, secret: try Secret.of(letters.utf8_lossy()) }
}

test "the search agrees with trying every wording" (seed: Int) {
  var rng = random.new(seed)
  start = first_wording(List.filled_by(6, _ => random_place(edit rng)).join(" "))
  wordings = every_wording(start.places)

  // Each secret comes from a wording of its own, so the two can't always be had together.
  widths: List<Width> = [20, 27]
  orders = widths.filter_map(width => order_met_by(wordings[rng.below(wordings.size)], width))
  solutions = wordings.filter(memo => delivers(memo, orders))

  found = nearest_solution(start, orders)
  expect found.map(memo => memo.differences(start).size)
    == solutions.map(memo => memo.differences(start).size).min()
  if found is some(memo) { expect solutions.has(memo) }
}
