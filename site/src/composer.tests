import ./samples { first_wording }
import ./search { nearest_solution }

const lunch: List<Order> = [Order { width: 32, secret: "LUNCH" }]

const party: List<Order> = [
  Order { width: 44, secret: "CAKE" },
  Order { width: 32, secret: "CARDS" },
]

test "a memo is composed at exactly the par that's asked for" (seed: u32, has_two_machines: Bool) {
  orders = if has_two_machines { party } else { lunch }
  made = compose(orders, 4, seed) else panic("there should be one")
  expect made.par() == 4
  nearest = nearest_solution(made.draft, orders) else panic("there should be one")
  expect nearest.differences(made.draft).size == 4
}

test "a seed always gives the same memo, and another seed gives another" {
  expect compose(lunch, 3, 7) == compose(lunch, 3, 7)
  expect compose(lunch, 3, 7) != compose(lunch, 3, 8)
}

test "secrets that can't be hidden give no assignment" {
  expect compose([Order { width: 32, secret: "QXZQXZ" }], 3, 1) is none

  // Both machines print the same first word.
  expect compose([lunch[0], party[0]], 3, 1) is none
}

test "an assignment is refused unless its solution works at every width" {
  made = compose(party, 4, 1) else panic("there should be one")
  (draft, solution) = (made.draft, made.solution)
  expect Assignment.checked("", party, draft, solution) is not none
  expect Assignment.checked("", [party[0], Order { width: 32, secret: "CARTS" }], draft, solution)
    is none
  expect Assignment.checked("", party, solution, solution) is none
}

test "an assignment is refused if its solution isn't the nearest, or is of another memo" {
  orders = [Order { width: 20, secret: "KA" }]
  draft = first_wording("[Please|Kindly] [wash|scan] your mug after use.")
  nearest = Memo.worded(draft.places, [1, 0, 0]) else panic("they're listed")
  farther = Memo.worded(draft.places, [1, 1, 0]) else panic("they're listed")
  expect Assignment.checked("", orders, draft, nearest)?.par() == 1
  expect orders[0].is_met_by(farther) and Assignment.checked("", orders, draft, farther) is none

  stranger = first_wording("Kindly wash your cup after use.")
  expect orders[0].is_met_by(stranger) and Assignment.checked("", orders, draft, stranger) is none
}

// A small change to either gives another memo for a few links, which pinned.tests may not list.
test "the limits on the work are those that links were made with" {
  expect attempts_per_topic == 6 and sentences_per_attempt == 250
}
