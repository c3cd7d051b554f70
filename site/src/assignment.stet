// An assignment is a draft to reword, and it can't exist without a wording that solves it.
import ./memo { Memo, distance, same_at_no_distance }
import ./order { Order, delivers, is_nearest, solves }
import ./search { nearest_solution }
import ./wrap { margin }

pub type Assignment {
  pub readonly subject: Text,
  pub readonly orders: List<Order>,
  pub readonly draft: Memo,
  pub readonly solution: Memo,
}
  // The solution is a wording of the draft, and it works at every width.
  claim solves(@solution, @draft, @orders)
  claim every order in @orders { margin(@solution.words(), order.width) == order.secret.bytes }
  // There's something to do.
  claim not solves(@draft, @draft, @orders)
  // No solution takes fewer changes than this one.
  claim is_nearest(@solution, @draft, @orders)

// The composer only proposes a memo. This decides, by printing it as the machines do, and by
// searching for a nearer solution.
pub fn Assignment.checked(
  subject: Str,
  orders: [Order],
  draft: Memo,
  solution: Memo,
) -> Assignment? {
  spec is_fair =
    solution.places == draft.places and delivers(solution, orders) and not delivers(draft, orders)
  claim (result is not none) == (is_fair and is_nearest(solution, draft, orders))
  claim if result is some(made) {
    made.orders == orders and made.draft == draft and made.solution == solution
  }

  if solution.places != draft.places { return none }
  if not delivers(solution, orders) or delivers(draft, orders) { return none }
  nearest = try nearest_solution(draft, orders)
  if draft.differences(nearest).size < draft.differences(solution).size { return none }
  Assignment { subject, orders, draft, solution }
}

// Whether some solution is no more than this many changes away from a wording.
pub spec fn Assignment.is_solvable_in(self, changes: Int, from: [Int]) -> Bool {
  any goal: Memo {
    solves(goal, @draft, @orders) and distance(from, goal.picks) <= changes
  }
}

// The fewest places that have to change.
pub fn Assignment.par(self) -> Int {
  claim result == distance(@draft.picks, @solution.picks)

  // Par can be made, and it can't be beaten.
  claim result >= 1 and @is_solvable_in(result, @draft.picks)
  claim not @is_solvable_in(result - 1, @draft.picks)

  proof same_at_no_distance(@draft, @solution)
  @draft.differences(@solution).size
}
