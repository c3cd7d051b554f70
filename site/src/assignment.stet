// An assignment is a draft to reword, and it can't exist without a wording that solves it.
import ./memo { Memo, distance }
import ./order { Order, delivers }
import ./wrap { margin }

pub type Assignment {
  pub readonly subject: Text,
  pub readonly orders: List<Order>,
  pub readonly draft: Memo,
  pub readonly solution: Memo,
}
  // The solution is a wording of the draft, and it works at every width.
  claim @solution.places == @draft.places
  claim every order in @orders { margin(@solution.words(), order.width) == order.secret.bytes }
  // There's something to do.
  claim not delivers(@draft, @orders)

// The composer only proposes a memo. This decides, by printing it as the machines do.
pub fn Assignment.checked(
  subject: Str,
  orders: [Order],
  draft: Memo,
  solution: Memo,
) -> Assignment? {
  spec is_fair =
    solution.places == draft.places and delivers(solution, orders) and not delivers(draft, orders)
  claim (result is not none) == is_fair
  claim if result is some(made) {
    made.orders == orders and made.draft == draft and made.solution == solution
  }

  if solution.places != draft.places { return none }
  if not delivers(solution, orders) or delivers(draft, orders) { return none }
  Assignment { subject, orders, draft, solution }
}

// The fewest places that have to change, since the composer gives the solution nearest the draft.
pub fn Assignment.par(self) -> Int {
  claim result == distance(@draft.picks, @solution.picks)

  @draft.differences(@solution).size
}
