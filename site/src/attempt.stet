// A player's work on one assignment.
import ./assignment { Assignment }
import ./memo { Memo }
import ./order { delivers }

pub type Attempt { pub readonly assignment: Assignment, pub readonly memo: Memo }
  // Whatever the player does, the memo is still a listed wording of the draft. So the assignment's
  // solution is always within reach.
  claim @memo.places == @assignment.draft.places

pub fn Attempt.new(assignment: Assignment) -> Attempt {
  Attempt { assignment, memo: assignment.draft }
}

pub fn Attempt.substitute(edit self, at: Int, pick: Int) { _ = @memo.substitute(at, pick) }

// A place that has been changed back doesn't count, so trying things out is free.
pub fn Attempt.changes(self) -> Int { @memo.differences(@assignment.draft).size }

pub fn Attempt.is_solved(self) -> Bool { delivers(@memo, @assignment.orders) }
