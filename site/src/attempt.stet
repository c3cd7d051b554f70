// A player's work on one assignment.
import ./assignment { Assignment }
import ./memo { Memo, are_listed, distance, distance_after_change, same_at_no_distance }
import ./order { delivers, is_nearest, solves }
import ./search { nearest_solution }

pub type Attempt {
  pub readonly assignment: Assignment,
  pub readonly memo: Memo,
  pub readonly has_had_hint: Bool = false,
}
  // Whatever the player does, the memo is still a listed wording of the draft. So the assignment's
  // solution is always within reach.
  claim @memo.places == @assignment.draft.places
  claim every method { @assignment == old @assignment }
  // Nothing takes a hint back.
  claim every method { @has_had_hint or not old @has_had_hint }

pub data Hint { place: Int, pick: Int }

// Saved picks may be missing or written by hand. Unless they're all listed, this gives the draft.
pub fn Attempt.resumed(assignment: Assignment, picks: [Int], has_had_hint: Bool) -> Attempt {
  claim result.assignment == assignment and result.has_had_hint == has_had_hint
  claim result.memo.picks
    == if are_listed(assignment.draft.places, picks) { picks } else { assignment.draft.picks }

  memo = Memo.worded(assignment.draft.places, picks) else assignment.draft
  Attempt { assignment, memo, has_had_hint }
}

// It's accepted exactly when that phrase is listed for that place, and changes nothing else.
pub fn Attempt.substitute(edit self, at: Int, pick: Int) {
  spec places = (old @assignment).draft.places
  claim if 0 <= at < places.size and 0 <= pick < places[at].phrases.size {
    @memo.picks == (old @memo.picks).with_item_at(at, pick)
  } else {
    identical(self, old self)
  }

  claim @has_had_hint == old @has_had_hint

  _ = @memo.substitute(at, pick)
}

// Goes to a whole wording, such as an earlier one. It's ignored unless every pick is listed.
pub fn Attempt.reword(edit self, picks: [Int]) {
  claim if are_listed(@assignment.draft.places, picks) {
    @memo.picks == picks
  } else {
    identical(self, old self)
  }

  claim @has_had_hint == old @has_had_hint

  if Memo.worded(@memo.places, picks) is some(memo) { @memo = memo }
}

// A place that has been changed back doesn't count, so trying things out is free.
pub fn Attempt.changes(self) -> Int {
  claim result == distance(@assignment.draft.picks, @memo.picks)

  @memo.differences(@assignment.draft).size
}

pub fn Attempt.is_solved(self) -> Bool {
  claim result == solves(@memo, @assignment.draft, @assignment.orders)

  delivers(@memo, @assignment.orders)
}

// The hint names a listed phrase, and after it the nearest solution is exactly one change nearer.
pub spec fn Attempt.is_helped_by(self, hint: Hint) -> Bool {
  (place, pick) = (hint.place, hint.pick)
  0 <= place < @memo.places.size
    and 0 <= pick < @memo.places[place].phrases.size
    and every changes: Int {
      @assignment.is_solvable_in(changes, @memo.picks.with_item_at(place, pick))
        == @assignment.is_solvable_in(changes + 1, @memo.picks)
    }
}

// The first change on the shortest way from here to a solution. A solved memo gets none.
pub fn Attempt.take_hint(edit self) -> Hint? {
  claim (result is none) == (old self).is_solved()
  claim if result is some(hint) { (old self).is_helped_by(hint) }

  // A hint counts exactly when one is given, and it leaves the wording for the player to change.
  claim @has_had_hint == (old @has_had_hint or result is not none)
  claim @memo == old @memo

  nearest = nearest_solution(@memo, @assignment.orders)

  // So the panic can't happen, however far the player has wandered.
  prove solves(@assignment.solution, @memo, @assignment.orders) and nearest is not none
  goal = nearest else panic("an assignment has a solution")
  proof same_at_no_distance(@memo, goal)
  place = try @memo.differences(goal).first()
  proof leads_nearer(self, goal, place)
  @has_had_hint = true
  Hint { place, pick: goal.picks[place] }
}

// Taking the nearest solution's pick brings it one change nearer, and no other can gain more.
proof fn leads_nearer(attempt: Attempt, goal: Memo, place: Int) {
  spec picks = attempt.memo.picks

  require solves(goal, attempt.memo, attempt.assignment.orders)
    and is_nearest(goal, attempt.memo, attempt.assignment.orders)
  require 0 <= place < picks.size and goal.picks[place] != picks[place]

  claim attempt.is_helped_by(Hint { place, pick: goal.picks[place] })

  distance_after_change(picks, goal.picks, place, goal.picks[place])

  // One change can't bring any wording more than one nearer.
  prove every rival: Memo {
    if rival.places == goal.places {
      distance(picks.with_item_at(place, goal.picks[place]), rival.picks)
        >= distance(picks, rival.picks) - 1
    }
  }
}
