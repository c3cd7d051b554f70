// What comes of sending a memo.
import ./attempt { Attempt }
import ./memo { distance }
import ./office { Delivery }
import ./printout { Printout }
import ./wrap { margin }

pub type Stars = Int where 0 <= it <= 3

pub data Report { is_delivered: Bool, is_at_par: Bool, is_unaided: Bool }

pub fn Report.of(attempt: Attempt) -> Report {
  // Nothing is earned unless every machine's margin is its secret.
  claim (result.stars() > 0) == every order in attempt.assignment.orders {
    margin(attempt.memo.words(), order.width) == order.secret.bytes
  }

  // A delivery earns one star, par earns another, and so does using no hints.
  spec draft = attempt.assignment.draft.picks
  spec is_at_par =
    distance(draft, attempt.memo.picks) <= distance(draft, attempt.assignment.solution.picks)
  claim if result.stars() > 0 {
    result.stars() == 1 + Int(is_at_par) + Int(not attempt.has_had_hint)
  }

  // Nobody gets the star for par if fewer changes would do, or is refused it if they wouldn't.
  claim if result.is_delivered {
    result.is_at_par
      == not attempt.assignment.is_solvable_in(distance(draft, attempt.memo.picks) - 1, draft)
  }

  // The replies list each award from these.
  claim result.is_at_par == is_at_par and result.is_unaided == not attempt.has_had_hint

  Report {
    is_delivered: attempt.is_solved(),
    is_at_par: attempt.changes() <= attempt.assignment.par(),
    is_unaided: not attempt.has_had_hint,
  }
}

pub fn Report.stars(self) -> Stars {
  if not @is_delivered { return 0 }
  1 + (if @is_at_par { 1 } else { 0 }) + (if @is_unaided { 1 } else { 0 })
}

// A colleague only acts once everyone has understood.
pub fn reply_to(attempt: Attempt, delivery: Delivery) -> Text {
  reading = Printout(attempt.memo, delivery.order()).reading()
  if attempt.is_solved() { return delivery.reply }
  if reading == delivery.secret {
    return "I got {reading}. Waiting until the other office gets theirs."
  }

  match delivery.to {
    :otis => "“{reading}” has no meaning in law. Please resubmit."
    :priya => "“{reading}”? Is that a cost code?"
    :dale => "We don't stock any “{reading}”."
    :marge => "Nobody called “{reading}” works here, dear."
  }
}
