// A job is a round together with the memo that was composed for it.
import ./assignment { Assignment }
import ./save_keys { Keys, workday_keys }
import ./week { Round, RoundNumber, WeekNumber }

pub type Job {
  pub readonly keys: Keys,
  pub readonly number: RoundNumber?,  // It's none for overtime.
  pub readonly round: Round,
  pub readonly assignment: Assignment,
}
  // The page draws a machine for each delivery, and it's the assignment's orders that are judged.
  claim @assignment.orders == @round.deliveries.map(delivery => delivery.order())

pub fn Job.new(
  take keys: Keys,
  number: RoundNumber?,
  take round: Round,
  take assignment: Assignment,
) -> Job {
  proved require assignment.orders == round.deliveries.map(delivery => delivery.order())

  Job { keys, number, round, assignment }
}

// Whether it's for a secret of the player's own, and not one of the weeks' rounds.
pub fn Job.is_overtime(self) -> Bool { @number is none }

pub fn workday(week_number: WeekNumber, number: RoundNumber) -> Job {
  Job {
    keys: workday_keys(week_number, number),
    number,
    round: week.round(number),
    assignment: week.assignment_for(week_number, number),
  }
}
