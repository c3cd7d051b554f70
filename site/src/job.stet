// A job is a round together with the memo that was composed for it.
import ./assignment { Assignment }
import ./week { Round, RoundNumber, WeekNumber }

// The key names the job in what's saved.
pub type Job {
  pub readonly key: Text,
  pub readonly number: RoundNumber?,
  pub readonly round: Round,
  pub readonly assignment: Assignment,
}
  // The page draws a machine for each delivery, and it's the assignment's orders that are judged.
  claim @assignment.orders == @round.deliveries.map(delivery => delivery.order())

pub fn Job.new(
  key: Str,
  number: RoundNumber?,
  take round: Round,
  take assignment: Assignment,
) -> Job {
  proved require assignment.orders == round.deliveries.map(delivery => delivery.order())

  Job { key, number, round, assignment }
}

pub fn workday_key(week_number: WeekNumber, number: RoundNumber) -> Text {
  "week {week_number} memo {number}"
}

pub fn workday(week_number: WeekNumber, number: RoundNumber) -> Job {
  Job {
    key: workday_key(week_number, number),
    number,
    round: week.round(number),
    assignment: week.assignment_for(week_number, number),
  }
}
