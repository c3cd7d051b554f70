// A job is a round together with the memo that was composed for it.
import ./assignment { Assignment }
import ./week { Round, RoundNumber, WeekNumber }

// The key names the job in what's saved.
pub data Job { key: Text, number: RoundNumber?, round: Round, assignment: Assignment }

pub fn workday_key(week_number: WeekNumber, number: RoundNumber) -> Text {
  "week {week_number} memo {number}"
}

pub fn workday(week_number: WeekNumber, number: RoundNumber) -> Job {
  Job {
    key: workday_key(week_number, number),
    number,
    round: week.round(number),
    assignment: week.assignment_for(week_number, number),
  }
}
