// A job is a round together with the memo that was composed for it.
import ./assignment { Assignment }
import ./office { Delivery, are_alike }
import ./overtime { link_keys }
import ./week { Round, RoundNumber, WeekNumber }

// A memo's names in what's saved, with one for each round or link that leads to it.
pub type Keys = List<Text> where it.size >= 1

pub type Job {
  pub readonly keys: Keys,
  pub readonly number: RoundNumber?,
  pub readonly round: Round,
  pub readonly assignment: Assignment,
}
  // The page draws a machine for each delivery, and it's the assignment's orders that are judged.
  claim @assignment.orders == @round.deliveries.map(delivery => delivery.order())

pub fn Job.new(
  take keys: Keys,
  number: RoundNumber?,
  take round: Round,
  take assignment: Assignment,
) -> Job {
  proved require assignment.orders == round.deliveries.map(delivery => delivery.order())

  Job { keys, number, round, assignment }
}

// The keys of the memo that's composed for this round from this seed. They come in the same order
// however it was reached, with a week's first. `failed` has any machines that are known not to
// work.
pub fn keys_for(round: Round, seed: u32, failed: [List<Delivery>] = []) -> Keys {
  links = link_keys(round, seed, failed)
  (week_number, number) = week.round_with_seed(seed) else return links
  planned = week.round(number)
  if planned.par != round.par or not are_alike(planned.deliveries, round.deliveries) {
    return links
  }

  [workday_key(week_number, number)] + links
}

pub fn workday_key(week_number: WeekNumber, number: RoundNumber) -> Text {
  "week {week_number} memo {number}"
}

pub fn workday_keys(week_number: WeekNumber, number: RoundNumber) -> Keys {
  keys_for(week.round(number), week.seed_for(week_number, number))
}

pub fn workday(week_number: WeekNumber, number: RoundNumber) -> Job {
  Job {
    keys: workday_keys(week_number, number),
    number,
    round: week.round(number),
    assignment: week.assignment_for(week_number, number),
  }
}
