// The names that a memo is saved under. It has one key for each way to reach it:
//
//     week 1 memo 4        a round of a week
//     PARTY PIZZA 5        a link for Anyone, by its words and its seed
//     HELP 4821 to marge   a link with a name, unless Anyone's link leads to the same colleague
//
// Asking for a memo's keys can be slow. The only way to learn which machines a link comes to is to
// try composing whole memos for those that it tries first.
import ./office { Delivery, are_alike }
import ./order { Secret }
import ./routing { compose_for, par_for, routings }
import ./week { Round, RoundNumber, WeekNumber }

pub type Keys = List<Text> where it.size >= 1

pub fn workday_key(week_number: WeekNumber, number: RoundNumber) -> Text {
  "week {week_number} memo {number}"
}

// This may compose memos.
pub fn workday_keys(week_number: WeekNumber, number: RoundNumber) -> Keys {
  keys_for(week.round(number), week.seed_for(week_number, number))
}

// The keys of the memo that's composed for this round from this seed. They come in the same order
// however it was reached: a week's first, and then the links' in alphabetical order.
//
// This may compose memos. `known_to_fail` is only for speed: a caller that has just found no memo
// for some machines lists them, so that they aren't tried again.
pub fn keys_for(round: Round, seed: u32, known_to_fail: [List<Delivery>] = []) -> Keys {
  var keys = List<Text>()
  if matching_workday_key(round, seed) is some(key) { keys.push(key) }

  secrets = round.deliveries.map(delivery => delivery.secret).sorted()
  for words in Set.of([secrets, secrets.reversed()]) {
    if par_for(words) != round.par { continue }
    unaddressed = "{words.join(" ")} {seed}"
    if is_routed_as(round, words, seed, known_to_fail) {
      keys.push(unaddressed)
    } else if round.deliveries is [only] {
      keys.push("{unaddressed} to {only.to.name}")
    }
  }

  keys
}

// The key of the week's round that has this seed, if that gives the same memo.
fn matching_workday_key(round: Round, seed: u32) -> Text? {
  (week_number, number) = try week.round_with_seed(seed)
  planned = week.round(number)
  if planned.par != round.par or not are_alike(planned.deliveries, round.deliveries) { return none }
  workday_key(week_number, number)
}

// Whether a link for Anyone comes to this round's machines, since all that it tries first fail.
fn is_routed_as(
  round: Round,
  secrets: [Secret],
  seed: u32,
  known_to_fail: [List<Delivery>],
) -> Bool {
  tried = routings(secrets)
  turn = tried.find_where(deliveries => are_alike(deliveries, round.deliveries)) else return false
  tried[..turn].all(deliveries => {
    known_to_fail.any(known => are_alike(known, deliveries))
      or compose_for(deliveries, round.par, seed) is none
  })
}
