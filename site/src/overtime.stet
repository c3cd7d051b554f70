// Overtime is a job for one or two secrets of the player's own.
import ./composer { compose }
import ./job { Job }
import ./office { Colleague, delivery_to }
import ./order { Order, Secret }
import ./problem { Problem }
import ./routing { compose_for, par_for, routings }
import ./save_keys { keys_for }
import ./week { Round }

// The same secrets, seed and colleague always give the same job, so a link to one can be shared.
// With no colleague, it's for anyone.
pub fn overtime(secrets: [Secret], seed: u32, to: Colleague? = none) -> Job {
  // An addressed secret goes to that colleague alone, and is judged at that machine's width.
  claim if succeeds and to is some(named) {
    secrets.size == 1
      and result.round.deliveries.map(delivery => delivery.to) == [named]
      and result.assignment.orders == [Order { width: named.width, secret: secrets[0] }]
  }

  // It gets the composer's memo for that machine, and is refused only if there isn't one.
  claim if to is some(named) and secrets is [secret] {
    composed = compose([Order { width: named.width, secret }], min(secret.size, 6), seed)
    if succeeds { composed == result.assignment } else { composed is none }
  }

  if to is not none and secrets.size > 1 { fail Problem.two_for_one_machine }
  par = par_for(secrets)
  tried = if to is some(named) { [[delivery_to(named, secrets[0])]] } else { routings(secrets) }
  for turn, deliveries in tried {
    assignment = compose_for(deliveries, par, seed) else continue
    note = "After hours, a message is waiting to go out: {secrets.join(" and ")}."
    round = Round { day: "Overtime", time: "6:30", note, deliveries, par }
    return Job(keys_for(round, seed, known_to_fail: tried[..turn]), none, round, assignment)
  }

  if to is some(named) { fail Problem.too_hard_for(named) }
  fail Problem.too_hard
}
