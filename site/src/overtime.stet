// Overtime is a job for one or two secrets of the player's own.
import ./assignment { Assignment }
import ./composer { compose }
import ./job { Job, keys_for }
import ./office { Colleague, Delivery, are_alike }
import ./order { Order, Secret }
import ./problem { Problem }
import ./week { Round }

const highest_par = 6

// The same secrets, seed and colleague always give the same job, so a link to one can be shared.
// With no colleague, it's for anyone.
pub fn overtime(secrets: [Secret], seed: u32, to: Colleague? = none) -> Job {
  // An addressed secret goes to that colleague alone, and is judged at that machine's width.
  claim if succeeds and to is some(named) {
    secrets.size == 1
      and result.round.deliveries.map(delivery => delivery.to) == [named]
      and result.assignment.orders == [Order { width: named.width, secret: secrets[0] }]
  }

  // It gets the composer's memo for that machine, and is refused only if there isn't one.
  claim if to is some(named) and secrets is [secret] {
    composed = compose([Order { width: named.width, secret }], min(secret.size, 6), seed)
    if succeeds { composed == result.assignment } else { composed is none }
  }

  if to is not none and secrets.size > 1 { fail Problem.two_for_one_machine }
  par = par_for(secrets)
  tried = if to is some(named) { [[delivery_to(named, secrets[0])]] } else { routings(secrets) }
  for turn, deliveries in tried {
    assignment = compose_for(deliveries, par, seed) else continue
    note = "After hours, a message is waiting to go out: {secrets.join(" and ")}."
    round = Round { day: "Overtime", time: "6:30", note, deliveries, par }
    return Job(keys_for(round, seed, failed: tried[..turn]), none, round, assignment)
  }

  if to is some(named) { fail Problem.too_hard_for(named) }
  fail Problem.too_hard
}

fn par_for(secrets: [Secret]) -> Int { min(secrets[0].size + secrets.size - 1, highest_par) }

fn compose_for(deliveries: [Delivery], par: Int, seed: u32) -> Assignment? {
  compose(deliveries.map(delivery => delivery.order()), par, seed)
}

// The keys of the links that lead to this round's memo, with their words in either order. A name is
// left out for the colleague who gets the memo anyway.
pub fn link_keys(round: Round, seed: u32, failed: [List<Delivery>]) -> List<Text> {
  secrets = round.deliveries.map(delivery => delivery.secret).sorted()
  var keys = List<Text>()
  for words in Set.of([secrets, secrets.reversed()]) {
    if par_for(words) != round.par { continue }
    unaddressed = "{words.join(" ")} {seed}"
    if is_routed_as(round, words, seed, failed) {
      keys.push(unaddressed)
    } else if round.deliveries is [only] {
      keys.push("{unaddressed} to {only.to.name}")
    }
  }

  keys
}

// Whether a link with no name comes to this round's machines, since all that it tries first fail.
fn is_routed_as(round: Round, secrets: [Secret], seed: u32, failed: [List<Delivery>]) -> Bool {
  tried = routings(secrets)
  turn = tried.find_where(deliveries => are_alike(deliveries, round.deliveries)) else return false
  tried[..turn].all(deliveries => {
    failed.any(known => are_alike(known, deliveries))
      or compose_for(deliveries, round.par, seed) is none
  })
}

// The ways to give each secret a machine of its own, with the likeliest first.
fn routings(secrets: [Secret]) -> List<List<Delivery>> {
  if secrets.size == 1 {
    return [Colleague.priya, :dale, :otis].map(to => [delivery_to(to, secrets[0])])
  }

  var pairs = List<List<Delivery>>()
  for first in Colleague.all {
    for second in Colleague.all {
      if first != second {
        pairs.push([delivery_to(first, secrets[0]), delivery_to(second, secrets[1])])
      }
    }
  }

  // One text fills both sheets, so the two should hold about as much as each other.
  pairs.sort_by(pair => (room(pair[0]) - room(pair[1])).abs())
  pairs[..3]
}

// Roughly how many characters a memo has if it fills a line for each letter, and half of the last.
fn room(delivery: Delivery) -> Int { (2 * delivery.secret.size - 1) * (delivery.to.width - 2) / 2 }

fn delivery_to(to: Colleague, secret: Secret) -> Delivery {
  reply = match to {
    :otis => "{secret}. Noted, without prejudice."
    :priya => "{secret}! That all adds up."
    :dale => "{secret}. Copy that."
    :marge => "{secret}, is it? Mum's the word, dear."
  }

  Delivery { to, secret, reply }
}
