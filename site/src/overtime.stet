// Overtime is a job for one or two secrets of the player's own.
import unicode
import ./assignment { Assignment }
import ./composer { compose }
import ./job { Job, keys_for }
import ./office { Colleague, Delivery, are_alike }
import ./order { Order, Secret }
import ./week { Round }

pub type Problem =
  | not_words
  | different_initials
  | too_hard
  | too_hard_for(Colleague)
  | two_for_one_machine
  | damaged_link

pub fn Problem.message(self) -> Text {
  match self {
    :not_words => "Type one or two words, each of 2 to 8 letters from A to Z."
    :different_initials =>
      "Both machines print the same first word, so the two secrets must begin with the same letter."
    :too_hard => "This try couldn't hide that. Click Draft a memo for another try, or use commoner letters, a shorter word, or two words of similar length."
    :too_hard_for(colleague) => "This try couldn't hide that on {colleague.first_name}'s machine. Click Draft a memo for another try, or choose another colleague, or Anyone."
    :two_for_one_machine => "Two secrets need two machines. Choose Anyone."
    :damaged_link => "This link is damaged. Ask for it again, or draft a new memo."
  }
}

const highest_par = 6

pub fn read_secrets(typed: Str) -> List<Secret> {
  capitals = typed.upper_ascii().replace(",", " ")
  words = unicode.words(capitals)
  secrets = words.filter_map(word => Secret.of(word))
  if secrets.size != words.size or not (1 <= secrets.size <= 2) { fail Problem.not_words }
  if secrets.any(secret => secret[0] != secrets[0][0]) { fail Problem.different_initials }
  secrets
}

// Returns a link's seed, and its colleague if it has one. There's nothing to fall back on for
// either, since any other gives a different memo. A bad secret is reported first.
pub fn read_link(secret: Str?, seed: Str?, to: Str?) -> (u32, Colleague?) {
  // A link that has a name is never taken for another colleague's, or for Anyone's.
  claim if succeeds {
    if to is some(name) {
      result.1 is some(named) and named.first_name.equals_no_case_ascii(name)
    } else {
      result.1 is none
    }
  }

  _ = read_secrets(secret else fail Problem.damaged_link)
  number = seed?.to_int() else fail Problem.damaged_link
  whole_seed = u32.of(number) else fail Problem.damaged_link
  name = to else return (whole_seed, none)
  (whole_seed, Colleague.named(name) else fail Problem.damaged_link)
}

// The seed and the name that are written in a link are the ones that a friend reads from it.
pub proof fn link_reads_back(secret: Str, seed: u32, to: Colleague) {
  claim if read_secrets(secret) succeeds {
    read_link(secret, "{seed}", to.first_name) == (seed, some(to))
  }
}

// The same secrets, seed and colleague always give the same job, so a link to one can be shared.
// With no colleague, it's for anyone.
pub fn overtime(secrets: [Secret], seed: u32, to: Colleague? = none) -> Job {
  // An addressed secret goes to that colleague alone, and is judged at that machine's width.
  claim if succeeds and to is some(named) {
    secrets.size == 1
      and result.round.deliveries.map(delivery => delivery.to) == [named]
      and result.assignment.orders == [Order { width: named.width, secret: secrets[0] }]
  }

  // It gets the composer's memo for that machine, and is refused only if there isn't one.
  claim if to is some(named) and secrets is [secret] {
    composed = compose([Order { width: named.width, secret }], min(secret.size, 6), seed)
    if succeeds { composed == result.assignment } else { composed is none }
  }

  if to is not none and secrets.size > 1 { fail Problem.two_for_one_machine }
  par = par_for(secrets)
  tried = if to is some(named) { [[delivery_to(named, secrets[0])]] } else { routings(secrets) }
  for turn, deliveries in tried {
    assignment = compose_for(deliveries, par, seed) else continue
    note = "After hours, a message is waiting to go out: {secrets.join(" and ")}."
    round = Round { day: "Overtime", time: "6:30", note, deliveries, par }
    return Job(keys_for(round, seed, failed: tried[..turn]), none, round, assignment)
  }

  if to is some(named) { fail Problem.too_hard_for(named) }
  fail Problem.too_hard
}

fn par_for(secrets: [Secret]) -> Int { min(secrets[0].size + secrets.size - 1, highest_par) }

fn compose_for(deliveries: [Delivery], par: Int, seed: u32) -> Assignment? {
  compose(deliveries.map(delivery => delivery.order()), par, seed)
}

// The keys of the links that lead to this round's memo, with their words in either order. A name is
// left out for the colleague who gets the memo anyway.
pub fn link_keys(round: Round, seed: u32, failed: [List<Delivery>]) -> List<Text> {
  secrets = round.deliveries.map(delivery => delivery.secret).sorted()
  var keys = List<Text>()
  for words in Set.of([secrets, secrets.reversed()]) {
    if par_for(words) != round.par { continue }
    unaddressed = "{words.join(" ")} {seed}"
    if is_routed_as(round, words, seed, failed) {
      keys.push(unaddressed)
    } else if round.deliveries is [only] {
      keys.push("{unaddressed} to {only.to.name}")
    }
  }

  keys
}

// Whether a link with no name comes to this round's machines, since all that it tries first fail.
fn is_routed_as(round: Round, secrets: [Secret], seed: u32, failed: [List<Delivery>]) -> Bool {
  tried = routings(secrets)
  turn = tried.find_where(deliveries => are_alike(deliveries, round.deliveries)) else return false
  tried[..turn].all(deliveries => {
    failed.any(known => are_alike(known, deliveries))
      or compose_for(deliveries, round.par, seed) is none
  })
}

// The ways to give each secret a machine of its own, with the likeliest first.
fn routings(secrets: [Secret]) -> List<List<Delivery>> {
  if secrets.size == 1 {
    return [Colleague.priya, :dale, :otis].map(to => [delivery_to(to, secrets[0])])
  }

  var pairs = List<List<Delivery>>()
  for first in Colleague.all {
    for second in Colleague.all {
      if first != second {
        pairs.push([delivery_to(first, secrets[0]), delivery_to(second, secrets[1])])
      }
    }
  }

  // One text fills both sheets, so the two should hold about as much as each other.
  pairs.sort_by(pair => (room(pair[0]) - room(pair[1])).abs())
  pairs[..3]
}

// Roughly how many characters a memo has if it fills a line for each letter, and half of the last.
fn room(delivery: Delivery) -> Int { (2 * delivery.secret.size - 1) * (delivery.to.width - 2) / 2 }

fn delivery_to(to: Colleague, secret: Secret) -> Delivery {
  reply = match to {
    :otis => "{secret}. Noted, without prejudice."
    :priya => "{secret}! That all adds up."
    :dale => "{secret}. Copy that."
    :marge => "{secret}, is it? Mum's the word, dear."
  }

  Delivery { to, secret, reply }
}
