import ./link { read_secrets }
import ./wrap { printed_lines }

test "everyday secrets are hidden, on machines of different widths" {
  secrets =
    read_secrets(each("hi", "quit", "jazz", "birthday", "tea tea", "pizza party", "beer burger"))
  made = overtime(secrets, 5)
  expect made.round.deliveries.map(delivery => delivery.secret) == secrets
  expect Set.of(made.round.deliveries.map(delivery => delivery.to.width)).size == secrets.size
  for delivery in made.round.deliveries {
    lines = printed_lines(made.assignment.solution.words(), delivery.to.width)
    expect lines.map(line => line.first_bytes(1).upper_ascii()).join("") == delivery.secret
  }
}

test "a secret that can't be hidden is refused" {
  expect overtime(read_secrets(each("xxxxxxxx", "hi holidays")), 5) fails Problem.too_hard
}

// Few links get as far as the last of these, so job.tests may not notice a change to it.
test "machines are tried in the order that links were made with" {
  (typed, expected): (Str, Str) = each(
    ("tea", "priya, dale, otis"),
    ("tea toast", "marge otis, dale otis, marge priya"),
    ("pizza party", "otis priya, priya otis, priya dale"),
    ("secret so", "otis marge, otis dale, otis priya"),
  )
  tried = routings(read_secrets(typed)).map(routing => routing.map(one => one.to.name).join(" "))
  expect tried.join(", ") == expected
}

test "a secret that's addressed to a colleague is hidden on that machine, and no other" {
  secrets = read_secrets(each("hi", "tea", "quit", "lunch"))
  (to, width): (Colleague, Int) = each((:otis, 28), (:priya, 32), (:dale, 38), (:marge, 44))
  made = overtime(secrets, 5, to: to)
  expect made.round.deliveries.map(delivery => delivery.to) == [to]
  expect made.assignment.par() == secrets[0].size
  lines = printed_lines(made.assignment.solution.words(), width)
  expect lines.map(line => line.first_bytes(1).upper_ascii()).join("") == secrets[0]
}

test "a secret that one colleague's machine can't hide doesn't go to another" {
  to = each(Colleague.priya, :dale, :marge)
  expect overtime(["BIRTHDAY"], 0).round.deliveries[0].to == :otis
  expect overtime(["BIRTHDAY"], 0, to: to) fails Problem.too_hard_for(to)
}

test "two words with a name are refused, even if they could never be hidden" {
  secrets = read_secrets(each("pizza party", "tea tea", "hi holidays"))
  expect overtime(secrets, 5, to: each(Colleague.all)) fails Problem.two_for_one_machine
}

// It takes an odd word for Dale to be picked.
test "naming the colleague whom Anyone would pick gives the same job, saved under the old key" {
  (secret, picked): (Secret, Colleague) =
    each(("HELP", :priya), ("ILBXP", :dale), ("BIRTHDAY", :otis))
  named = overtime([secret], 0, to: picked)
  expect named == overtime([secret], 0) and named.keys == ["{secret} 0"]
}

test "two links share a saved record exactly when they open the same memo" (seed: u32) {
  secret: Secret = each("HI", "HELP")
  jobs = [overtime([secret], seed)] + Colleague.all.map(to => overtime([secret], seed, to: to))
  for one in jobs {
    for other in jobs {
      expect (one.keys == other.keys) == (one.assignment == other.assignment)
    }
  }
}

test "any other colleague's memo is saved under that colleague's name" {
  (secret, to): (Secret, Colleague) = each(("HELP", :dale), ("HELP", :otis), ("ILBXP", :marge))
  expect overtime([secret], 0, to: to).keys == ["{secret} 0 to {to.name}"]
}
