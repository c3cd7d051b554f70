import ./link { read_secrets }
import ./wrap { printed_lines }

test "everyday secrets are hidden, on machines of different widths" {
  secrets =
    read_secrets(each("hi", "quit", "jazz", "birthday", "tea tea", "pizza party", "beer burger"))
  made = overtime(secrets, 5)
  expect made.round.deliveries.map(delivery => delivery.secret) == secrets
  expect Set.of(made.round.deliveries.map(delivery => delivery.to.width)).size == secrets.size
  for delivery in made.round.deliveries {
    lines = printed_lines(made.assignment.solution.words(), delivery.to.width)
    expect lines.map(line => line.first_bytes(1).upper_ascii()).join("") == delivery.secret
  }
}

test "a secret that can't be hidden is refused" {
  expect overtime(read_secrets(each("xxxxxxxx", "hi holidays")), 5) fails Problem.too_hard
}

test "a secret that's addressed to a colleague is hidden on that machine, and no other" {
  secrets = read_secrets(each("hi", "tea", "quit", "lunch"))
  (to, width): (Colleague, Int) = each((:otis, 28), (:priya, 32), (:dale, 38), (:marge, 44))
  made = overtime(secrets, 5, to: to)
  expect made.round.deliveries.map(delivery => delivery.to) == [to]
  expect made.assignment.par() == secrets[0].size
  lines = printed_lines(made.assignment.solution.words(), width)
  expect lines.map(line => line.first_bytes(1).upper_ascii()).join("") == secrets[0]
}

test "a secret that one colleague's machine can't hide doesn't go to another" {
  to = each(Colleague.priya, :dale, :marge)
  expect overtime(["BIRTHDAY"], 0).round.deliveries[0].to == :otis
  expect overtime(["BIRTHDAY"], 0, to: to) fails Problem.too_hard_for(to)
}

test "two words with a name are refused, even if they could never be hidden" {
  secrets = read_secrets(each("pizza party", "tea tea", "hi holidays"))
  expect overtime(secrets, 5, to: each(Colleague.all)) fails Problem.two_for_one_machine
}
