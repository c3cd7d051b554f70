import ./wrap { printed_lines }

test "secrets are read in any case, with spaces or commas between them" {
  expect read_secrets(" Pizza, party ") == ["PIZZA", "PARTY"]
  expect read_secrets("pizza{each("\u{a0}", "\u{3000}")}party") == ["PIZZA", "PARTY"]
}

test "what can't be a secret is refused" {
  typed = each("", "a", "ninechars", "R2D2", "café", "tea toast tart", "tea t")
  expect read_secrets(typed) fails Problem.not_words
  expect read_secrets("tea cake") fails Problem.different_initials
}

test "everyday secrets are hidden, on machines of different widths" {
  secrets =
    read_secrets(each("hi", "quit", "jazz", "birthday", "tea tea", "pizza party", "beer burger"))
  made = overtime(secrets, 5)
  expect made.round.deliveries.map(delivery => delivery.secret) == secrets
  expect Set.of(made.round.deliveries.map(delivery => delivery.to.width)).size == secrets.size
  for delivery in made.round.deliveries {
    lines = printed_lines(made.assignment.solution.words(), delivery.to.width)
    expect lines.map(line => line.first_bytes(1).upper_ascii()).join("") == delivery.secret
  }
}

test "a secret that can't be hidden is refused" {
  expect overtime(read_secrets(each("xxxxxxxx", "hi holidays")), 5) fails Problem.too_hard
}

// Few links get as far as the last of these, so job.tests may not notice a change to it.
test "machines are tried in the order that links were made with" {
  (typed, expected): (Str, Str) = each(
    ("tea", "priya, dale, otis"),
    ("tea toast", "marge otis, dale otis, marge priya"),
    ("pizza party", "otis priya, priya otis, priya dale"),
    ("secret so", "otis marge, otis dale, otis priya"),
  )
  tried = routings(read_secrets(typed)).map(routing => routing.map(one => one.to.name).join(" "))
  expect tried.join(", ") == expected
}
