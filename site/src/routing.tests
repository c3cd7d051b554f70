import ./link { read_secrets }

// Few links get as far as the last of these, so pinned.tests may not notice a change to it.
test "machines are tried in the order that links were made with" {
  (typed, expected): (Str, Str) = each(
    ("tea", "priya, dale, otis"),
    ("tea toast", "marge otis, dale otis, marge priya"),
    ("pizza party", "otis priya, priya otis, priya dale"),
    ("secret so", "otis marge, otis dale, otis priya"),
  )
  tried = routings(read_secrets(typed)).map(routing => routing.map(one => one.to.name).join(" "))
  expect tried.join(", ") == expected
}
