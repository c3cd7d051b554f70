test "secrets are read in any case, with spaces or commas between them" {
  expect read_secrets(" Pizza, party ") == ["PIZZA", "PARTY"]
  expect read_secrets("pizza{each("\u{a0}", "\u{3000}")}party") == ["PIZZA", "PARTY"]
}

test "what can't be a secret is refused" {
  typed = each("", "a", "ninechars", "R2D2", "café", "tea toast tart", "tea t")
  expect read_secrets(typed) fails Problem.not_words
  expect read_secrets("tea cake") fails Problem.different_initials
}
