import ./samples { first_wording, mug_notice }

fn leads(memo: Memo, orders: [Order]) -> List<Text> {
  clues_for(memo, orders).map(clue => "{clue.letter} at {clue.place}")
}

test "a wrong first letter leads only to the opener" {
  expect leads(mug_notice(), [Order { width: 20, secret: "KO" }]) == ["K at 0"]
}

test "any word of any listed phrase is a lead, even where the phrase is left out" {
  expect leads(mug_notice(), [Order { width: 20, secret: "PO" }]) == ["O at 2", "O at 4"]
  expect leads(mug_notice(), [Order { width: 20, secret: "PN" }]) == ["N at 1"]
}

test "a place two lines away is no lead" {
  memo = first_wording(
    "Please wash your mug after each use, then [dry|zap] it well and put it away for [good|zilch]."
  )
  expect leads(memo, [Order { width: 20, secret: "PZDA" }]) == ["Z at 1"]
}

test "a margin that's right has no leads" {
  expect leads(mug_notice(), [Order { width: 20, secret: "PA" }]).is_empty()
}
