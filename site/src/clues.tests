import ./order { Secret }
import ./samples { first_wording, mug_notice }

fn leads(memo: Memo, orders: [Order]) -> List<Text> {
  clues_for(memo, orders).map(clue => "{clue.letter} at {clue.place}")
}

test "a wrong first letter leads only to the opener" {
  expect leads(mug_notice(), [Order { width: 20, secret: "KO" }]) == ["K at 0"]
}

test "any word of any listed phrase is a lead, even where the phrase is left out" {
  expect leads(mug_notice(), [Order { width: 20, secret: "PO" }]) == ["O at 2", "O at 4"]
  expect leads(mug_notice(), [Order { width: 20, secret: "PN" }]) == ["N at 1"]
}

test "a place two lines away is no lead" {
  memo = first_wording(
    "Please wash your mug after each use, then [dry|zap] it well and put it away for [good|zilch]."
  )
  expect leads(memo, [Order { width: 20, secret: "PZDA" }]) == ["Z at 1"]
}

test "a margin that's right has no leads" {
  expect leads(mug_notice(), [Order { width: 20, secret: "PA" }]).is_empty()
}

test "the advice names the first line that's wrong, missing or left over" {
  // At Otis's width the lines begin with "Please", "then" and "for".
  memo = first_wording("Please wash your mug today, then dry it and put it away for good.")
  (secret, advice): (Secret, Str) = each(
    ("PTF", "Otis will read PTF."),
    ("PAX", "Otis's line 2 must begin with A."),
    ("PTFE", "Otis's line 4 must begin with E."),
    ("PT", "Otis's fax is too long. End it on line 2."),
  )
  expect advice_for(memo, Delivery { to: :otis, secret, reply: "" }) == advice
}
