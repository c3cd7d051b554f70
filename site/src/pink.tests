import ./samples { first_wording, mug_notice }

fn pink_in(memo: Memo, order: Order) -> List<Text> {
  nearby_pink(memo, order).map(marked => "{marked.letter} at {marked.place}")
}

test "only the opener is pink for a wrong first letter" {
  expect pink_in(mug_notice(), Order { width: 20, secret: "KO" }) == ["K at 0"]
}

test "any word of any listed phrase makes its place pink, even where the phrase is left out" {
  expect pink_in(mug_notice(), Order { width: 20, secret: "PO" }) == ["O at 2", "O at 4"]
  expect pink_in(mug_notice(), Order { width: 20, secret: "PN" }) == ["N at 1"]
}

test "a place two lines away isn't pink" {
  memo = first_wording(
    "Please wash your mug after each use, then [dry|zap] it well and put it away for [good|zilch]."
  )
  expect pink_in(memo, Order { width: 20, secret: "PZDA" }) == ["Z at 1"]
}

test "a margin that's right has no pink" {
  expect pink_in(mug_notice(), Order { width: 20, secret: "PA" }).is_empty()
}
