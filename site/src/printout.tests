import ./samples { mug_notice }

test "each word has its line and column, and a gap follows the word before it" {
  printout = Printout(mug_notice(), Order { width: 20, secret: "PA" })
  expect printout.words.map(word => "{word.text} {word.line}:{word.column}")
    == ["Please 0:0", "wash 0:7", "your 0:12", "mug 0:17", "after 1:0", "use. 1:6"]
  expect printout.gaps == [Gap { place: 1, line: 0, column: 6 }]
  expect printout.rows.map(row => row.length) == [20, 10]
  expect printout.reading() == "PA"
}

test "a line that's missing has a row, which isn't right" {
  printout = Printout(mug_notice(), Order { width: 20, secret: "PAL" })
  expect printout.rows.map(row => row.is_right()) == [true, true, false]
  expect printout.reading() == "PA"
}

test "a line too many has a row, which isn't right" {
  var memo = mug_notice()
  expect memo.substitute(2, 1) and memo.substitute(4, 1)
  printout = Printout(memo, Order { width: 20, secret: "PY" })
  expect printout.rows.map(row => row.is_right()) == [true, true, false]
  expect printout.reading() == "PYA"
}
