import ./notation { read_sentence }

fn notice() -> Memo {
  places = read_sentence("[Please|Kindly] (do|try to) wash your [mug|coffee cup].")
  Memo.worded(places, [0, 0, 0, 0]) else panic("each place has a first phrase")
}

test "a substitution changes one place" {
  var memo = notice()
  expect memo.words().join(" ") == "Please wash your mug."
  expect memo.substitute(1, 2) and memo.substitute(3, 1)
  expect memo.words().join(" ") == "Please try to wash your coffee cup."
  expect memo.differences(notice()) == [1, 3]
}

test "a phrase that isn't listed is refused" {
  var memo = notice()
  expect not memo.substitute(0, 2) and not memo.substitute(0, -1) and not memo.substitute(4, 0)
  expect memo == notice()
  expect Memo.worded(memo.places, [0, 0, 1, 0]) is none
  expect Memo.worded(memo.places, [0, 0, 0]) is none
}

test "typing forgives capitals, spaces and punctuation" {
  expect notice().places[3].look_up(" Coffee  CUP") == 1
  expect notice().places[1].look_up("") == 0
}

test "typing forgives every punctuation mark, and not just those that the book uses" {
  expect notice().places[3].look_up(each("mug;", `"mug"`, "(mug)", "coffee/cup", "mug\t"))
    is not none
}

test "typing forgives typographic spaces, dashes, quotes and stops" {
  // Unicode's general spaces and punctuation begin at U+2000.
  general = List.filled_by(0x28, i => Char.of(u32(0x2000 + i)) else panic("it's a character"))
  for mark in general + "\u{a0}´«»−、，".chars.list() {
    expect notice().places[3].look_up("{mark}coffee{mark}cup{mark}") == 1
    expect notice().places[1].look_up("{mark}") == 0
  }
}

test "typing doesn't forgive part of a phrase, another place's phrase or other letters" {
  expect notice().places[3]
      .look_up(each("coffee", "kindly", "", "mugs", "mug2", "mugé", "mug\u{301}", "mug字"))
    is none
}

test "completions begin with what's typed, and a whole phrase beats a longer one" {
  place = read_sentence("(has been|has|was)")[0]
  expect place.completions("ha") == [1, 2]
  expect place.completions("has") == [2, 1]
  expect place.completions("been").is_empty()
  expect place.completions("-") == [0]
  expect notice().places[0].completions("-").is_empty()
}

test "moving between places skips fixed text and goes round the ends" {
  expect notice().open_place_after(1, 1) == 3 and notice().open_place_after(3, -1) == 1
  expect notice().open_place_after(3, 1) == 0 and notice().open_place_after(0, -1) == 3
}
