import ./notation { read_sentence }

fn notice() -> Memo {
  places = read_sentence("[Please|Kindly] (do|try to) wash your [mug|coffee cup].")
  Memo.worded(places, [0, 0, 0, 0]) else panic("each place has a first phrase")
}

test "a substitution changes one place" {
  var memo = notice()
  expect memo.words().join(" ") == "Please wash your mug."
  expect memo.substitute(1, 2) and memo.substitute(3, 1)
  expect memo.words().join(" ") == "Please try to wash your coffee cup."
  expect memo.differences(notice()) == [1, 3]
}

test "a phrase that isn't listed is refused" {
  var memo = notice()
  expect not memo.substitute(0, 2) and not memo.substitute(0, -1) and not memo.substitute(4, 0)
  expect memo == notice()
  expect Memo.worded(memo.places, [0, 0, 1, 0]) is none
  expect Memo.worded(memo.places, [0, 0, 0]) is none
}

test "typing forgives capitals, spaces and punctuation" {
  expect notice().places[3].look_up(" Coffee  CUP") == 1
  expect notice().places[1].look_up("") == 0
}

test "typing doesn't forgive part of a phrase, another place's phrase or other letters" {
  expect notice().places[3].look_up(each("coffee", "kindly", "", "mugs", "mugé")) is none
}
