// What one machine has to deliver, and how near a memo comes to it.
import ./memo { Memo, distance }
import ./wrap { Width, Word, margin, typed_out }

pub const shortest_secret = 2
pub const longest_secret = 8

pub type Secret = Text
  where shortest_secret <= it.size <= longest_secret and it.bytes.all(byte => byte is 'A'..='Z')

pub data Order { width: Width, secret: Secret }

// The whole margin has to be the secret, with no line to spare.
pub fn Order.is_met_by(self, memo: Memo) -> Bool { margin(memo.words(), @width) == @secret.bytes }

// For each letter of the secret, whether its line begins with it.
pub fn Order.letters_in_place(self, memo: Memo) -> List<Bool> {
  letters = margin(memo.words(), @width)
  List.filled_by(@secret.size, line => letters.get(line) == @secret[line])
}

// For each line, the place that holds its first word.
pub fn Order.line_starts(self, memo: Memo) -> List<Int> {
  var starts = List<Int>(), words = List<Word>()
  for at in 0..memo.places.size {
    words.extend(memo.phrase(at).words)
    starts.grow_by(margin(words, @width).size - starts.size, at)
  }

  starts
}

pub fn delivers(memo: Memo, orders: [Order]) -> Bool {
  claim result == solves(memo, memo, orders)

  orders.all(order => order.is_met_by(memo))
}

// Whether this is a wording of the memo, and one whose margin is the secret on every machine.
pub spec fn solves(wording: Memo, memo: Memo, orders: [Order]) -> Bool {
  words = wording.words_before(wording.places.size)
  wording.places == memo.places
    and every order in orders { typed_out(words, order.width).margin == order.secret.bytes }
}

// Whether every solution takes at least as many changes to the memo as this wording does.
pub spec fn is_nearest(wording: Memo, memo: Memo, orders: [Order]) -> Bool {
  every rival: Memo {
    if solves(rival, memo, orders) {
      distance(memo.picks, wording.picks) <= distance(memo.picks, rival.picks)
    }
  }
}
