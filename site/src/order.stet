// What one machine has to deliver, and how near a memo comes to it.
import ./memo { Memo, distance }
import ./wrap { Width, Word, margin, typed_out }

pub const shortest_secret = 2
pub const longest_secret = 8

pub type Secret = Text
  where shortest_secret <= it.size <= longest_secret and it.bytes.all(byte => byte is 'A'..='Z')

pub data Order { width: Width, secret: Secret }

// The whole margin has to be the secret, with no line to spare.
pub fn Order.is_met_by(self, memo: Memo) -> Bool { margin(memo.words(), @width) == @secret.bytes }

// For each letter of the secret, whether its line begins with it.
pub fn Order.letters_in_place(self, memo: Memo) -> List<Bool> {
  letters = margin(memo.words(), @width)
  List.filled_by(@secret.size, line => letters.get(line) == @secret[line])
}

// How many lines a memo's first `count` places begin.
pub spec fn Order.lines_begun(self, memo: Memo, count: Int) -> Int {
  require 0 <= count <= memo.places.size

  typed_out(memo.words_before(count), @width).margin.size
}

// Whether this place holds the line's first word. Both count from 0.
pub spec fn Order.begins_line(self, memo: Memo, line: Int, at: Int) -> Bool {
  0 <= at < memo.places.size and @lines_begun(memo, at) <= line < @lines_begun(memo, at + 1)
}

// For each line, the place that holds its first word.
pub fn Order.line_starts(self, memo: Memo) -> List<Int> {
  claim result.size == @lines_begun(memo, memo.places.size)
  claim every line, at in result { @begins_line(memo, line, at) }
  claim every at in 0..memo.places.size {
    every line: Size {
      if @begins_line(memo, line, at) { result.get(line) == at }
    }
  }

  var starts = List<Int>(), words = List<Word>()
  for at in 0..memo.places.size {
    invariant words == memo.words_before(at) and starts.size == @lines_begun(memo, at)

    words.extend(memo.phrase(at).words)
    prove words == memo.words_before(at + 1)
    proof margin_only_grows(self, memo, at, at + 1)
    starts.grow_by(margin(words, @width).size - starts.size, at)
  }

  starts
}

pub fn delivers(memo: Memo, orders: [Order]) -> Bool {
  claim result == solves(memo, memo, orders)

  orders.all(order => order.is_met_by(memo))
}

// Whether this is a wording of the memo, and one whose margin is the secret on every machine.
pub spec fn solves(wording: Memo, memo: Memo, orders: [Order]) -> Bool {
  words = wording.words_before(wording.places.size)
  wording.places == memo.places
    and every order in orders { typed_out(words, order.width).margin == order.secret.bytes }
}

// Whether every solution takes at least as many changes to the memo as this wording does.
pub spec fn is_nearest(wording: Memo, memo: Memo, orders: [Order]) -> Bool {
  every rival: Memo {
    if solves(rival, memo, orders) {
      distance(memo.picks, wording.picks) <= distance(memo.picks, rival.picks)
    }
  }
}

pub proof fn margin_only_grows(order: Order, memo: Memo, from: Int, to: Int) {
  require 0 <= from <= to <= memo.places.size

  spec shorter = typed_out(memo.words_before(from), order.width)
  claim shorter.margin.is_prefix_of(typed_out(memo.words_before(to), order.width).margin)

  if from == to { return }
  margin_only_grows(order, memo, from, to - 1)
  typing_adds_lines(memo.words_before(to - 1), memo.phrase(to - 1).words, order.width)
}

proof fn typing_adds_lines(words: [Word], more: [Word], width: Width) {
  claim typed_out(words, width).margin.is_prefix_of(typed_out(words + more, width).margin)

  if more.size > 0 { typing_adds_lines(words, more[..more.size - 1], width) }
}
