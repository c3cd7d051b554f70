// How a fax machine breaks words into lines, and what its left margin then spells.

part proofs/wrap

pub const longest_word = 20

// A word is printable ASCII with no space in it, so its size in bytes is its count of characters.
pub type Word = Text where 1 <= it.size <= longest_word and it.bytes.all(byte => byte is '!'..='~')

// The characters that a machine fits on a line. There's always room for one word.
pub type Width = Int where longest_word <= it <= 80

// A line holds the words at the positions from..to.
pub data Line { from: Size, to: Size }

// The characters that these words take up, with one space between each two.
pub spec fn length(words: [Word]) -> Int { words.sum(word => word.size) + words.size - 1 }

pub fn wrap(words: [Word], width: Width) -> List<Line> {
  // Every word is printed once, whole and in order.
  claim result.is_empty() == words.is_empty()
  claim every line in result { line.from < line.to <= words.size }
  claim result.is_empty() or (result[0].from == 0 and result[result.size - 1].to == words.size)
  claim every i in 1..result.size { result[i].from == result[i - 1].to }

  // Nothing runs off the paper.
  claim every line in result { length(words[line.from..line.to]) <= width }

  // No line could have taken one more word.
  claim every line in result {
    line.to == words.size or length(words[line.from..line.to + 1]) > width
  }

  var lines = List<Line>(), from = 0
  while from < words.size {
    to = end_of_line(words, from, width)
    lines.push(Line { from, to })
    from = to
  }

  lines
}

fn end_of_line(words: [Word], from: Size, width: Width) -> Size {
  require from < words.size

  var to = from + 1, used: Int = words[from].size
  while to < words.size and used + 1 + words[to].size <= width {
    used += 1 + words[to].size
    to += 1
  }

  to
}

pub fn initial(word: Word) -> u8 {
  claim result == word.bytes.upper_ascii()[0]

  if word[0] is 'a'..='z' { word[0] - 'a' + 'A' } else { word[0] }
}

// A sheet's margin so far, and the characters on its last line.
pub spec data Sheet { margin: [u8], used: Int }

// The same rule for one word at a time. Claims about every wording of a memo use this, since it
// has an answer however long the memo is.
pub spec fn typed_out(words: [Word], width: Width) -> Sheet {
  word = words.last() else return Sheet { margin: [], used: 0 }
  sheet = typed_out(words[..words.size - 1], width)
  if sheet.margin.size > 0 and sheet.used + 1 + word.size <= width {
    Sheet { margin: sheet.margin, used: sheet.used + 1 + word.size }
  } else {
    Sheet { margin: sheet.margin + [initial(word)], used: word.size }
  }
}

// The first letter of each line, in capitals.
pub fn margin(words: [Word], width: Width) -> List<u8> {
  spec lines = wrap(words, width)
  claim result.size == lines.size
  claim every i in 0..lines.size { result[i] == initial(words[lines[i].from]) }
  claim result == typed_out(words, width).margin

  proof if lines.size > 0 {
    typing_follows_wrap(words, width, lines, lines.size - 1, words.size)
  }

  wrap(words, width).map(line => initial(words[line.from]))
}

// The text of each line, as the machine prints it.
pub fn printed_lines(words: [Word], width: Width) -> List<Text> {
  wrap(words, width).map(line => words[line.from..line.to].join(" "))
}

// Panics unless each word is one that a machine can print, so it's for the game's own text.
pub fn words_of(text: Str) -> List<Word> {
  text.words().list().map(word => Word.of(word) else panic("can't print {word}"))
}
