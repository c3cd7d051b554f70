fn lines_of(text: Str, width: Width) -> List<Text> { printed_lines(words_of(text), width) }

test "a line may be exactly as long as the width" {
  expect lines_of("Please return my pen today", 20) == ["Please return my pen", "today"]
}

test "a word that's one character too long moves down whole" {
  expect lines_of("Please return my pens today", 20) == ["Please return my", "pens today"]
}

test "punctuation takes up room" {
  expect lines_of("Please return my pen, today", 20) == ["Please return my", "pen, today"]
}

test "no words make no lines" { expect lines_of("", 20).is_empty() }

test "the same words have different margins at different widths" {
  words = words_of("The stapler is missing and everyone is now a suspect in the matter.")
  expect margin(words, 20) == "TMIT".bytes
  expect margin(words, 30) == "TET".bytes
}

test "a word is printable and has no spaces" {
  expect Word.of("") is none and Word.of("a b") is none and Word.of("café") is none
}

test "wrapping matches a typist who looks at the line so far" (sizes: List<u8>, width: Width) {
  words = words_of(sizes.map(size => "x".repeat(1 + Int(size) % longest_word)).join(" "))
  var typed = List<Text>()
  for word in words {
    if typed.last() is some(line) and "{line} {word}".char_count() <= width {
      typed[typed.size - 1].add(" {word}")
    } else {
      typed.push(word)
    }
  }

  expect printed_lines(words, width) == typed
}
