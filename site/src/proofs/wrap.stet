part of wrap

// Typing out the words up to `to`, which is on the numbered line, begins the same lines as `wrap`.
proof fn typing_follows_wrap(words: [Word], width: Width, lines: [Line], number: Int, to: Int) {
  require lines == wrap(words, width)
  require 0 <= number < lines.size and lines[number].from < to <= lines[number].to
  decreases to

  spec sheet = typed_out(words[..to], width)
  claim sheet.margin == lines[..number + 1].map(line => initial(words[line.from]))
  claim sheet.used == length(words[lines[number].from..to])

  line = lines[number]
  prove words[..to][..to - 1] == words[..to - 1]
  if to - 1 > line.from {
    typing_follows_wrap(words, width, lines, number, to - 1)
    prove length(words[line.from..to]) <= length(words[line.from..line.to])
  } else if number > 0 {
    typing_follows_wrap(words, width, lines, number - 1, to - 1)
  }
}
