// Where everything goes on one machine's paper, counted in lines and columns.
import ./memo { Memo }
import ./order { Order }
import ./wrap { Line, Word, initial, length, margin, wrap }

// The id stays the same when other places change, so that the word can slide to its new spot.
pub data PrintedWord { key id: Text, text: Word, place: Int, line: Int, column: Int }

// The space where an optional phrase has been left out.
pub data Gap { key place: Int, line: Int, column: Int }

// A row is a printed line, or a line that the secret still needs.
pub data Row { wanted: Char?, printed: Char?, length: Int }

pub fn Row.is_right(self) -> Bool { @wanted == @printed }

pub data Printout { words: List<PrintedWord>, gaps: List<Gap>, rows: List<Row> }

// The line's words are all on it, and each begins one space after the words before it.
spec fn is_laid_out(words: [PrintedWord], text: [Word], line: Line, number: Int) -> Bool {
  line.to <= words.size and line.to <= text.size and every i in line.from..line.to {
    words[i].line == number and words[i].column == length(text[line.from..i]) + 1
  }
}

pub fn Printout.new(memo: Memo, order: Order) -> Printout {
  spec text = memo.words()
  spec lines = wrap(text, order.width)
  spec letters = margin(text, order.width)

  // The paper has the memo's words, in the lines that they were wrapped to.
  claim result.words.size == text.size and every i, word in result.words { word.text == text[i] }
  claim every number, line in lines { is_laid_out(result.words, text, line, number) }

  // There's a row for each line, and for each letter of the secret that has no line yet.
  claim result.rows.size == max(lines.size, order.secret.size)
  claim every number, row in result.rows {
    row.wanted == order.secret.bytes.get(number).map(byte => Char(byte))
  }

  claim every number, row in result.rows {
    if lines.get(number) is some(line) {
      row.printed == Char(letters[number]) and row.length == length(text[line.from..line.to])
    } else {
      row.printed is none and row.length == 0
    }
  }

  // What the player reads is the margin that's judged. So the paper never looks right when the fax
  // would be refused, or wrong when it would be delivered.
  claim result.reading().bytes == letters
  claim result.rows.all(row => row.is_right()) == order.is_met_by(memo)

  var words = unplaced_words(memo), rows = List<Row>()
  for number, line in wrap(memo.words(), order.width) {
    invariant words.size == text.size and every i, word in words { word.text == text[i] }
    invariant every done in 0..number { is_laid_out(words, text, lines[done], done) }
    invariant rows.size == number
    invariant every done, row in rows {
      row.wanted == wanted_on(done, order)
        and row.printed == Char(letters[done])
        and row.length == length(text[lines[done].from..lines[done].to])
    }

    prove every done in 0..number { lines[done].to <= line.from }
    spec before = words
    var column = 0
    for at, edit word in words[line.from..line.to] {
      invariant column == length(text[line.from..line.from + at]) + 1
      invariant words.size == text.size and every i, other in words { other.text == text[i] }
      invariant every i in 0..line.from { words[i] == before[i] }
      invariant is_laid_out(words, text, Line { from: line.from, to: line.from + at }, number)

      (word.line, word.column) = (number, column)
      column += word.text.size + 1
    }

    printed = Char(initial(words[line.from].text))
    rows.push(Row { wanted: wanted_on(number, order), printed, length: column - 1 })
  }

  spec printed_rows = rows
  while rows.size < order.secret.size {
    invariant printed_rows.is_prefix_of(rows) and rows.size <= max(lines.size, order.secret.size)
    invariant every i in lines.size..rows.size {
      rows[i] == Row { wanted: wanted_on(i, order), printed: none, length: 0 }
    }

    invariant rows.filter_map(row => row.printed) == letters.map(letter => Char(letter))

    rows.push(Row { wanted: wanted_on(rows.size, order), printed: none, length: 0 })
  }

  prove every letter in letters { letter < 128 }
  prove every letter in rows.filter_map(row => row.printed) { Int(letter) < 128 }
  Printout { gaps: gaps_between(words, memo), words, rows }
}

// What the margin spells.
pub fn Printout.reading(self) -> Text {
  spec letters = @rows.filter_map(row => row.printed)
  claim if letters.all(letter => Int(letter) < 128) {
    result.size == letters.size and every i, letter in letters { result[i] == Int(letter) }
  }

  Text.from_chars(@rows.filter_map(row => row.printed))
}

fn wanted_on(line: Int, order: Order) -> Char? {
  order.secret.bytes.get(line).map(byte => Char(byte))
}

fn unplaced_words(memo: Memo) -> List<PrintedWord> {
  claim result.map(word => word.text) == memo.words()

  var words = List<PrintedWord>()
  for place in 0..memo.places.size {
    invariant words.map(word => word.text) == memo.words_before(place)

    spec before = words.map(word => word.text)
    for i, text in memo.phrase(place).words {
      invariant words.map(word => word.text) == before + memo.phrase(place).words[..i]

      words.push(PrintedWord { id: "{place} {i} {text}", text, place, line: 0, column: 0 })
    }
  }

  words
}

fn gaps_between(words: [PrintedWord], memo: Memo) -> List<Gap> {
  var gaps = List<Gap>()
  for place in 0..memo.places.size {
    if not memo.phrase(place).words.is_empty() { continue }
    before = words.last_where(word => word.place < place) else continue
    gaps.push(Gap { place, line: before.line, column: before.column + before.text.size })
  }

  gaps
}
