// Where everything goes on one machine's paper, counted in lines and columns.
import ./memo { Memo }
import ./order { Order }
import ./wrap { Word, initial, wrap }

// The id stays the same when other places change, so that the word can slide to its new spot.
pub data PrintedWord { key id: Text, text: Word, place: Int, line: Int, column: Int }

// The space where an optional phrase has been left out.
pub data Gap { key place: Int, line: Int, column: Int }

// A row is a printed line, or a line that the secret still needs.
pub data Row { wanted: Char?, printed: Char?, length: Int }

pub fn Row.is_right(self) -> Bool { @wanted == @printed }

pub data Printout { words: List<PrintedWord>, gaps: List<Gap>, rows: List<Row> }

pub fn Printout.new(memo: Memo, order: Order) -> Printout {
  var words = unplaced_words(memo), rows = List<Row>()
  for number, line in wrap(memo.words(), order.width) {
    var column = 0
    for edit word in words[line.from..line.to] {
      (word.line, word.column) = (number, column)
      column += word.text.size + 1
    }

    printed = Char(initial(words[line.from].text))
    rows.push(Row { wanted: wanted_on(number, order), printed, length: column - 1 })
  }

  while rows.size < order.secret.size {
    rows.push(Row { wanted: wanted_on(rows.size, order), printed: none, length: 0 })
  }

  Printout { gaps: gaps_between(words, memo), words, rows }
}

// What the margin spells.
pub fn Printout.reading(self) -> Text {
  @rows.filter_map(row => row.printed).map(letter => "{letter}").join("")
}

fn wanted_on(line: Int, order: Order) -> Char? {
  order.secret.bytes.get(line).map(byte => Char(byte))
}

fn unplaced_words(memo: Memo) -> List<PrintedWord> {
  var words = List<PrintedWord>()
  for place in 0..memo.places.size {
    for i, text in memo.phrase(place).words {
      words.push(PrintedWord { id: "{place} {i} {text}", text, place, line: 0, column: 0 })
    }
  }

  words
}

fn gaps_between(words: [PrintedWord], memo: Memo) -> List<Gap> {
  var gaps = List<Gap>()
  for place in 0..memo.places.size {
    if not memo.phrase(place).words.is_empty() { continue }
    before = words.last_where(word => word.place < place) else continue
    gaps.push(Gap { place, line: before.line, column: before.column + before.text.size })
  }

  gaps
}
