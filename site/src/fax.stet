// One machine, with the memo curling out of it.
import ./machine { MachineBody, slot_y }
import ./memo { Memo }
import ./office { Delivery }
import ./printout { Gap, PrintedWord, Printout, Row }
import ./proofreader { Mark, Markup }
import ./wrap { printed_lines }

// Every character gets a cell of the same size, whatever the font.
const cell = 10
const line_height = 27

const paper_left = 24
const gutter = 40
const right_margin = 16
const heading_height = 58
const curl_height = 58

// The drawing's width. Machines that stand side by side share out the room by it.
fn drawing_width(columns: Int) -> Int { 2 * paper_left + paper_width(columns) }

fn paper_width(columns: Int) -> Int { gutter + columns * cell + right_margin }

pub view Fax(
  delivery: Delivery,
  subject: Str,
  memo: Memo,
  markup: Markup,
  selected: Int,
  on.select: Int,
) {
  live columns = delivery.to.width
  live printout = Printout(memo, delivery.order())
  live length = heading_height + @printout.rows.size * line_height
  live width = drawing_width(@columns)
  live pink_places = markup.pink.map(marked => marked.place)
  live verdict = @printout.reading() + warnings(markup.marks)
  live description = printed_lines(memo.words(), @columns).join(" / ")

  <svg
    class="fax"
    viewBox="0 0 {@width} {slot_y + @length + curl_height}"
    style.--drawing-width={@width}
    role="img"
    aria-label="{delivery.to.first_name}'s fax reads {@verdict}: {@description}"
  >
    <MachineBody delivery={delivery} width={@width} reading={@printout.reading()}/>
    // This inner drawing hides the paper that's still inside the machine.
    <svg y={slot_y - 2} width={@width} height="1000">
      <g transform="translate({paper_left} 0)">
        <g class="feed">
          <Sheet width={paper_width(@columns)} length={@length}/>
          <Heading title="To {delivery.to.first_name} re: {subject}" columns={@columns}/>
          <g transform="translate({gutter} {heading_height})">
            for line, row in @printout.rows key line {
              <Guide row={row} mark={markup.marks[line]} line={line} columns={@columns}/>
            }
            for word in @printout.words {
              <Ink
                word={word}
                class.open={not memo.places[word.place].is_fixed()}
                class.pink={@pink_places.has(word.place)}
                class.selected={word.place == selected}
                on.click={on.select(word.place)}
              />
            }
            for gap in @printout.gaps {
              <Caret
                gap={gap}
                class.pink={@pink_places.has(gap.place)}
                class.selected={gap.place == selected}
                on.click={on.select(gap.place)}
              />
            }
          </g>
        </g>
      </g>
    </svg>
  </svg>
}

// What a screen reader says in place of the amber marks.
fn warnings(marks: [Mark]) -> Text {
  var text = ""
  for line, mark in marks {
    if mark == :dead_end { text.add(", and line {line + 1} is a dead end") }
  }

  text
}

// The sheet is drawn upward from its curl, so one slide makes it longer or shorter.
view Sheet(width: Int, length: Int) {
  <g class="sheet" style.translate="0 {length + 8}px">
    <rect class="shadow" x="5" y="-1000" width={width} height="1040" rx="14"/>
    <rect class="paper" y="-1000" width={width} height="1020"/>
    <rect fill="url(#bend)" y="-6" width={width} height="26"/>
    <rect fill="url(#roll)" x="-6" y="12" width={width + 6} height="28" rx="8" ry="14"/>
    <ellipse class="roll-end" cx={width} cy="26" rx="8" ry="14"/>
    <path
      class="spiral"
      d="M{width} 40 a8 14 0 0 1 0 -28 a6.5 11.5 0 0 1 0 23 a4.5 8.5 0 0 1 0 -17 a3 5.5 0 0 1 0 11"
    />
  </g>
}

// The shading that every sheet uses. The page draws it once.
pub view PaperShading() {
  <svg class="shading" aria-hidden="true">
    <linearGradient id="bend" x2="0" y2="1">
      <stop offset="0" stop-color="#6b5d3c" stop-opacity="0"/>
      <stop offset="1" stop-color="#6b5d3c" stop-opacity="0.5"/>
    </linearGradient>
    <linearGradient id="roll" x2="0" y2="1">
      <stop offset="0" stop-color="#efe9d8"/>
      <stop offset="0.3" stop-color="#fffef8"/>
      <stop offset="1" stop-color="#b4aa8e"/>
    </linearGradient>
  </svg>
}

view Heading(title: Str, columns: Int) {
  <text class="heading" x={gutter} y="28">{title}</text>
  <text class="heading width" x={gutter + columns * cell} y="28">"{columns} wide"</text>
  for column in 0..=columns {
    x = gutter + column * cell
    <line
      class="tick"
      x1={x}
      x2={x}
      y1="38"
      y2={if column % 5 == 0 or column == columns { 48 } else { 43 }}
    />
  }
}

// What's penciled round a line: the letter that it needs, and a dot for each column that's free.
view Guide(row: Row, mark: Mark, line: Int, columns: Int) {
  <g
    class="guide"
    class.safe={mark == :safe}
    class.dead-end={mark == :dead_end}
    transform="translate(0 {line * line_height})"
  >
    <rect class="highlight" x="-4" width={cell + 4} height={line_height}/>
    // A dead end has a road sign's shape, so that it can be told without its color.
    if mark == :dead_end {
      <path class="sign" d="M-22 0 l13 13 l-13 13 l-13 -13z"/>
    } else {
      <circle class="ring" cx="-22" cy="13" r="10.5"/>
    }
    <text class="wanted" x="-22" y="17.5">"{row.wanted else '×'}"</text>
    for column in row.length..columns {
      <circle class="free" cx={column * cell + cell / 2} cy="14" r="1"/>
    }
    <line class="edge" x1={columns * cell} x2={columns * cell} y2={line_height}/>
  </g>
}

view Ink(word: PrintedWord, ...g) {
  live width = word.text.size * cell

  <g
    class="word"
    role="presentation"
    style.translate="{word.column * cell}px {word.line * line_height}px"
    ...
  >
    <rect class="marker" x={-cell / 2} y="3" width={@width + cell} height="21"/>
    <line class="underline" x2={@width} y1="23" y2="23"/>
    <text y="18" textLength={@width}>{word.text}</text>
  </g>
}

// A caret shows where an optional phrase has been left out, and could go in.
view Caret(gap: Gap, ...g) {
  <g
    class="word open"
    role="presentation"
    style.translate="{gap.column * cell}px {gap.line * line_height}px"
    ...
  >
    <rect class="marker" x="-1" y="3" width={cell + 2} height="24"/>
    <path class="caret" d="M1.5 25 l3.5 -7 l3.5 7"/>
  </g>
}
