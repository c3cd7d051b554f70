// The place that's being reworded, and the phrase that's being typed or pointed at for it.
import widgets/combobox
import ./game
import ./memo { Memo }

pub var selected = 0
pub var typed = ""
pub var refusal = ""
var hovered: Int? = none

pub live place = game.attempt.memo.places[@selected]

// The book lists a place's phrases from the shortest to the longest.
pub live options = List
  .filled_by(@place.phrases.size, pick => pick)
  .sorted_by(pick => @place.phrases[pick].columns())

pub live completions = if @typed.is_blank() { @options } else { @place.completions(@typed) }
pub live list = combobox.choices(@options, on.pick: accept(value))

// The phrase that Enter would take.
live keyed: Int? = if @list.active is some(index) {
  @options.get(index)
} else if @typed.is_blank() {
  none
} else {
  @completions.first()
}

// The machines print this phrase before it's accepted, so that the player can watch the lines move.
pub live proposed = if @hovered is none { @keyed } else { @hovered }
pub live preview = with_phrase(game.attempt.memo, @selected, @proposed)

fn with_phrase(take memo: Memo, at: Int, proposal: Int?) -> Memo {
  if proposal is some(pick) { _ = memo.substitute(at, pick) }
  memo
}

pub fn select(at: Int) {
  if game.attempt.memo.places[at].is_fixed() { return }
  @selected = at
  clear()
  focus_field()
}

// Selects the memo's opener, and leaves the focus where it is.
pub fn return_to_start() {
  @selected = 0
  clear()
}

// On a phone, the focus would raise a keyboard over the paper.
pub fn focus_field() {
  if not Window.matches_media("(pointer: coarse)") { Window.focus("phrase") }
}

task focus_at_start { focus_field() }

pub fn move_by(step: Int) { select(game.attempt.memo.open_place_after(@selected, step)) }

pub fn clear() {
  (@typed, @refusal, @hovered) = ("", "", none)
  @list.close()
}

pub fn type_text(text: Str) {
  clear()
  @typed = text
}

// The pointer takes over from the arrow keys, so that Enter always takes what the paper shows.
pub fn hover(pick: Int?) {
  @hovered = pick
  if pick is not none { @list.close() }
}

// Scrolling can bring another phrase under a pointer that's at rest. That doesn't take over from
// the keys.
pub fn hover_after_scroll(pick: Int) {
  if @hovered is not none { hover(pick) }
}

pub fn accept(pick: Int) {
  game.substitute(@selected, pick)
  clear()
}

pub fn send() {
  paper = copy @preview
  if @proposed is some(pick) { accept(pick) }
  game.send(paper)
}

pub fn enter() {
  if @proposed is some(pick) {
    accept(pick)
  } else if @typed.is_blank() {
    if game.attempt.is_solved() { send() } else { move_by(1) }
  } else {
    @refusal = "“{@typed.trim()}” isn't listed for this place."
  }
}

pub fn press(key: KeyEvent) {
  if key.key != "Enter" { @hovered = none }
  if key.key == "Escape" { return clear() }
  if @list.press(key) or not @typed.is_empty() or key.alt { return }
  match key.key {
    "ArrowLeft" => move_by(-1)
    "ArrowRight" => move_by(1)
    "z" if (key.ctrl or key.meta) and not key.shift => game.take_back()
    else => return
  }

  key.prevent_default()
}
