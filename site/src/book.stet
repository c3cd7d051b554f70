// The phrase book, open at the selected place, with the field that phrases are typed in.
import icons { Icon }
import ./attempt { Hint }
import ./game
import ./memo { Phrase }
import ./pink { PinkPlace }
import ./typing
import ./wrap { initial }

pub view Book() {
  <section class="book" aria-label="Phrase book">
    <header>
      <h2>"Phrase book"</h2>
      <button class="icon ghost" aria-label="Previous place" on.click={typing.move_by(-1)}>
        <Icon name={icons.chevron_left}/>
      </button>
      <button class="icon ghost" aria-label="Next place" on.click={typing.move_by(1)}>
        <Icon name={icons.chevron_right}/>
      </button>
    </header>
    <div role="presentation" on.keydown={typing.press(event)}>
      <PhraseField/>
      <ul
        id={typing.list.id}
        role="listbox"
        aria-label="Listed phrases"
        on.pointerleave={typing.hover(none)}
      >
        for index, pick in typing.options key index { <Entry index={index} pick={pick}/> }
      </ul>
    </div>
    <p class="refusal" role="alert">{typing.refusal}</p>
  </section>
}

view PhraseField() {
  <form on.submit={typing.enter()}>
    <input
      id="phrase"
      role="combobox"
      aria-label="Type a phrase"
      aria-expanded="true"
      aria-controls={typing.list.id}
      aria-activedescendant={typing.list.active_id}
      aria-invalid={not typing.refusal.is_empty()}
      placeholder="Type a phrase, then Enter"
      autocomplete="off"
      autocapitalize="off"
      spellcheck="false"
      maxlength="30"
      value={typing.typed}
      on.input={typing.type_text(value)}
      on.blur={typing.clear()}
    />
  </form>
}

view Entry(index: Int, pick: Int) {
  live phrase = typing.place.phrases[pick]
  live is_current = game.attempt.memo.picks[typing.selected] == pick
  live growth = @phrase.columns() - game.attempt.memo.phrase(typing.selected).columns()

  <li
    id={typing.list.option_id(index)}
    role="option"
    aria-selected={@is_current}
    class.proposed={typing.proposed == pick}
    class.unmatched={not typing.completions.has(pick)}
    on.pointermove={if not event.touch { typing.hover(pick) }}
    on.pointerenter={if not event.touch { typing.hover_after_scroll(pick) }}
    on.mousedown.prevent={typing.hover(pick)}
    on.click={typing.accept(pick)}
  >
    <span class="phrase">
      if @phrase.words.is_empty() { <i>"leave out (type -)"</i> } else { <Words phrase={@phrase}/> }
    </span>
    if game.hint == (Hint { place: typing.selected, pick }) {
      <span id="hint" class="hint">"← try this"</span>
    }
    <span class="growth">
      if @is_current { "in use" } else { {signed(@growth)} }
    </span>
  </li>
}

// A first letter that a margin needs next is picked out.
view Words(phrase: Phrase) {
  for i, word in phrase.words key i {
    if i > 0 { " " }
    can_begin_line = typing.selected > 0 or i == 0
    if can_begin_line
        and game.pink.has(PinkPlace { place: typing.selected, letter: Char(initial(word)) }) {
      <mark>{word[..1]}</mark>
      {word[1..]}
    } else {
      {word}
    }
  }
}

fn signed(number: Int) -> Text {
  if number > 0 { "+{number}" } else if number < 0 { "−{-number}" } else { "±0" }
}
