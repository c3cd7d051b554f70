// The word processor, which shows the memo with a button for each place that can be reworded.
import ./game
import ./typing

pub view Terminal() {
  live advice = game.reader.advice(game.attempt.memo, game.current.round.deliveries)

  <section class="terminal" aria-label="The memo">
    <div class="screen">
      <header><span>"DrudgeWriter 2.1"</span><span>"MEMO.DOC"</span></header>
      <p class="text">
        for at, place in game.attempt.memo.places key at {
          if place.is_fixed() {
            <span class="fixed">{place.phrases[0].text()}<Tags at={at}/></span>
          } else {
            <PlaceButton at={at}/>
          }
          " "
        }
      </p>
      <footer role="status">
        for i, text in @advice key i { <p>{text}</p> }
      </footer>
    </div>
  </section>
}

view PlaceButton(at: Int) {
  live text = game.attempt.memo.phrase(at).text()

  <button
    class="plain place"
    class.changed={game.attempt.memo.picks[at] != game.attempt.assignment.draft.picks[at]}
    aria-label={if @text.is_empty() { "Optional phrase" } else { @text }}
    aria-current={if at == typing.selected { "true" }}
    on.click={typing.select(at)}
  >
    if @text.is_empty() { "+" } else { {@text} }
    <Tags at={at}/>
  </button>
}

// The letters that the margins need next, if this place is pink for them.
view Tags(at: Int) {
  live letters = game.pink.filter(pink => pink.place == at).map(pink => "{pink.letter}").join("")

  if not @letters.is_empty() { <span class="tag" data-letters={@letters}></span> }
}
