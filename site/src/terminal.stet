// The word processor, which shows the memo with a button for each place that can be reworded.
import ./clues { advice_for }
import ./game
import ./typing

pub view Terminal() {
  <section class="terminal" aria-label="The memo">
    <div class="screen">
      <header><span>"DrudgeWriter 2.1"</span><span>"MEMO.DOC"</span></header>
      <p class="text">
        for at, place in game.attempt.memo.places key at {
          if place.is_fixed() {
            <span class="fixed">{place.phrases[0].text()}<Tags at={at}/></span>
          } else {
            <PlaceButton at={at}/>
          }
          " "
        }
      </p>
      <footer role="status">
        for delivery in game.current.round.deliveries key delivery.to {
          <p>{advice_for(game.attempt.memo, delivery)}</p>
        }
      </footer>
    </div>
  </section>
}

view PlaceButton(at: Int) {
  live text = game.attempt.memo.phrase(at).text()

  <button
    class="plain place"
    class.changed={game.attempt.memo.picks[at] != game.attempt.assignment.draft.picks[at]}
    aria-label={if @text.is_empty() { "Optional phrase" } else { @text }}
    aria-current={if at == typing.selected { "true" }}
    on.click={typing.select(at)}
  >
    if @text.is_empty() { "+" } else { {@text} }
    <Tags at={at}/>
  </button>
}

// The letters that the margins need next, if this place has a word that begins with one.
view Tags(at: Int) {
  live letters = game.leads.filter(clue => clue.place == at).map(clue => "{clue.letter}").join("")

  if not @letters.is_empty() { <span class="tag" data-letters={@letters}></span> }
}
