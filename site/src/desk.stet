// Everything for playing a round: the memo and the phrase book on one side, the machines on the
// other.
import ./book { Book }
import ./controls { Controls, Note }
import ./fax { Fax, PaperShading }
import ./finale { Finale }
import ./game
import ./replies { Replies }
import ./terminal { Terminal }
import ./typing

pub view Desk() {
  live markups = game.reader.mark_up(typing.preview)

  <main class="desk">
    <div class="rail">
      <div class="writing">
        <Terminal/>
        <Book/>
      </div>
    </div>
    <div class="sending">
      if game.is_save_damaged {
        <p class="alert warning" role="alert">"Some saved progress couldn't be read."</p>
      }
      <div class="briefing"><Note/><Controls/></div>
      <div class="machines" class.pair={game.current.round.deliveries.size == 2}>
        <PaperShading/>
        for machine, delivery in game.current.round.deliveries key delivery.to {
          <Fax
            delivery={delivery}
            subject={game.attempt.assignment.subject}
            memo={typing.preview}
            markup={@markups[machine]}
            selected={typing.selected}
            on.select={typing.select(value)}
          />
        }
      </div>
    </div>
    if game.sent is some(sent) { <Replies attempt={sent.attempt} report={sent.report}/> }
    if game.is_clocked_out { <Finale/> }
  </main>
}
