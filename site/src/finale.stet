// The fax that arrives once the whole week has been delivered.
import widgets/dialog
import ./game
import ./navigation { go_to_round }
import ./week { round_count, week_after }
import ./wrap { printed_lines, words_of }

const farewell = """
  I have been reading your memos keenly all week. They are dull, neat and correct, down to the
  edges. Save me a donut, and I will bring my dancing shoes.
  """

const farewell_lines: List<Text> = printed_lines(words_of(farewell), 32)

pub view Finale() {
  live next = week_after(game.week_number)

  <dialog.Dialog class="finale" aria-label="Incoming fax" on.close={game.put_replies_away()}>
    <h2>"Friday, 5:00. One more fax…"</h2>
    <article>
      <h3>"From R. Grimsby, Director"</h3>
      for i, line in farewell_lines key i {
        <p><b style.animation-delay="{4000 + i * 400}ms">{line[..1]}</b>{line[1..]}</p>
      }
    </article>
    <p class="total">
      "You earned {game.career.stars_in(game.week_number)} of {3 * round_count} stars this week."
    </p>
    <footer>
      <button on.click={game.put_replies_away()}>"Stay late"</button>
      <button class="primary" autofocus on.click={go_to_round(@next, 1)}>
        "Start week {@next}"
      </button>
    </footer>
  </dialog.Dialog>
}
