// The bar along the top, with a time card for choosing a round.
import router
import ./game
import ./history
import ./own_secret
import ./save_keys { workday_keys }
import ./typing
import ./week { RoundNumber, WeekNumber, round_count, weeks_in_year }

pub view Masthead(children: view()) {
  <header id="masthead" class="masthead">
    <h1>"The " <span>"M"</span> "argin of the Fax"</h1>
    <nav aria-label="The week's memos">
      <WeekList/>
      <div class="time-card">
        for number in 1..=round_count { <RoundButton number={number}/> }
      </div>
    </nav>
    <div class="extras">children()</div>
  </header>
}

view WeekList() {
  // Each arrow key chooses a week, so the focus has to stay here for the next one.
  claim never uses Window.focus

  <select aria-label="Week" value={game.week_number} on.change={show_round(value, 1)}>
    for number in 1..=weeks_in_year { <option value={number}>"Week {number}"</option> }
  </select>
}

view RoundButton(number: RoundNumber) {
  live round = week.round(number)
  live stars = game.career.stars(workday_keys(game.week_number, number))

  <button
    class="plain round"
    aria-label="{@round.day}, {@round.time}"
    aria-description={@stars.with_noun("star", "stars")}
    aria-current={if game.current.number == number { "step" }}
    on.click={go_to_round(game.week_number, number)}
  >
    <span class="day">"{@round.day[..3]} {if number % 2 == 1 { "am" } else { "pm" }}"</span>
    <span class="stars"><b>{"★".repeat(@stars)}</b>{"·".repeat(3 - @stars)}</span>
  </button>
}

pub fn go_to_round(week_number: WeekNumber, number: RoundNumber) {
  typing.focus_field()
  show_round(week_number, number)
}

fn show_round(week_number: WeekNumber, number: RoundNumber) {
  if own_secret.is_at_link() { router.step("?") }
  game.open_round(week_number, number)
  history.note_visit()
  typing.return_to_start()
  Window.scroll_into_view("masthead")
}
