// The bar along the top, with a time card for choosing a round.
import ./game
import ./navigation { go_to_round, go_to_week }
import ./save_keys { workday_keys }
import ./week { RoundNumber, round_count, weeks_in_year }

pub view Masthead(children: view()) {
  <header id="masthead" class="masthead">
    <h1>"The " <span>"M"</span> "argin of the Fax"</h1>
    <nav aria-label="The week's memos">
      <WeekList/>
      <div class="time-card">
        for number in 1..=round_count { <RoundButton number={number}/> }
      </div>
    </nav>
    <div class="extras">children()</div>
  </header>
}

view WeekList() {
  // Each arrow key chooses a week, so the focus has to stay here for the next one.
  claim never uses Window.focus

  <select aria-label="Week" value={game.week_number} on.change={go_to_week(value)}>
    for number in 1..=weeks_in_year { <option value={number}>"Week {number}"</option> }
  </select>
}

view RoundButton(number: RoundNumber) {
  live round = week.round(number)
  live stars = game.career.stars(workday_keys(game.week_number, number))

  <button
    class="plain round"
    aria-label="{@round.day}, {@round.time}"
    aria-description={@stars.with_noun("star", "stars")}
    aria-current={if game.current.number == number { "step" }}
    on.click={go_to_round(game.week_number, number)}
  >
    <span class="day">"{@round.day[..3]} {if number % 2 == 1 { "am" } else { "pm" }}"</span>
    <span class="stars"><b>{"★".repeat(@stars)}</b>{"·".repeat(3 - @stars)}</span>
  </button>
}
