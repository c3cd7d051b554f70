// The dialog that shows what came back after a memo was sent.
import widgets/dialog
import ./attempt { Attempt }
import ./game
import ./navigation { go_to_round }
import ./office { Delivery }
import ./printout { Printout }
import ./report { Report, reply_to }

pub view Replies(attempt: Attempt, report: Report) {
  <dialog.Dialog class="replies" aria-label="Replies" on.close={game.put_replies_away()}>
    <header>
      <h2>
        if report.is_delivered { "Delivered" } else { "Not understood" }
      </h2>
      if report.is_delivered {
        <p class="stamp">"Approved"<small>"R. Grimsby, suspecting nothing"</small></p>
      }
    </header>
    for delivery in game.current.round.deliveries key delivery.to {
      <Reply attempt={attempt} delivery={delivery}/>
    }
    if report.is_delivered { <Awards attempt={attempt} report={report}/> }
    <footer>
      <button autofocus={not report.is_delivered} on.click={game.put_replies_away()}>
        "Back to the memo"
      </button>
      if report.is_delivered { <Onward/> }
    </footer>
  </dialog.Dialog>
}

// Overtime has no number, and no next memo.
view Onward() {
  number = game.current.number else return

  if game.career.next_round(game.week_number, number) is some(next) {
    <button class="primary" autofocus on.click={go_to_round(game.week_number, next)}>
      "Next memo"
    </button>
  } else {
    <button class="primary" autofocus on.click={game.clock_out()}>"Clock out"</button>
  }
}

view Reply(attempt: Attempt, delivery: Delivery) {
  live printout = Printout(attempt.memo, delivery.order())

  <article class="reply">
    <h3>"From {delivery.to.first_name}, {delivery.to.department}"</h3>
    <p class="letters" role="img" aria-label="The margin read {@printout.reading()}">
      for i, row in @printout.rows key i {
        if row.printed is some(letter) { <span class.right={row.is_right()}>"{letter}"</span> }
      }
    </p>
    <p class="words">{reply_to(attempt, delivery)}</p>
  </article>
}

view Awards(attempt: Attempt, report: Report) {
  live changes = attempt.changes().with_noun("change", "changes")

  <ul class="awards">
    <Award is_earned={true} label="Past the boss"/>
    <Award is_earned={report.is_at_par} label="{@changes}, par {attempt.assignment.par()}"/>
    <Award
      is_earned={report.is_unaided}
      label={if report.is_unaided { "No hints" } else { "With hints" }}
    />
  </ul>
}

view Award(is_earned: Bool, label: Str) {
  <li class.earned={is_earned}>
    <span class="star" role="img" aria-label={if is_earned { "Star" } else { "No star" }}></span>
    {label}
  </li>
}
