// Every way from one memo to another. The player's own moves all end in `go`, and the browser's in
// `arrive`.
import router
import ./game
import ./history { Visit }
import ./job { Job }
import ./link { Link, read_link }
import ./office { Colleague }
import ./overtime { overtime }
import ./own_secret
import ./typing
import ./week { RoundNumber, WeekNumber }

type Destination = round(RoundNumber) | overtime(Job)

// The time card shows this week, even for overtime, which belongs to none.
fn open(week: WeekNumber, destination: Destination) {
  match destination {
    :round(number) => game.open_round(week, number)
    :overtime(job) => game.open_overtime(week, job)
  }

  typing.return_to_start()
}

// With an address, this adds a step to the history. Without, it takes over the present step.
fn go(week: WeekNumber, destination: Destination, address: Href?) {
  open(week, destination)
  if address is some(next) { router.step(next) }
  history.note_visit()
}

pub fn go_to_round(week: WeekNumber, number: RoundNumber) {
  typing.focus_field()
  show_round(week, number)
}

// This is the one way that leaves the focus where it is.
pub fn go_to_week(week: WeekNumber) { show_round(week, 1) }

fn show_round(week: WeekNumber, number: RoundNumber) {
  go(week, :round(number), if is_at_link() { "?" } else { none })
  Window.scroll_into_view("masthead")
}

pub fn go_to_link(link: Link) {
  job = draft(link) else return
  go(game.week_number, :overtime(job), link.address())
  typing.focus_field()
}

// Two steps can have one address, so this listens for Back and Forward themselves.
task follow_history {
  arrive(history.last_visit_at_load())
  loop {
    await Window.wait_for(["popstate"])
    arrive(history.last_visit())
  }
}

// Opens what this step was showing when it was left, or else what a reload would. A link's memo
// comes last, so that one of the weeks' is behind the form if the link is refused.
fn arrive(left: Visit?) {
  if left is some(visit) and visit.round is some(number) {
    return_to(visit.week, :round(number))
  } else if game.current.is_overtime() {
    return_to(game.career.week, :round(game.career.round))
  }

  if is_at_link() { follow_link(left?.week else game.week_number) }
  history.note_visit()
}

fn return_to(week: WeekNumber, destination: Destination) {
  open(week, destination)
  typing.focus_field()
}

fn is_at_link() -> Bool {
  ["secret", "seed", "to"].any(name => router.query(name) is not none)
}

// Only the address remembers a memo's seed.
fn follow_link(week: WeekNumber) {
  (secret, name) = (router.query("secret"), router.query("to"))
  own_secret.fill_in(secret else "", Colleague.named(name else ""))
  link = read_link(secret, router.query("seed"), name) catch e { return own_secret.refuse(e) }
  job = draft(link) else return
  return_to(week, :overtime(job))
  router.replace(link.address())
}

// Composes a link's memo, and closes the form. If there's no memo, the form is open to say why.
fn draft(link: Link) -> Job? {
  job = overtime(link.secrets, link.seed, to: link.to) catch e {
    own_secret.refuse(e)
    return none
  }

  own_secret.close_form()
  job
}
