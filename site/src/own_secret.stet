// The form for hiding a secret of one's own, and the links that lead to such a memo.
import browser
import icons { Icon }
import router
import widgets/dialog
import widgets/toasts
import ./game
import ./history { Visit }
import ./link { Link, read_link, read_secrets }
import ./office { Colleague }
import ./overtime { overtime }
import ./problem { Problem }
import ./typing

const seed_count = 1_000_000

var is_open = false
var typed = ""
var addressee: Colleague? = none  // It's none for Anyone.
var problem: Problem? = none

// Two steps can have one address, so this listens for Back and Forward themselves.
task follow_history {
  arrive(history.last_visit_at_load())
  loop {
    await Window.wait_for(["popstate"])
    arrive(history.last_visit())
  }
}

// Opens what this step was showing when it was left, or else what a reload would.
fn arrive(left: Visit?) {
  if left is some(visit) and visit.round is some(number) {
    game.open_round(visit.week, number)
    typing.select(0)
  } else if game.current.number is none {
    game.open_round(game.career.week, game.career.round)
    typing.select(0)
  }

  if is_at_link() { follow_link() }
  if left is some(visit) { game.show_week_in_overtime(visit.week) }
  history.note_visit()
}

// Only the address remembers a memo's seed.
fn follow_link() {
  (secret, name) = (router.query("secret"), router.query("to"))
  @typed = secret else ""
  @addressee = Colleague.named(name else "")
  link = read_link(secret, router.query("seed"), name) catch e { return refuse(e) }
  if start(link) { router.replace(link.address()) }
}

pub fn is_at_link() -> Bool {
  ["secret", "seed", "to"].any(name => router.query(name) is not none)
}

fn refuse(why: Problem) { (@is_open, @problem) = (true, why) }

// Returns false if the secret can't be hidden, and leaves the form open to say why.
fn start(link: Link) -> Bool {
  job = overtime(link.secrets, link.seed, to: link.to) catch e {
    refuse(e)
    return false
  }

  @is_open = false
  game.open(job)
  typing.select(0)
  true
}

action submit() {
  skip if running

  // The search can take a moment, so the button gets a chance to say so first.
  await sleep(50ms)
  if not @is_open { return }
  secrets = read_secrets(@typed) catch e { return refuse(e) }
  link = Link { secrets, seed: u32(Random.below(seed_count)), to: @addressee }
  if start(link) {
    router.step(link.address())
    history.note_visit()
  }
}

pub fn open_form() { (@is_open, @problem) = (true, none) }

pub action copy_link() {
  skip if running

  if await Clipboard.write("{window.origin}{router.url}") {
    toasts.show("Link copied. Whoever opens it gets this same memo to reword.", kind: :success)
  } else {
    toasts.show("This browser wouldn't copy it. The link is in the address bar.", kind: :error)
  }
}

pub view OwnSecretForm() {
  if not @is_open { return }
  <dialog.Dialog aria-label="Hide your own secret" on.close={@is_open = false}>
    <form on.submit={submit()}>
      <h2>"Hide your own secret"</h2>
      <p>"You get a new memo that can spell it, and a link for challenging a friend."</p>
      <label>
        "Secret"
        <input
          autofocus
          autocomplete="off"
          spellcheck="false"
          maxlength="40"
          placeholder="PIZZA PARTY"
          value={edit @typed}
          on.input={@problem = none}
        />
        <small>
          "One word of 2 to 8 letters, or two with the same first letter for two machines."
        </small>
      </label>
      <label>
        "Send to"
        <select value={edit @addressee} on.change={@problem = none}>
          <option value="">"Anyone"</option>
          for colleague in Colleague.all {
            <option value={colleague.name}>{colleague.first_name}</option>
          }
        </select>
      </label>
      if @problem is some(found) { <p class="alert danger" role="alert">{found.message()}</p> }
      <footer>
        <button type="button" on.click={@is_open = false}>"Cancel"</button>
        <button class="primary">
          <Icon name={icons.file_text}/>
          if submit.running { "Drafting…" } else { "Draft a memo" }
        </button>
      </footer>
    </form>
  </dialog.Dialog>
}
