// The form for hiding a secret of one's own. It's also where a link that's refused says why.
import icons { Icon }
import widgets/dialog
import ./link { Link, read_secrets }
import ./office { Colleague }
import ./problem { Problem }

const seed_count = 1_000_000

var is_open = false
var typed = ""
var addressee: Colleague? = none  // It's none for Anyone.
var problem: Problem? = none

pub fn open_form() { (@is_open, @problem) = (true, none) }

pub fn close_form() { @is_open = false }

pub fn fill_in(secret: Str, to: Colleague?) { (@typed, @addressee) = (secret, to) }

pub fn refuse(why: Problem) { (@is_open, @problem) = (true, why) }

// Whoever hears `on.draft` either closes the form or refuses the secret.
pub view OwnSecretForm(on.draft: Link) {
  action submit() {
    skip if running

    // The search can take a moment, so the button gets a chance to say so first.
    await sleep(50ms)
    if not @is_open { return }
    secrets = read_secrets(@typed) catch e { return refuse(e) }
    await on.draft(Link { secrets, seed: u32(Random.below(seed_count)), to: @addressee })
  }

  if not @is_open { return }
  <dialog.Dialog aria-label="Hide your own secret" on.close={close_form()}>
    <form on.submit={submit()}>
      <h2>"Hide your own secret"</h2>
      <p>"You get a new memo that can spell it, and a link for challenging a friend."</p>
      <label>
        "Secret"
        <input
          autofocus
          autocomplete="off"
          spellcheck="false"
          maxlength="40"
          placeholder="PIZZA PARTY"
          value={edit @typed}
          on.input={@problem = none}
        />
        <small>
          "One word of 2 to 8 letters, or two with the same first letter for two machines."
        </small>
      </label>
      <label>
        "Send to"
        <select value={edit @addressee} on.change={@problem = none}>
          <option value="">"Anyone"</option>
          for colleague in Colleague.all {
            <option value={colleague.name}>{colleague.first_name}</option>
          }
        </select>
      </label>
      if @problem is some(found) { <p class="alert danger" role="alert">{found.message()}</p> }
      <footer>
        <button type="button" on.click={close_form()}>"Cancel"</button>
        <button class="primary">
          <Icon name={icons.file_text}/>
          if submit.running { "Drafting…" } else { "Draft a memo" }
        </button>
      </footer>
    </form>
  </dialog.Dialog>
}
