// The note that sets the round, and the buttons beside it.
import browser
import icons { Icon }
import router
import widgets/toasts
import ./game
import ./order { delivers }
import ./progress { Progress }
import ./proofreader { Setting }
import ./typing

pub view Note() {
  <aside class="note">
    <h2>"{game.current.round.day}, {game.current.round.time}"</h2>
    <p>{game.current.round.note}</p>
    if game.current.is_overtime() {
      <button class="link" on.click={copy_link()}>"Copy a link to this memo"</button>
    }
  </aside>
}

action copy_link() {
  skip if running

  if await Clipboard.write("{window.origin}{router.url}") {
    toasts.show("Link copied. Whoever opens it gets this same memo to reword.", kind: :success)
  } else {
    toasts.show("This browser wouldn't copy it. The link is in the address bar.", kind: :error)
  }
}

pub view Controls() {
  <section class="controls" aria-label="Controls">
    <p class="score">
      <span>"Changes " <b>"{game.attempt.changes()}"</b></span>
      <span>"Par " <b>"{game.attempt.assignment.par()}"</b></span>
    </p>
    <div class="buttons">
      <button disabled={not game.can_undo} on.click={game.take_back()}>
        <Icon name={icons.undo_2}/>"Undo"
      </button>
      <button disabled={game.attempt.changes() == 0} on.click={game.start_over()}>
        <Icon name={icons.rotate_ccw}/>"Start over"
      </button>
      <button disabled={game.attempt.is_solved()} on.click={show_hint()}>
        <Icon name={icons.lightbulb}/>"Hint"
      </button>
    </div>
    // A press leaves the focus alone, since the field drops the phrase that's being tried as it
    // blurs.
    <button
      class="send"
      class.ready={delivers(typing.preview, game.attempt.assignment.orders)}
      on.mousedown.prevent={}
      on.click={typing.send()}
    >
      <Icon name={icons.send}/>"Send fax"
    </button>
    <ProofreaderSwitch/>
  </section>
}

view ProofreaderSwitch() {
  // It never moves the focus, and never saves a wording, a star or a hint.
  claim never uses Window.focus
  claim never uses Progress.keep
  claim never uses Progress.send
  claim never uses Progress.give_hint

  <div class="proofreader">
    <label for="proofreader">"Proofreader"</label>
    <select id="proofreader" value={game.setting} on.change={game.choose_setting(value)}>
      for setting in Setting.all { <option value={setting.name}>{setting.label}</option> }
    </select>
    <p role="status">
      if game.setting != game.setting_at_work { "Deliver this memo first to proofread for par." }
    </p>
  </div>
}

fn show_hint() {
  game.ask_for_hint()
  if game.hint is some(hint) {
    typing.select(hint.place)
    Window.scroll_into_view("hint")
  }
}
