// The job that's being played, and the player's work on it.
import storage
import extra/undo
import ./attempt { Attempt, Hint }
import ./clues { clues_for }
import ./job { Job, workday }
import ./progress { Progress }
import ./report { Report }
import ./sound
import ./week { RoundNumber, WeekNumber }

live saved = storage.slot("progress", Progress())
pub live career = @saved.value

// These start from what's saved, and don't follow it, so each tab stays on its own memo.
pub var week_number: WeekNumber = @career.week
pub var current: Job = workday(@career.week, @career.round)
pub var attempt: Attempt = @career.resume(@current)

// The machines are drawn from the job, and it's the attempt that's judged.
tested claim @attempt.assignment == @current.assignment

// A hint shows until the wording changes.
pub var hint: Hint? = none
var history = undo.History<List<Int>>.new()

// This is set while the replies to a fax are showing.
pub var sent: Report? = none
pub var is_clocked_out = false

pub live leads = clues_for(@attempt.memo, @attempt.assignment.orders)
pub live can_undo = @history.can_undo()

pub fn open_round(week: WeekNumber, number: RoundNumber) {
  @week_number = week
  @saved.change(it => (it.week, it.round) = (week, number))
  open(workday(week, number))
}

pub fn open(next: Job) {
  @current = next
  @attempt = @career.resume(next)
  @hint = none
  put_replies_away()
  @history.clear()
}

pub fn substitute(at: Int, pick: Int) {
  before = copy @attempt.memo.picks
  @attempt.substitute(at, pick)
  note_change(before)
}

pub fn start_over() {
  before = copy @attempt.memo.picks
  @attempt.reword(copy @attempt.assignment.draft.picks)
  note_change(before)
}

fn note_change(before: [Int]) {
  if @attempt.memo.picks == before { return }
  @history.record(before)
  sound.play_printing()
  @hint = none
  save()
}

pub fn take_back() {
  var picks = copy @attempt.memo.picks
  if not @history.undo(edit picks) { return }
  @attempt.reword(picks)
  @hint = none
  save()
}

pub fn ask_for_hint() {
  (name, latest) = (copy @current.key, copy @attempt)
  (@attempt, @hint) = @saved.change(it => it.give_hint(name, latest))
}

pub fn send() {
  (name, latest) = (copy @current.key, copy @attempt)
  @sent = @saved.change(it => it.send(name, latest))
  sound.play_handshake()
}

pub fn put_replies_away() { (@sent, @is_clocked_out) = (none, false) }

pub fn clock_out() { (@sent, @is_clocked_out) = (none, true) }

fn save() {
  (name, latest) = (copy @current.key, copy @attempt)
  @saved.change(it => it.keep(name, latest))
}
