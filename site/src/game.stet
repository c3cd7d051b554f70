// The job that's being played, and the player's work on it.
import storage
import extra/undo
import ./attempt { Attempt, Hint }
import ./job { Job, workday }
import ./memo { Memo }
import ./progress { Progress }
import ./proofreader { Proofreader, Setting, at_work }
import ./report { Report }
import ./sound
import ./week { RoundNumber, WeekNumber }

live saved = storage.slot(
  "progress",
  Progress(),
  from_text: Progress.salvage,
  on.outside_change: follow_other_tab(),
)

pub live career = @saved.value

// This reads the same text without salvaging it, and is never written to.
live strictly_read = storage.slot("progress", Progress())
pub live is_save_damaged = @strictly_read.is_unreadable

// Each tab stays on its own memo, and only that memo's wording follows what's saved.
pub var week_number: WeekNumber = @career.week
pub var current: Job = workday(@career.week, @career.round)
pub var attempt: Attempt = @career.resume(@current)

// The machines are drawn from the job, and it's the attempt that's judged.
tested claim @attempt.assignment == @current.assignment

// A hint shows until the wording changes.
pub var hint: Hint? = none
var undo_steps = undo.History<List<Int>>.new()

pub data Sent { attempt: Attempt, report: Report }

// This is set while the replies to a fax are showing.
pub var sent: Sent? = none
pub var is_clocked_out = false

// The setting has a slot of its own, so that damage to it or to the progress spares the other.
live saved_setting = storage.slot("proofreader", Setting.dead_ends, from_text: Setting.salvage)
pub live setting = @saved_setting.value
pub live setting_at_work = at_work(@setting, @career.stars(@current.keys))
pub live reader = Proofreader(@current.assignment, @setting_at_work)

// Both machines may want the same letter from one place.
pub live pink = Set.of(@reader.mark_up(@attempt.memo).flat_map(markup => markup.pink))
pub live can_undo = @undo_steps.can_undo()

pub fn choose_setting(chosen: Setting) { @saved_setting.set(chosen) }

pub fn open_round(week: WeekNumber, number: RoundNumber) {
  catch_up()
  is_open = @week_number == week and @current.number == number
  @week_number = week
  @saved.change(it => (it.week, it.round) = (week, number))
  if not is_open { open(workday(week, number)) }
}

// The week is only for the time card to show.
pub fn open_overtime(week: WeekNumber, job: Job) {
  @week_number = week
  open(job)
}

fn open(next: Job) {
  @current = next
  @attempt = @career.resume(next)
  @hint = none
  put_replies_away()
  @undo_steps.clear()
}

// A hint, the replies and the steps to undo were all for the wording that has been replaced.
fn follow_other_tab() {
  if @career.resume(@current).memo != @attempt.memo { open(copy @current) }
}

// A tab that was frozen hasn't heard of the latest save, so each move begins by looking for one.
fn catch_up() {
  @saved.read_again()
  @strictly_read.read_again()
  @saved_setting.read_again()

  // The move's save will replace the text, and a slot only puts one aside if it could read nothing.
  if @is_save_damaged {
    _ = Storage.set(:local, "progress.unread", Storage.get(:local, "progress"))
  }
}

pub fn substitute(at: Int, pick: Int) {
  catch_up()
  before = copy @attempt.memo.picks
  @attempt.substitute(at, pick)
  note_change(before)
}

pub fn start_over() {
  catch_up()
  before = copy @attempt.memo.picks
  @attempt.reword(copy @attempt.assignment.draft.picks)
  note_change(before)
}

fn note_change(before: [Int]) {
  if @attempt.memo.picks == before { return }
  @undo_steps.record(before)
  sound.play_printing()
  @hint = none
  save()
}

pub fn take_back() {
  catch_up()
  var picks = copy @attempt.memo.picks
  if not @undo_steps.undo(edit picks) { return }
  @attempt.reword(picks)
  @hint = none
  save()
}

pub fn ask_for_hint() {
  catch_up()
  (keys, latest) = (copy @current.keys, copy @attempt)
  (@attempt, @hint) = @saved.change(it => it.give_hint(keys, latest))
}

// It's the paper that goes, even if catching up then gives this tab another wording.
pub fn send(paper: Memo) {
  catch_up()
  keys = copy @current.keys
  faxed = Attempt.resumed(@attempt.assignment, paper.picks, @attempt.has_had_hint)
  @sent = Sent { attempt: faxed, report: @saved.change(it => it.send(keys, faxed)) }
  sound.play_handshake()
}

pub fn put_replies_away() { (@sent, @is_clocked_out) = (none, false) }

pub fn clock_out() { (@sent, @is_clocked_out) = (none, true) }

fn save() {
  (keys, latest) = (copy @current.keys, copy @attempt)
  @saved.change(it => it.keep(keys, latest))
}
