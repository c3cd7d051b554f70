// The round that's being played, and the player's work on it.
import extra/undo
import ./attempt { Attempt, Hint }
import ./clues { clues_for }
import ./report { Report }
import ./week { Round }

pub var round: Round = week.round(1)
pub var attempt = Attempt(week.assignment_for(1, 1))

// A hint shows until the wording changes.
pub var hint: Hint? = none
var history = undo.History<List<Int>>.new()

// This is set while the replies to a fax are showing.
pub var sent: Report? = none

pub live leads = clues_for(@attempt.memo, @attempt.assignment.orders)
pub live can_undo = @history.can_undo()

pub fn substitute(at: Int, pick: Int) {
  before = copy @attempt.memo.picks
  @attempt.substitute(at, pick)
  note_change(before)
}

pub fn start_over() {
  before = copy @attempt.memo.picks
  @attempt.reword(copy @attempt.assignment.draft.picks)
  note_change(before)
}

fn note_change(before: [Int]) {
  if @attempt.memo.picks == before { return }
  @history.record(before)
  @hint = none
}

pub fn take_back() {
  var picks = copy @attempt.memo.picks
  if not @history.undo(edit picks) { return }
  @attempt.reword(picks)
  @hint = none
}

pub fn ask_for_hint() { @hint = @attempt.take_hint() }

pub fn send() { @sent = Report.of(@attempt) }

pub fn put_replies_away() { @sent = none }
