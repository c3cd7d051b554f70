// The round that's being played, and the player's work on it.
import ./attempt { Attempt }
import ./clues { clues_for }
import ./week { Round }

pub var round: Round = week.round(1)
pub var attempt = Attempt(week.assignment_for(1, 1))

pub live leads = clues_for(@attempt.memo, @attempt.assignment.orders)

pub fn substitute(at: Int, pick: Int) { @attempt.substitute(at, pick) }
