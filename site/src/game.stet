// The round that's being played, and the player's work on it.
import ./attempt { Attempt }
import ./week { Round }

pub var round: Round = week.round(1)
pub var attempt = Attempt(week.assignment_for(1, 1))

pub fn substitute(at: Int, pick: Int) { @attempt.substitute(at, pick) }
