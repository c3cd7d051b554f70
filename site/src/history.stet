// What each step of this tab's history was showing. A link names its memo, but the weeks' memos all
// have one address, so the step itself has to say which it was.
import browser
import json { Json }
import ./game
import ./week { RoundNumber, WeekNumber }

// There's no round while a secret of one's own is open.
pub data Visit { week: WeekNumber, round: RoundNumber? = none }
pub Visit is Json

// The rest belongs to the router.
data State { visit: Visit? = none, rest: json.Unknown = json.Unknown.empty() }
State is Json

fn state() -> State {
  saved = window.history.state else return State {}
  json.try_decode<State>(saved.as_json()) else State {}
}

fn current_visit() -> Visit { Visit { week: game.week_number, round: game.current.number } }

// Call this once a memo is open and the address is settled, since a new address clears it.
pub fn note_visit() {
  noted = json.encode(State { ..state(), visit: current_visit() })

  // A browser refuses this if it's asked too often, as by a key that's held in the Week list.
  _ = window.history.replace_state(JsValue.of_json(noted), "") catch _ { return }
}

// As the page is left, the router saves its scroll over what was noted.
task note_again_on_leaving {
  window.on_beforeunload(_ => note_visit())
  window.on_pagehide(_ => note_visit())
  await until false
}

// What this step was showing when it was left. It's none for a new step.
pub fn last_visit() -> Visit? { state().visit }

// The same as the page loads, if that isn't open already. Back and Forward can load the page, and a
// reload starts as a new tab does.
pub fn last_visit_at_load() -> Visit? {
  visit = try last_visit()
  if visit == current_visit() { return none }
  load = window.performance.get_entries_by_type("navigation").first()
  if load?.as<PerformanceNavigationTiming>()?.type == :reload { none } else { visit }
}
