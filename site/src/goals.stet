// Which beginnings of a memo can still be finished. A goal is a wording that delivers on every
// machine, and a lead-in is the picks for a memo's first few places.
//
// The page asks about each phrase that's tried, so the searching is done once for each memo. It
// goes forward to see where the print heads can get to, and then back to see which of those lead
// on.
import ./memo { Memo, distance, is_a_wording }
import ./order { Order, margin_only_grows, solves }
import ./search {
  Head, Route, Search, finishes_when_delivered, has_every_line, heads_after, heads_count_lines,
  heads_for, is_finished, is_sound, keeps_up, lists_its_picks, print_lead_in, print_on_all,
  stays_sound,
}

part proofs/goals

// If there's a par, a goal differs from the draft in no more places than that.
pub data Aim { draft: Memo, orders: List<Order>, par: Int? }

pub spec fn Aim.is_goal(self, wording: Memo) -> Bool {
  solves(wording, @draft, @orders)
    and if @par is some(par) { distance(@draft.picks, wording.picks) <= par }
}

pub spec fn Aim.has_goal_with(self, lead_in: [Int]) -> Bool {
  any goal: Memo { @is_goal(goal) and lead_in.is_prefix_of(goal.picks) }
}

// Whether this place holds the line's first word in some goal that keeps the settled part.
pub spec fn Aim.can_begin(self, order: Order, line: Int, at: Int, settled: [Int]) -> Bool {
  any goal: Memo {
    @is_goal(goal) and settled.is_prefix_of(goal.picks) and order.begins_line(goal, line, at)
  }
}

// The fewest further changes that deliver from these heads. Those that can't deliver are left out.
type ChangesLeft = Map<List<Head>, Int>

// There's a table for each length of lead-in, from no places to all of them.
pub type Goals { pub readonly aim: Aim, tables: List<ChangesLeft> }
  claim @tables.size == @aim.draft.places.size + 1
  claim every count, left in @tables {
    is_honest(@aim, count, left) and is_complete(@aim, count, left)
  }

pub fn Goals.new(aim: Aim) -> Goals {
  claim result.aim == aim

  var search = Search(aim.orders), reached = List<List<List<Head>>>()
  for at, place in aim.draft.places {
    invariant reached.size == at and search.orders == aim.orders
    invariant every count, found in reached { has_every_goal(aim, count, found) }
    invariant every rival: Memo {
      if rival.places == aim.draft.places { keeps_up(search, aim.draft, rival, at) }
    }

    prove has_every_goal(aim, at, search.routes.keys())
    reached.push(search.routes.keys())
    search.advance(place, aim.draft.picks[at])
  }

  var tables = List.filled(reached.size + 1, last_table(aim, search.routes.keys()))
  for at in reverse 0..reached.size {
    invariant every count in at..tables.size {
      is_honest(aim, count, tables[count]) and is_complete(aim, count, tables[count])
    }

    tables[at] = table_at(aim, at, reached[at], tables[at + 1])
  }

  Goals { aim, tables }
}

fn last_table(aim: Aim, reached: [List<Head>]) -> ChangesLeft {
  spec count = aim.draft.places.size
  proved require has_every_goal(aim, count, reached)
  claim is_honest(aim, count, result) and is_complete(aim, count, result)

  var found = ChangesLeft()
  for heads in reached {
    if has_every_line(aim.orders, heads) { found[heads] = 0 }
  }

  proof ends_well(aim, reached, found)
  found
}

fn table_at(aim: Aim, at: Int, reached: [List<Head>], next: ChangesLeft) -> ChangesLeft {
  proved require 0 <= at < aim.draft.places.size and has_every_goal(aim, at, reached)
  proved require is_honest(aim, at + 1, next) and is_complete(aim, at + 1, next)
  claim is_honest(aim, at, result) and is_complete(aim, at, result)

  var found = ChangesLeft()
  for i, heads in reached {
    invariant every done in reached[..i] { is_unbeaten(aim, at, done, next, found.get(done)) }

    if fewest_changes(aim, at, heads, next) is some(changes) { found[heads] = changes }
  }

  proof stays_honest(aim, at, found, next)
  proof stays_complete(aim, at, reached, found, next)
  found
}

fn fewest_changes(aim: Aim, at: Int, heads: [Head], next: ChangesLeft) -> Int? {
  proved require 0 <= at < aim.draft.places.size
  require heads.size == aim.orders.size
  claim if result is some(changes) { can_go_on(aim, at, heads, next, changes) }
  claim is_unbeaten(aim, at, heads, next, result)

  var fewest: Int? = none
  for pick, phrase in aim.draft.places[at].phrases {
    moved = print_on_all(aim.orders, heads, phrase) else continue
    later = next.get(moved) else continue
    changes = later + Int(pick != aim.draft.picks[at])
    fewest = min(changes, fewest else changes)
  }

  fewest
}

pub fn Goals.can_keep(self, lead_in: [Int]) -> Bool {
  claim result == @aim.has_goal_with(lead_in)

  proof looks_up(self, lead_in)
  heads = print_lead_in(@aim.orders, @aim.draft.places, lead_in) else return false
  @can_finish(lead_in.size, heads, @aim.draft.changes_in(lead_in))
}

// The places after the settled part that can hold the first word of a machine's line.
pub fn Goals.places_to_begin(self, machine: Int, line: Int, settled: [Int]) -> List<Int> {
  require 0 <= machine < @aim.orders.size
  spec order = @aim.orders[machine]
  claim every at in result { @aim.can_begin(order, line, at, settled) }
  claim every at in settled.size..@aim.draft.places.size {
    if @aim.can_begin(order, line, at, settled) { result.has(at) }
  }

  draft = @aim.draft
  proof looks_up(self, settled)
  start = print_lead_in(@aim.orders, draft.places, settled) else return []
  so_far = Route { picks: settled, changes: draft.changes_in(settled) }
  var search = Search.resumed(@aim.orders, start, so_far), places = List<Int>()
  spec resumed = search
  search.stop_at_line(machine, line)
  proof stops_no_goal(@aim, resumed, search, machine, line, settled, settled.size, settled.size)
  for at in settled.size..draft.places.size {
    invariant every heads, _ in search.routes { heads[machine].lines <= line }
    invariant search.orders == @aim.orders and is_sound(search, draft, at)
    invariant every _, route in search.routes { settled.is_prefix_of(route.picks) }
    invariant follows_goals(@aim, search, order, line, settled, at, at)
    invariant every found in places { @aim.can_begin(order, line, found, settled) }
    invariant every done in settled.size..at {
      if @aim.can_begin(order, line, done, settled) { places.has(done) }
    }

    spec before = search
    search.advance(draft.places[at], draft.picks[at])
    proof stays_sound(before, search, draft, at)
    prove every _, route in search.routes { settled.is_prefix_of(route.picks) }
    prove every _, route in search.routes { is_short_of(@aim, route.picks[..at], machine, line) }
    prove follows_goals(@aim, search, order, line, settled, at, at + 1)

    // No route had begun the line before this place, so one that has now began it here.
    proof finds_only_starts(self, search, machine, line, at, settled)
    proof finds_every_start(self, search, machine, line, at, settled)
    can_begin = search.routes.any(
      (heads, route) => heads[machine].lines > line and @can_finish(at + 1, heads, route.changes)
    )
    prove can_begin == has_begun(self, search, machine, line, at + 1)
    if can_begin { places.push(at) }

    spec advanced = search
    search.stop_at_line(machine, line)
    proof stops_no_goal(@aim, advanced, search, machine, line, settled, at, at + 1)
  }

  places
}

// Whether a goal goes on from the first `count` places, given their heads and their changes.
fn Goals.can_finish(self, count: Int, heads: List<Head>, changes: Int) -> Bool {
  left = @tables[count].get(heads) else return false
  par = @aim.par else return true
  changes + left <= par
}
