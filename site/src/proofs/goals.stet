// Why the tables say exactly which lead-ins a goal has.
//
// Each entry is borne out by a real solution (is_honest), and each solution passes through an entry
// that's as cheap (is_complete). Nothing here runs.
part of goals

// Some solution has this lead-in, and no more than so many changes.
spec fn can_deliver(aim: Aim, lead_in: [Int], changes: Int) -> Bool {
  any goal: Memo {
    solves(goal, aim.draft, aim.orders)
      and lead_in.is_prefix_of(goal.picks)
      and distance(aim.draft.picks, goal.picks) <= changes
  }
}

// What a table says that a solution with this lead-in takes, counting the lead-in's own changes.
spec fn forecast(aim: Aim, left: ChangesLeft, lead_in: [Int]) -> Int? {
  heads = try heads_for(aim.orders, aim.draft.places, lead_in)
  distance(aim.draft.picks, lead_in) + try left.get(heads)
}

spec data LeadIn { picks: [Int] }

spec fn is_honest(aim: Aim, count: Int, left: ChangesLeft) -> Bool {
  every lead_in: LeadIn {
    if lead_in.picks.size == count and forecast(aim, left, lead_in.picks) is some(changes) {
      can_deliver(aim, lead_in.picks, changes)
    }
  }
}

spec fn is_no_worse(changes: Int?, rival: Int?) -> Bool {
  most = rival else return true
  changes is some(count) and count <= most
}

spec fn is_complete(aim: Aim, count: Int, left: ChangesLeft) -> Bool {
  every goal: Memo {
    if solves(goal, aim.draft, aim.orders) and 0 <= count <= goal.picks.size {
      is_no_worse(forecast(aim, left, goal.picks[..count]), distance(aim.draft.picks, goal.picks))
    }
  }
}

// Each solution's first `count` places leave the heads at one of these.
spec fn has_every_goal(aim: Aim, count: Int, reached: [List<Head>]) -> Bool {
  every goal: Memo {
    if solves(goal, aim.draft, aim.orders)
        and 0 <= count <= goal.picks.size
        and heads_for(aim.orders, aim.draft.places, goal.picks[..count]) is some(heads) {
      reached.has(heads)
    }
  }
}

// The fewest changes that deliver from these heads, by way of this pick.
spec fn changes_by(aim: Aim, at: Int, heads: [Head], next: ChangesLeft, pick: Int) -> Int? {
  place = try aim.draft.places.get(at)
  moved = try heads_after(aim.orders, heads, try place.phrases.get(pick))
  Int(pick != aim.draft.picks[at]) + try next.get(moved)
}

spec fn can_go_on(aim: Aim, at: Int, heads: [Head], next: ChangesLeft, changes: Int) -> Bool {
  aim.draft.places.get(at) is some(place)
    and any pick in 0..place.phrases.size { changes_by(aim, at, heads, next, pick) == changes }
}

spec fn is_unbeaten(aim: Aim, at: Int, heads: [Head], next: ChangesLeft, changes: Int?) -> Bool {
  aim.draft.places.get(at) is some(place) and every pick in 0..place.phrases.size {
    is_no_worse(changes, changes_by(aim, at, heads, next, pick))
  }
}

proof fn one_more_pick(aim: Aim, picks: [Int], pick: Int) {
  require picks.size < aim.draft.places.size
  require 0 <= pick < aim.draft.places[picks.size].phrases.size
  claim distance(aim.draft.picks, picks + [pick])
    == distance(aim.draft.picks, picks) + Int(pick != aim.draft.picks[picks.size])
  claim if heads_for(aim.orders, aim.draft.places, picks) is some(heads) {
    heads_for(aim.orders, aim.draft.places, picks + [pick])
      == heads_after(aim.orders, heads, aim.draft.places[picks.size].phrases[pick])
  } else {
    heads_for(aim.orders, aim.draft.places, picks + [pick]) is none
  }
}

proof fn whole_lead_in_delivers(aim: Aim, picks: [Int]) {
  require picks.size == aim.draft.places.size
  require heads_for(aim.orders, aim.draft.places, picks) is some(heads)
    and is_finished(aim.orders, heads)
  claim can_deliver(aim, picks, distance(aim.draft.picks, picks))

  lists_its_picks(aim.orders, aim.draft.places, picks)
  is_a_wording(aim.draft, picks)
  prove every goal: Memo {
    if goal.places == aim.draft.places and goal.picks == picks {
      solves(goal, aim.draft, aim.orders)
    }
  } by {
    finishes_when_delivered(goal, aim.orders)
  }
}

proof fn ends_well(aim: Aim, reached: [List<Head>], left: ChangesLeft) {
  spec count = aim.draft.places.size

  require has_every_goal(aim, count, reached)
  require every heads, changes in left { is_finished(aim.orders, heads) and changes == 0 }
  require every heads in reached {
    if is_finished(aim.orders, heads) { left.has(heads) }
  }

  claim is_honest(aim, count, left) and is_complete(aim, count, left)

  prove every lead_in: LeadIn {
    if lead_in.picks.size == count and forecast(aim, left, lead_in.picks) is some(changes) {
      can_deliver(aim, lead_in.picks, changes)
    }
  } by {
    whole_lead_in_delivers(aim, lead_in.picks)
  }

  prove every goal: Memo {
    if solves(goal, aim.draft, aim.orders) {
      forecast(aim, left, goal.picks[..count]) == distance(aim.draft.picks, goal.picks)
    }
  } by {
    finishes_when_delivered(goal, aim.orders)
  }
}

proof fn goes_on(aim: Aim, picks: [Int], next: ChangesLeft, heads: [Head], later: Int) {
  spec at = picks.size

  require at < aim.draft.places.size and heads_for(aim.orders, aim.draft.places, picks) == heads
  require is_honest(aim, at + 1, next) and can_go_on(aim, at, heads, next, later)

  spec changes = distance(aim.draft.picks, picks) + later
  claim can_deliver(aim, picks, changes)

  prove every pick in 0..aim.draft.places[at].phrases.size {
    if changes_by(aim, at, heads, next, pick) == later { can_deliver(aim, picks, changes) }
  } by {
    one_more_pick(aim, picks, pick)
  }
}

proof fn stays_honest(aim: Aim, at: Int, left: ChangesLeft, next: ChangesLeft) {
  require 0 <= at < aim.draft.places.size and is_honest(aim, at + 1, next)
  require every heads, changes in left { can_go_on(aim, at, heads, next, changes) }
  claim is_honest(aim, at, left)

  prove every lead_in: LeadIn {
    if lead_in.picks.size == at and forecast(aim, left, lead_in.picks) is some(changes) {
      can_deliver(aim, lead_in.picks, changes)
    }
  } by {
    if heads_for(aim.orders, aim.draft.places, lead_in.picks) is some(heads)
        and left.get(heads) is some(later) {
      goes_on(aim, lead_in.picks, next, heads, later)
    }
  }
}

proof fn stays_complete(
  aim: Aim,
  at: Int,
  reached: [List<Head>],
  left: ChangesLeft,
  next: ChangesLeft,
) {
  require 0 <= at < aim.draft.places.size and is_complete(aim, at + 1, next)
  require has_every_goal(aim, at, reached)
  require every heads in reached { is_unbeaten(aim, at, heads, next, left.get(heads)) }
  claim is_complete(aim, at, left)

  prove every goal: Memo {
    if solves(goal, aim.draft, aim.orders) {
      is_no_worse(forecast(aim, left, goal.picks[..at]), distance(aim.draft.picks, goal.picks))
    }
  } by {
    one_more_pick(aim, goal.picks[..at], goal.picks[at])
    prove goal.picks[..at + 1] == goal.picks[..at] + [goal.picks[at]]
    if heads_for(aim.orders, aim.draft.places, goal.picks[..at]) is some(heads) {
      prove reached.has(heads)
      prove is_unbeaten(aim, at, heads, next, left.get(heads))
    }
  }
}

proof fn looks_up(goals: Goals, picks: [Int]) {
  spec aim = goals.aim
  claim aim.has_goal_with(picks)
    == (goals.tables.get(picks.size) is some(left)
      and forecast(aim, left, picks) is some(changes)
      and is_no_worse(changes, aim.par))
}

// After `count` places, the search keeps up with each goal that keeps the settled part, unless its
// first `early` places have already begun the line.
spec fn follows_goals(
  aim: Aim,
  search: Search,
  order: Order,
  line: Int,
  settled: [Int],
  early: Int,
  count: Int,
) -> Bool {
  0 <= early <= aim.draft.places.size and every goal: Memo {
    if goal.places == aim.draft.places
        and settled.is_prefix_of(goal.picks)
        and order.lines_begun(goal, early) <= line {
      keeps_up(search, aim.draft, goal, count)
    }
  }
}

spec fn is_short_of(aim: Aim, picks: [Int], machine: Int, line: Int) -> Bool {
  heads_for(aim.orders, aim.draft.places, picks) is some(heads)
    and heads.get(machine) is some(head)
    and head.lines <= line
}

// Some route has begun the line, and a goal goes on from it.
spec fn has_begun(goals: Goals, search: Search, machine: Int, line: Int, count: Int) -> Bool {
  0 <= machine < search.orders.size
    and 0 <= count < goals.tables.size
    and any heads, route in search.routes {
      heads[machine].lines > line
        and goals.tables[count].get(heads) is some(left)
        and is_no_worse(route.changes + left, goals.aim.par)
    }
}

proof fn stops_no_goal(
  aim: Aim,
  before: Search,
  after: Search,
  machine: Int,
  line: Int,
  settled: [Int],
  early: Int,
  count: Int,
) {
  require 0 <= machine < aim.orders.size and 0 <= early <= count <= aim.draft.places.size

  spec order = aim.orders[machine]

  require before.orders == aim.orders and after.orders == aim.orders
  require follows_goals(aim, before, order, line, settled, early, count)
  require every heads, route in before.routes {
    heads[machine].lines > line or after.routes.get(heads) == route
  }

  claim follows_goals(aim, after, order, line, settled, count, count)

  prove every goal: Memo {
    if goal.places == aim.draft.places
        and settled.is_prefix_of(goal.picks)
        and order.lines_begun(goal, count) <= line {
      keeps_up(after, aim.draft, goal, count)
    }
  } by {
    margin_only_grows(order, goal, early, count)
    heads_count_lines(goal, aim.orders, machine, count)
  }
}

proof fn route_begins_line(
  goals: Goals,
  picks: [Int],
  machine: Int,
  line: Int,
  at: Int,
  settled: [Int],
) {
  spec aim = goals.aim

  require 0 <= machine < aim.orders.size and 0 <= at < aim.draft.places.size
  require picks.size == at + 1 and settled.is_prefix_of(picks) and aim.has_goal_with(picks)
  require is_short_of(aim, picks[..at], machine, line)
  require heads_for(aim.orders, aim.draft.places, picks) is not none
    and not is_short_of(aim, picks, machine, line)

  claim aim.can_begin(aim.orders[machine], line, at, settled)

  prove every goal: Memo {
    if aim.is_goal(goal) and picks.is_prefix_of(goal.picks) {
      settled.is_prefix_of(goal.picks) and aim.orders[machine].begins_line(goal, line, at)
    }
  } by {
    // The goal hasn't begun the line before this place, and has begun it after.
    heads_count_lines(goal, aim.orders, machine, at)
    heads_count_lines(goal, aim.orders, machine, at + 1)
  }
}

proof fn finds_only_starts(
  goals: Goals,
  search: Search,
  machine: Int,
  line: Int,
  at: Int,
  settled: [Int],
) {
  spec aim = goals.aim

  require 0 <= machine < aim.orders.size and 0 <= at < aim.draft.places.size
  require search.orders == aim.orders and is_sound(search, aim.draft, at + 1)
  require every _, route in search.routes {
    settled.is_prefix_of(route.picks) and is_short_of(aim, route.picks[..at], machine, line)
  }

  claim if has_begun(goals, search, machine, line, at + 1) {
    aim.can_begin(aim.orders[machine], line, at, settled)
  }

  prove every heads, route in search.routes {
    if heads[machine].lines > line
        and goals.tables[at + 1].get(heads) is some(left)
        and is_no_worse(route.changes + left, aim.par) {
      aim.can_begin(aim.orders[machine], line, at, settled)
    }
  } by {
    route_begins_line(goals, route.picks, machine, line, at, settled)
  }
}

proof fn finds_every_start(
  goals: Goals,
  search: Search,
  machine: Int,
  line: Int,
  at: Int,
  settled: [Int],
) {
  spec aim = goals.aim

  require 0 <= machine < aim.orders.size and 0 <= at < aim.draft.places.size

  spec order = aim.orders[machine]

  require search.orders == aim.orders
    and follows_goals(aim, search, order, line, settled, at, at + 1)

  claim if aim.can_begin(order, line, at, settled) {
    has_begun(goals, search, machine, line, at + 1)
  }

  prove is_complete(aim, at + 1, goals.tables[at + 1])
  prove every goal: Memo {
    if aim.is_goal(goal)
        and settled.is_prefix_of(goal.picks)
        and order.begins_line(goal, line, at) {
      has_begun(goals, search, machine, line, at + 1)
    }
  } by {
    heads_count_lines(goal, aim.orders, machine, at + 1)
  }
}
