// Why the safe lines are just those that begin in the settled part.
//
// Two wordings with the same lead-in print it alike (prints_alike), so a line whose lead-in a goal
// has begins with that goal's letter, which is the right one. Nothing here runs.
part of proofreader

// Of the first `count` lines, each safe one begins in the first `size` places.
spec fn are_safe_within(aim: Aim, memo: Memo, order: Order, count: Int, size: Int) -> Bool {
  every line in 0..count {
    every at in 0..memo.places.size {
      if begins_safe_line(aim, memo, order, line, at) { at < size }
    }
  }
}

spec fn mark_given(memo: Memo, order: Order, line: Int, settled: Int) -> Mark {
  if not has_right_letter(memo, order, line) { return :wrong }
  if any at in 0..settled { order.begins_line(memo, line, at) } { :safe } else { :dead_end }
}

spec fn only_safe_lines_begin_in(aim: Aim, order: Order, marks: [Mark], settled: [Int]) -> Bool {
  every line, mark in marks {
    every at in 0..settled.size {
      if aim.can_begin(order, line, at, settled) { mark == :safe }
    }
  }
}

proof fn prints_alike(memo: Memo, other: Memo, count: Int) {
  require memo.places == other.places and 0 <= count <= memo.places.size
  require every at in 0..count { memo.picks[at] == other.picks[at] }
  claim memo.words_before(count) == other.words_before(count)

  if count > 0 { prints_alike(memo, other, count - 1) }
}

proof fn kept_lines_are_right(aim: Aim, memo: Memo, machine: Int, line: Int, at: Int) {
  require memo.places == aim.draft.places and 0 <= machine < aim.orders.size

  spec order = aim.orders[machine]

  require order.begins_line(memo, line, at)

  claim if aim.has_goal_with(memo.picks[..at + 1]) {
    begins_safe_line(aim, memo, order, line, at) and ends_safe_lead_in(aim, memo, at)
  }

  prove every goal: Memo {
    if aim.is_goal(goal) and memo.picks[..at + 1].is_prefix_of(goal.picks) {
      has_right_letter(memo, order, line)
    }
  } by {
    prints_alike(memo, goal, at + 1)
    margin_only_grows(order, memo, at + 1, memo.places.size)
    margin_only_grows(order, goal, at + 1, memo.places.size)
  }
}

proof fn safe_when_settled(aim: Aim, memo: Memo, machine: Int, line: Int, settled: Int) {
  require 0 <= machine < aim.orders.size and is_settled_size(aim, memo, settled)

  spec order = aim.orders[machine]
  claim mark_given(memo, order, line, settled) == mark_due(aim, memo, order, line)

  // The goal that has the settled part has each shorter lead-in too.
  prove every at in 0..settled { aim.has_goal_with(memo.picks[..at + 1]) }
}

proof fn goal_begins_settled_line(
  aim: Aim,
  memo: Memo,
  machine: Int,
  line: Int,
  at: Int,
  settled: Int,
) {
  require memo.places == aim.draft.places and 0 <= machine < aim.orders.size

  spec order = aim.orders[machine]

  require 0 <= at < settled <= memo.places.size
    and aim.can_begin(order, line, at, memo.picks[..settled])

  claim mark_given(memo, order, line, settled) == :safe

  prove every goal: Memo {
    if aim.is_goal(goal)
        and memo.picks[..settled].is_prefix_of(goal.picks)
        and order.begins_line(goal, line, at) {
      order.begins_line(memo, line, at) and memo.picks[..at + 1].is_prefix_of(goal.picks)
    }
  } by {
    prints_alike(memo, goal, at)
    prints_alike(memo, goal, at + 1)
  }

  kept_lines_are_right(aim, memo, machine, line, at)
}

proof fn goals_begin_settled_lines(
  aim: Aim,
  memo: Memo,
  machine: Int,
  marks: [Mark],
  settled: Int,
) {
  require memo.places == aim.draft.places and 0 <= machine < aim.orders.size

  spec order = aim.orders[machine]

  require 0 <= settled <= memo.places.size
  require every line, mark in marks { mark == mark_given(memo, order, line, settled) }

  claim only_safe_lines_begin_in(aim, order, marks, memo.picks[..settled])

  prove every line, mark in marks {
    every at in 0..settled {
      if aim.can_begin(order, line, at, memo.picks[..settled]) { mark == :safe }
    }
  } by {
    goal_begins_settled_line(aim, memo, machine, line, at, settled)
  }
}

proof fn some_place_begins(order: Order, memo: Memo, line: Int, count: Int) {
  require 0 <= count <= memo.places.size and 0 <= line < order.lines_begun(memo, count)
  claim any at in 0..count { order.begins_line(memo, line, at) }

  if count > 0 and line < order.lines_begun(memo, count - 1) {
    some_place_begins(order, memo, line, count - 1)
  }
}

proof fn some_place_can_begin(aim: Aim, machine: Int, line: Int, settled: [Int]) {
  require 0 <= machine < aim.orders.size and aim.has_goal_with(settled)

  spec order = aim.orders[machine]

  require 0 <= line < order.secret.size

  claim any at in 0..aim.draft.places.size { aim.can_begin(order, line, at, settled) }

  prove every goal: Memo {
    if aim.is_goal(goal) and settled.is_prefix_of(goal.picks) {
      any at in 0..aim.draft.places.size { aim.can_begin(order, line, at, settled) }
    }
  } by {
    some_place_begins(order, goal, line, goal.places.size)
  }
}

proof fn settled_part_keeps_green(aim: Aim, memo: Memo, markups: [Markup], settled: Int) {
  require aim.has_goal_with([]) and is_settled_size(aim, memo, settled)
  require markups.size == aim.orders.size and every machine, markup in markups {
    every line, mark in markup.marks { mark == mark_due(aim, memo, aim.orders[machine], line) }
  }

  claim any goal: Memo {
    aim.is_goal(goal) and heeds_marks(goal, memo, aim.orders, markups, :safe)
  }

  prove every machine, markup in markups {
    every line, mark in markup.marks {
      every at in 0..memo.places.size {
        if mark == :safe and aim.orders[machine].begins_line(memo, line, at) { at < settled }
      }
    }
  } by {
    safe_line_is_settled(aim, memo, machine, line, at, settled)
  }
}

proof fn safe_line_is_settled(
  aim: Aim,
  memo: Memo,
  machine: Int,
  line: Int,
  at: Int,
  settled: Int,
) {
  require 0 <= machine < aim.orders.size and is_settled_size(aim, memo, settled)

  spec order = aim.orders[machine]

  require mark_due(aim, memo, order, line) == :safe and order.begins_line(memo, line, at)

  claim at < settled

  prove every earlier in 0..at { not order.begins_line(memo, line, earlier) } by {
    margin_only_grows(order, memo, earlier + 1, at)
  }
}
