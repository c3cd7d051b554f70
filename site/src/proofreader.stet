// Marks up each machine's paper: which lines are green or amber, and which places are pink. It also
// words the advice that follows from that.
import json { Json }
import ./assignment { Assignment }
import ./goals { Aim, Goals }
import ./memo { Memo }
import ./office { Delivery }
import ./order { Order, margin_only_grows }
import ./pink { PinkPlace, nearby_pink }
import ./printout { Printout }
import ./report { Stars }
import ./wrap { margin, typed_out }

part proofs/proofreader

pub table Setting | label: Str {
  off             | "Off"
  dead_ends       | "Dead ends"
  par             | "Par"
}

pub Setting is Json

// This is never none, since an open tab would then keep its setting, and differ from a new tab.
pub fn Setting.salvage(text: Str) -> Setting? { json.try_decode<Setting>(text) else :dead_ends }

// Par has to be earned, by delivering the memo first.
pub table at_work(chosen: Setting, stars: Stars) -> Setting {
  :par | 0 => :dead_ends
  _    | _ => chosen
}

// A spare line and a missing one are both wrong.
pub type Mark = wrong | safe | dead_end

// There's a mark for each row of the printout.
pub data Markup { marks: List<Mark>, pink: List<PinkPlace> }

spec fn has_right_letter(memo: Memo, order: Order, line: Int) -> Bool {
  letters = typed_out(memo.words_before(memo.places.size), order.width).margin
  0 <= line < order.secret.size and letters.get(line) == order.secret[line]
}

// The line has the right letter, and some goal has its lead-in, which ends at this place.
spec fn begins_safe_line(aim: Aim, memo: Memo, order: Order, line: Int, at: Int) -> Bool {
  has_right_letter(memo, order, line)
    and order.begins_line(memo, line, at)
    and aim.has_goal_with(memo.picks[..at + 1])
}

spec fn mark_due(aim: Aim, memo: Memo, order: Order, line: Int) -> Mark {
  if not has_right_letter(memo, order, line) { return :wrong }
  is_safe = any at in 0..memo.places.size { begins_safe_line(aim, memo, order, line, at) }
  if is_safe { :safe } else { :dead_end }
}

spec fn ends_safe_lead_in(aim: Aim, memo: Memo, at: Int) -> Bool {
  any order in aim.orders {
    any line in 0..order.secret.size { begins_safe_line(aim, memo, order, line, at) }
  }
}

// The settled part is the longest lead-in of a safe line on any paper, or else it's empty.
spec fn is_settled_size(aim: Aim, memo: Memo, size: Int) -> Bool {
  0 <= size <= memo.places.size
    and (size == 0 or ends_safe_lead_in(aim, memo, size - 1))
    and every at in size..memo.places.size { not ends_safe_lead_in(aim, memo, at) }
}

// The pink is for the first letter whose line isn't safe, at just the places that can begin it.
spec fn has_exact_pink(
  aim: Aim,
  order: Order,
  marks: [Mark],
  pink: [PinkPlace],
  settled: [Int],
) -> Bool {
  line = marks.find_where(mark => mark != :safe) else return pink.is_empty()
  letter = order.secret.bytes.get(line) else return pink.is_empty()
  is_sound = every marked in pink {
    marked.letter == Char(letter) and aim.can_begin(order, line, marked.place, settled)
  }

  is_sound and every at in 0..aim.draft.places.size {
    if aim.can_begin(order, line, at, settled) { pink.any(marked => marked.place == at) }
  }
}

spec fn is_marked_up(aim: Aim, memo: Memo, order: Order, markup: Markup, settled: Int) -> Bool {
  0 <= settled <= memo.places.size
    and markup.marks.size == max(order.lines_begun(memo, memo.places.size), order.secret.size)
    and has_exact_pink(aim, order, markup.marks, markup.pink, memo.picks[..settled])
    and every line, mark in markup.marks { mark == mark_due(aim, memo, order, line) }
}

spec fn is_proofread(aim: Aim, memo: Memo, markups: [Markup]) -> Bool {
  markups.size == aim.orders.size and any settled in 0..=memo.places.size {
    is_settled_size(aim, memo, settled) and every machine, markup in markups {
      is_marked_up(aim, memo, aim.orders[machine], markup, settled)
    }
  }
}

// It has no goals while it's off.
pub type Proofreader { orders: List<Order>, goals: Goals? }

pub fn Proofreader.new(assignment: Assignment, setting: Setting) -> Proofreader {
  claim (result.goals is none) == (setting == :off)
  claim if result.goals?.aim is some(aim) {
    aim.draft == assignment.draft
      and aim.orders == assignment.orders
      and if setting == :par { aim.par == assignment.par() } else { aim.par is none }
  }

  // There's always a goal, which never_misleads and never_strands rely on.
  claim if result.goals?.aim is some(aim) {
    aim.is_goal(assignment.solution) and aim.has_goal_with([])
  }

  orders = assignment.orders
  if setting == :off { return Proofreader { orders, goals: none } }
  par = if setting == :par { some(assignment.par()) } else { none }
  Proofreader { orders, goals: Goals(Aim { draft: assignment.draft, orders, par }) }
}

// Gives a markup for each machine.
pub fn Proofreader.mark_up(self, memo: Memo) -> List<Markup> {
  require if @goals is some(goals) { memo.places == goals.aim.draft.places }
  claim if @goals is some(goals) { is_proofread(goals.aim, memo, result) }

  if @goals is some(goals) { return proofread(memo, goals) }

  // With nobody to doubt it, the whole memo passes as settled.
  @orders.map(order => Markup {
    marks: marks_for(memo, order, memo.places.size),
    pink: nearby_pink(memo, order),
  })
}

fn proofread(memo: Memo, goals: Goals) -> List<Markup> {
  proved require memo.places == goals.aim.draft.places
  claim is_proofread(goals.aim, memo, result)

  settled = settled_size(memo, goals)
  var markups = List<Markup>()
  for machine, order in goals.aim.orders {
    invariant markups.size == machine
    invariant every done, markup in markups {
      is_marked_up(goals.aim, memo, goals.aim.orders[done], markup, settled)
    }

    marks = marks_for(memo, order, settled)
    prove every line, mark in marks { mark == mark_due(goals.aim, memo, order, line) } by {
      safe_when_settled(goals.aim, memo, machine, line, settled)
    }

    proof goals_begin_settled_lines(goals.aim, memo, machine, marks, settled)
    markups.push(Markup { marks, pink: exact_pink(goals, machine, marks, memo.picks[..settled]) })
  }

  markups
}

// The number of places in the longest lead-in of a safe line, on any paper.
fn settled_size(memo: Memo, goals: Goals) -> Int {
  proved require memo.places == goals.aim.draft.places
  claim is_settled_size(goals.aim, memo, result)

  var size = 0
  for machine, order in goals.aim.orders {
    invariant 0 <= size <= memo.places.size
      and (size == 0 or ends_safe_lead_in(goals.aim, memo, size - 1))

    spec before = size
    for line, at in order.line_starts(memo) {
      invariant before <= size <= memo.places.size
        and (size == 0 or ends_safe_lead_in(goals.aim, memo, size - 1))
      invariant are_safe_within(goals.aim, memo, order, line, size)

      proof kept_lines_are_right(goals.aim, memo, machine, line, at)
      if at >= size and goals.can_keep(memo.picks[..at + 1]) { size = at + 1 }
    }
  }

  size
}

// A goal that keeps one lead-in keeps the shorter ones, so the safe lines are those that begin in
// the settled part.
fn marks_for(memo: Memo, order: Order, settled: Int) -> List<Mark> {
  claim result.size == max(order.lines_begun(memo, memo.places.size), order.secret.size)
  claim every line, mark in result { mark == mark_given(memo, order, line, settled) }

  letters = margin(memo.words(), order.width)
  starts = order.line_starts(memo)
  List.filled_by(max(letters.size, order.secret.size), line => {
    if letters.get(line) != order.secret.bytes.get(line) { return Mark.wrong }
    if starts[line] < settled { :safe } else { :dead_end }
  })
}

fn exact_pink(goals: Goals, machine: Int, marks: [Mark], settled: [Int]) -> List<PinkPlace> {
  proved require 0 <= machine < goals.aim.orders.size
  proved require only_safe_lines_begin_in(goals.aim, goals.aim.orders[machine], marks, settled)
  claim has_exact_pink(goals.aim, goals.aim.orders[machine], marks, result, settled)

  line = marks.find_where(mark => mark != :safe) else return []
  letter = goals.aim.orders[machine].secret.bytes.get(line) else return []
  goals.places_to_begin(machine, line, settled)
    .map(place => PinkPlace { place, letter: Char(letter) })
}

// What to do next, in words: a sentence or two for each machine, and then any for the whole memo.
pub fn Proofreader.advice(self, memo: Memo, deliveries: [Delivery]) -> List<Text> {
  markups = @mark_up(memo)
  par = @goals?.aim.par
  verdict = if par is none { "is a dead end" } else { "can't make par" }
  var advice = List<Text>()
  for machine, delivery in deliveries {
    marks = markups[machine].marks
    if marks.find_where(mark => mark != :safe) is some(line) and marks[line] == :dead_end {
      (name, letter) = (delivery.to.first_name, Char(delivery.secret[line]))
      advice.push("{name}'s line {line + 1} {verdict}. Find another way to {letter}.")
    } else {
      advice.push(plain_advice(memo, delivery))
    }
  }

  is_all_safe = markups.all(markup => markup.marks.all(mark => mark == :safe))

  // Such a memo delivers, so only par can stop it from being a goal.
  if is_all_safe and @goals is some(goals) and not goals.can_keep(memo.picks) {
    advice.push("Over par. Look at the last line.")
  }

  advice
}

// The advice for a machine whose next line isn't a dead end, which goes by the margin alone.
fn plain_advice(memo: Memo, delivery: Delivery) -> Text {
  rows = Printout(memo, delivery.order()).rows
  name = delivery.to.first_name
  line =
    rows.find_where(row => not row.is_right()) else return "{name} will read {delivery.secret}."
  letter = rows[line].wanted else return "{name}'s fax is too long. End it on line {line}."
  "{name}'s line {line + 1} must begin with {letter}."
}

// One goal keeps every green line's lead-in at once, on both papers, and none keeps an amber one's.
pub proof fn never_misleads(aim: Aim, memo: Memo, markups: [Markup]) {
  require aim.has_goal_with([]) and is_proofread(aim, memo, markups)
  claim any goal: Memo {
    aim.is_goal(goal) and heeds_marks(goal, memo, aim.orders, markups, :safe)
  }

  claim every goal: Memo {
    if aim.is_goal(goal) { heeds_marks(goal, memo, aim.orders, markups, :dead_end) }
  }

  prove every settled in 0..=memo.places.size {
    if is_settled_size(aim, memo, settled) {
      any goal: Memo {
        aim.is_goal(goal) and heeds_marks(goal, memo, aim.orders, markups, :safe)
      }
    }
  } by {
    settled_part_keeps_green(aim, memo, markups, settled)
  }
}

// The wording has the lead-in of each line with this mark if that's safe, and of none if it isn't.
spec fn heeds_marks(
  wording: Memo,
  memo: Memo,
  orders: [Order],
  markups: [Markup],
  mark: Mark,
) -> Bool {
  markups.size == orders.size and every machine, markup in markups {
    every line, given in markup.marks {
      every at in 0..memo.places.size {
        if given == mark and orders[machine].begins_line(memo, line, at) {
          memo.picks[..at + 1].is_prefix_of(wording.picks) == (mark == :safe)
        }
      }
    }
  }
}

// While a letter of a secret isn't green, some place is pink for that machine.
pub proof fn never_strands(aim: Aim, memo: Memo, markups: [Markup], machine: Int, line: Int) {
  require aim.has_goal_with([]) and is_proofread(aim, memo, markups)
  require 0 <= machine < aim.orders.size and 0 <= line < aim.orders[machine].secret.size

  spec markup = markups[machine]
  claim markup.marks.get(line) == :safe or not markup.pink.is_empty()

  prove every settled in 0..=memo.places.size {
    if is_settled_size(aim, memo, settled)
        and is_marked_up(aim, memo, aim.orders[machine], markup, settled) {
      markup.marks.get(line) == :safe or not markup.pink.is_empty()
    }
  } by {
    if markup.marks.find_where(mark => mark != :safe) is some(first) and first <= line {
      some_place_can_begin(aim, machine, first, memo.picks[..settled])
    }
  }
}
