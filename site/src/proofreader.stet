// Marks up each machine's paper: which lines are green or amber, and which places are pink.
import json { Json }
import ./assignment { Assignment }
import ./clues { Clue, advice_for, clues_for }
import ./goals { Aim, Goals }
import ./memo { Memo }
import ./office { Delivery }
import ./order { Order }
import ./report { Stars }
import ./wrap { margin }

pub table Setting | label: Str {
  off             | "Off"
  dead_ends       | "Dead ends"
  par             | "Par"
}

pub Setting is Json

// This is never none, since an open tab would then keep its setting, and differ from a new tab.
pub fn Setting.salvage(text: Str) -> Setting? { json.try_decode<Setting>(text) else :dead_ends }

// Par has to be earned, by delivering the memo first.
pub table at_work(chosen: Setting, stars: Stars) -> Setting {
  :par | 0 => :dead_ends
  _    | _ => chosen
}

// A spare line and a missing one are both wrong.
pub type Mark = wrong | safe | dead_end

// There's a mark for each row of the printout.
pub data Markup { marks: List<Mark>, clues: List<Clue> }

// It has no goals while it's off.
pub type Proofreader { orders: List<Order>, goals: Goals? }

pub fn Proofreader.new(assignment: Assignment, setting: Setting) -> Proofreader {
  orders = assignment.orders
  if setting == :off { return Proofreader { orders, goals: none } }
  par = if setting == :par { some(assignment.par()) } else { none }
  Proofreader { orders, goals: Goals(Aim { draft: assignment.draft, orders, par }) }
}

// Gives a markup for each machine.
pub fn Proofreader.mark_up(self, memo: Memo) -> List<Markup> {
  if @goals is some(goals) { return proofread(memo, goals) }

  // With nobody to doubt it, the whole memo passes as settled.
  @orders.map(order => Markup {
    marks: marks_for(memo, order, memo.places.size),
    clues: clues_for(memo, [order]),
  })
}

fn proofread(memo: Memo, goals: Goals) -> List<Markup> {
  settled = settled_size(memo, goals)
  var markups = List<Markup>()
  for machine, order in goals.aim.orders {
    marks = marks_for(memo, order, settled)
    markups.push(Markup { marks, clues: pink_for(goals, machine, marks, memo.picks[..settled]) })
  }

  markups
}

// The number of places in the longest lead-in of a safe line, on any paper.
fn settled_size(memo: Memo, goals: Goals) -> Int {
  var size = 0
  for order in goals.aim.orders {
    for at in order.line_starts(memo) {
      if at >= size and goals.can_keep(memo.picks[..at + 1]) { size = at + 1 }
    }
  }

  size
}

// A goal that keeps one lead-in keeps the shorter ones, so the safe lines are those that begin in
// the settled part.
fn marks_for(memo: Memo, order: Order, settled: Int) -> List<Mark> {
  letters = margin(memo.words(), order.width)
  starts = order.line_starts(memo)
  List.filled_by(max(letters.size, order.secret.size), line => {
    if letters.get(line) != order.secret.bytes.get(line) { return Mark.wrong }
    if starts[line] < settled { :safe } else { :dead_end }
  })
}

fn pink_for(goals: Goals, machine: Int, marks: [Mark], settled: [Int]) -> List<Clue> {
  line = marks.find_where(mark => mark != :safe) else return []
  letter = goals.aim.orders[machine].secret.bytes.get(line) else return []
  goals.places_to_begin(machine, line, settled).map(place => Clue { place, letter: Char(letter) })
}

// What to do next, in words: a sentence or two for each machine, and then any for the whole memo.
pub fn Proofreader.advice(self, memo: Memo, deliveries: [Delivery]) -> List<Text> {
  markups = @mark_up(memo)
  par = @goals?.aim.par
  verdict = if par is none { "is a dead end" } else { "can't make par" }
  var advice = List<Text>()
  for machine, delivery in deliveries {
    marks = markups[machine].marks
    if marks.find_where(mark => mark != :safe) is some(line) and marks[line] == :dead_end {
      (name, letter) = (delivery.to.first_name, Char(delivery.secret[line]))
      advice.push("{name}'s line {line + 1} {verdict}. Find another way to {letter}.")
    } else {
      advice.push(advice_for(memo, delivery))
    }
  }

  is_all_safe = markups.all(markup => markup.marks.all(mark => mark == :safe))

  // Such a memo delivers, so only par can stop it from being a goal.
  if is_all_safe and @goals is some(goals) and not goals.can_keep(memo.picks) {
    advice.push("Over par. Look at the last line.")
  }

  advice
}
