// Why the search finds the nearest solution.
//
// Every route that it keeps is a real wording (is_sound), and it keeps one that's as cheap as any
// rival's (keeps_up). A wording's heads finish exactly when each of its margins is the secret
// (finishes_when_delivered). Nothing here runs.
part of search

// Where these words leave a machine's head, or none once its margin has gone wrong.
spec fn head_after(order: Order, from: Head?, words: [Word]) -> Head? {
  claim if from is none { result is none }

  word = words.last() else return from
  head = try head_after(order, from, words[..words.size - 1])
  if head.lines > 0 and head.used + 1 + word.size <= order.width {
    return Head { lines: head.lines, used: head.used + 1 + word.size }
  }

  if order.secret.bytes.get(head.lines) != initial(word) { return none }
  Head { lines: head.lines + 1, used: word.size }
}

pub spec fn heads_after(orders: [Order], heads: [Head], phrase: Phrase) -> [Head]? {
  if heads.size != orders.size { return none }
  if any i in 0..orders.size { head_after(orders[i], heads[i], phrase.words) is none } {
    return none
  }

  range_list(0, orders.size).map(i => head_after(orders[i], heads[i], phrase.words) else Head {})
}

pub spec fn is_finished(orders: [Order], heads: [Head]) -> Bool {
  heads.size == orders.size and every i, head in heads { head.lines == orders[i].secret.size }
}

// Some route reaches these heads in no more changes than this. A wrong margin needs no route.
spec fn is_matched(routes: Map<List<Head>, Route>, reached: [Head]?, changes: Int) -> Bool {
  heads = reached else return true
  routes.get(heads) is some(route) and route.changes <= changes
}

// One place of a search, and the pick there that's free.
spec data Step { orders: [Order], place: Place, current: Int }

// Each of these routes is one from before, with a pick for this place.
spec fn only_extends(
  routes: Map<List<Head>, Route>,
  before: Map<List<Head>, Route>,
  step: Step,
) -> Bool {
  every moved, longer in routes {
    longer.picks.last() is some(pick)
      and step.place.phrases.get(pick) is some(phrase)
      and moved.size == step.orders.size
      and any heads, route in before {
        longer.picks == route.picks + [pick]
          and longer.changes == route.changes + Int(pick != step.current)
          and heads_after(step.orders, heads, phrase) == moved
      }
  }
}

// Going on from this route with one of the first `count` phrases would beat none of these routes.
spec fn has_tried(
  routes: Map<List<Head>, Route>,
  heads: [Head],
  route: Route,
  step: Step,
  count: Int,
) -> Bool {
  every pick, phrase in step.place.phrases {
    pick >= count
      or is_matched(
        routes,
        heads_after(step.orders, heads, phrase),
        route.changes + Int(pick != step.current),
      )
  }
}

spec fn step_at(search: Search, memo: Memo, at: Int) -> Step {
  require 0 <= at < memo.places.size

  Step { orders: search.orders, place: memo.places[at], current: memo.picks[at] }
}

// Where the first places leave every head, when they're worded by these picks.
pub spec fn heads_for(orders: [Order], places: [Place], picks: [Int]) -> [Head]? {
  pick = picks.last() else return orders.map(_ => Head {})
  heads = try heads_for(orders, places, picks[..picks.size - 1])
  place = try places.get(picks.size - 1)
  heads_after(orders, heads, try place.phrases.get(pick))
}

pub proof fn lists_its_picks(orders: [Order], places: [Place], picks: [Int]) {
  require heads_for(orders, places, picks) is not none
  claim picks.size <= places.size
    and every at, pick in picks { 0 <= pick < places[at].phrases.size }

  if picks.size > 0 { lists_its_picks(orders, places, picks[..picks.size - 1]) }
}

// Each route words the first `count` places, and has the heads and the changes of that wording.
pub spec fn is_sound(search: Search, memo: Memo, count: Int) -> Bool {
  every heads, route in search.routes {
    route.picks.size == count
      and heads_for(search.orders, memo.places, route.picks) == heads
      and route.changes == distance(memo.picks, route.picks)
  }
}

// The search has a route that's as good as the rival's first `count` picks.
pub spec fn keeps_up(search: Search, memo: Memo, rival: Memo, count: Int) -> Bool {
  0 <= count <= rival.picks.size
    and is_matched(
      search.routes,
      heads_for(search.orders, memo.places, rival.picks[..count]),
      distance(memo.picks, rival.picks[..count]),
    )
}

pub proof fn stays_sound(before: Search, after: Search, memo: Memo, at: Int) {
  require 0 <= at < memo.places.size
    and after.orders == before.orders
    and is_sound(before, memo, at)
  require only_extends(after.routes, before.routes, step_at(before, memo, at))

  claim is_sound(after, memo, at + 1)
}

// Printing a phrase at a time on every machine is the same as printing all the words on each.
proof fn heads_follow_words(memo: Memo, orders: [Order], count: Int) {
  require 0 <= count <= memo.places.size
  claim if heads_for(orders, memo.places, memo.picks[..count]) is some(heads) {
    heads.size == orders.size and every i, order in orders {
      head_after(order, Head {}, memo.words_before(count)) == heads[i]
    }
  } else {
    any order in orders { head_after(order, Head {}, memo.words_before(count)) is none }
  }

  if count == 0 { return }
  heads_follow_words(memo, orders, count - 1)
  before = memo.words_before(count - 1)
  last = memo.places[count - 1].phrases[memo.picks[count - 1]].words
  prove every order in orders {
    head_after(order, Head {}, before + last)
      == head_after(order, head_after(order, Head {}, before), last)
  }
}

// A head is a sheet whose margin is right so far.
proof fn head_follows_sheet(order: Order, words: [Word]) {
  spec sheet = typed_out(words, order.width)
  claim if sheet.margin.is_prefix_of(order.secret.bytes) {
    head_after(order, Head {}, words) is some(head)
      and head.lines == sheet.margin.size
      and head.used == sheet.used
  } else {
    head_after(order, Head {}, words) is none
  }

  if words.size > 0 { head_follows_sheet(order, words[..words.size - 1]) }
}

// A head has begun as many lines as the machine has.
pub proof fn heads_count_lines(memo: Memo, orders: [Order], machine: Int, count: Int) {
  require 0 <= count <= memo.places.size and 0 <= machine < orders.size
  claim if heads_for(orders, memo.places, memo.picks[..count]) is some(heads) {
    heads.size == orders.size and heads[machine].lines == orders[machine].lines_begun(memo, count)
  }

  heads_follow_words(memo, orders, count)
  head_follows_sheet(orders[machine], memo.words_before(count))
}

// This ties the search's idea of a solution to the one that's judged.
pub proof fn finishes_when_delivered(memo: Memo, orders: [Order]) {
  claim solves(memo, memo, orders)
    == (heads_for(orders, memo.places, memo.picks) is some(heads) and is_finished(orders, heads))

  heads_follow_words(memo, orders, memo.places.size)
  words = memo.words_before(memo.places.size)
  prove every order in orders {
    (typed_out(words, order.width).margin == order.secret.bytes)
      == (head_after(order, Head {}, words)?.lines == order.secret.size)
  } by {
    head_follows_sheet(order, words)
  }
}
