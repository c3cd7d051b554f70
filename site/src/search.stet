// Finds the wording that delivers every secret with the fewest changes to a given wording.
//
// It goes through the places in order. All that matters about the words so far is where they leave
// each machine's print head, so it keeps only the cheapest way to reach each set of positions.
import ./memo { Memo, Phrase, Place, distance }
import ./order { Order, solves }
import ./wrap { Word, initial, typed_out }

part proofs/search

// How many lines a machine has begun, and how many characters are on the last of them.
pub data Head { lines: Int = 0, used: Int = 0 }

pub data Route { picks: List<Int> = [], changes: Int = 0 }

pub type Search { pub readonly orders: List<Order>, pub readonly routes: Map<List<Head>, Route> }
  claim every heads, _ in @routes { heads.size == @orders.size }

pub fn Search.new(orders: [Order]) -> Search {
  claim result.orders == orders and result.routes.get(orders.map(_ => Head {})) == Route {}
  claim every heads, route in result.routes {
    heads == orders.map(_ => Head {}) and route == Route {}
  }

  var routes = Map<List<Head>, Route>()
  routes[orders.map(_ => Head {})] = Route {}
  Search { orders, routes }
}

// A search that has only this route so far.
pub fn Search.resumed(orders: [Order], heads: List<Head>, route: Route) -> Search {
  require heads.size == orders.size
  claim result.orders == orders and result.routes.get(heads) == route
  claim every reached, kept in result.routes { reached == heads and kept == route }

  var routes = Map<List<Head>, Route>()
  routes[heads] = route
  Search { orders, routes }
}

// Takes the search one place further on. Any pick but `current` counts as a change.
pub fn Search.advance(edit self, place: Place, current: Int) {
  claim @orders == old @orders

  // Each route is an old one with one more pick, and no way of going on is cheaper than those kept.
  spec step = Step { orders: old @orders, place, current }
  claim only_extends(@routes, old @routes, step)
  claim every heads, route in old @routes {
    has_tried(@routes, heads, route, step, place.phrases.size)
  }

  var routes = Map<List<Head>, Route>()
  for heads, route in @routes {
    invariant only_extends(routes, @routes, step)
    invariant every done, shorter in @routes {
      _rest.has(done) or has_tried(routes, done, shorter, step, place.phrases.size)
    }

    spec before = routes
    for pick, phrase in place.phrases {
      invariant only_extends(routes, @routes, step) and has_tried(routes, heads, route, step, pick)
      invariant every moved, longer in before { is_matched(routes, moved, longer.changes) }

      moved = print_on_all(@orders, heads, phrase) else continue
      changes = route.changes + if pick == current { 0 } else { 1 }
      if routes.get(moved) is some(known) and known.changes <= changes { continue }
      routes[moved] = Route { picks: route.picks + [pick], changes }
    }
  }

  @routes = routes
}

// Gives up the routes on which this machine has already begun that line, counting from 0.
pub fn Search.stop_at_line(edit self, machine: Int, line: Int) {
  require 0 <= machine < @orders.size
  claim @orders == old @orders
  claim every heads, route in @routes {
    (old @routes).get(heads) == route and heads[machine].lines <= line
  }

  claim every heads, route in old @routes {
    heads[machine].lines > line or @routes.get(heads) == route
  }

  @routes.retain((heads, _) => heads[machine].lines <= line)
}

// True when every wording so far has put a wrong letter in a margin.
pub fn Search.is_stuck(self) -> Bool { @routes.is_empty() }

// The cheapest route that has spelled every secret, if the memo were to end here.
pub fn Search.best(self) -> Route? {
  claim if result is some(best) {
    any heads, route in @routes { is_finished(@orders, heads) and route == best }
  }

  claim every heads, route in @routes {
    if is_finished(@orders, heads) { result is some(best) and best.changes <= route.changes }
  }

  var finished = List<Route>()
  for heads, route in @routes {
    invariant every found in finished {
      any ended, kept in @routes { is_finished(@orders, ended) and kept == found }
    }

    invariant every done, kept in @routes {
      if not _rest.has(done) and is_finished(@orders, done) { finished.has(kept) }
    }

    if has_every_line(@orders, heads) { finished.push(route) }
  }

  finished.min_by(route => route.changes)
}

pub fn has_every_line(orders: [Order], heads: [Head]) -> Bool {
  claim result == is_finished(orders, heads)

  heads.size == orders.size and every i in 0..heads.size { heads[i].lines == orders[i].secret.size }
}

pub fn nearest_solution(memo: Memo, orders: [Order]) -> Memo? {
  claim if result is some(found) { solves(found, memo, orders) }

  // If there's any solution then one is found, and none is nearer.
  claim every rival: Memo {
    if solves(rival, memo, orders) {
      result is some(found)
        and distance(memo.picks, found.picks) <= distance(memo.picks, rival.picks)
    }
  }

  var search = Search(orders)
  for at, place in memo.places {
    // Every route is a real wording, and one of them is as cheap as any rival.
    invariant is_sound(search, memo, at)
    invariant every rival: Memo {
      if rival.places == memo.places { keeps_up(search, memo, rival, at) }
    }

    spec before = search
    search.advance(place, memo.picks[at])
    proof stays_sound(before, search, memo, at)
  }

  prove every rival: Memo {
    if solves(rival, memo, orders) {
      any heads, route in search.routes {
        is_finished(orders, heads) and route.changes <= distance(memo.picks, rival.picks)
      }
    }
  } by {
    finishes_when_delivered(rival, orders)
  }

  route = try search.best()
  proof lists_its_picks(orders, memo.places, route.picks)
  found = try Memo.worded(memo.places, route.picks)
  proof finishes_when_delivered(found, orders)
  found
}

// Where a memo's first places leave every head. It's none if they put a wrong letter in a margin.
pub fn print_lead_in(orders: [Order], places: [Place], picks: [Int]) -> List<Head>? {
  claim result == heads_for(orders, places, picks)

  var heads = orders.map(_ => Head {})
  for at, pick in picks {
    heads = try print_on_all(orders, heads, try places.get(at)?.phrases.get(pick))
  }

  heads
}

pub fn print_on_all(orders: [Order], heads: [Head], phrase: Phrase) -> List<Head>? {
  proved require heads.size == orders.size
  claim result == heads_after(orders, heads, phrase)

  var moved = List<Head>()
  for i, order in orders { moved.push(try print(order, heads[i], phrase)) }
  moved
}

// This is none if the phrase would begin a line with the wrong letter, or begin one too many.
fn print(order: Order, from: Head, phrase: Phrase) -> Head? {
  claim result == head_after(order, from, phrase.words)

  var lines = from.lines, used = from.used
  for at, word in phrase.words {
    invariant head_after(order, from, phrase.words[..at]) == Head { lines, used }

    if lines > 0 and used + 1 + word.size <= order.width {
      used += 1 + word.size
    } else if order.secret.bytes.get(lines) == initial(word) {
      lines += 1
      used = word.size
    } else {
      return none
    }
  }

  Head { lines, used }
}
