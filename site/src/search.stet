// Finds the wording that delivers every secret with the fewest changes to a given wording.
//
// It goes through the places in order. All that matters about the words so far is where they leave
// each machine's print head, so it keeps only the cheapest way to reach each set of positions.
import ./memo { Memo, Phrase, Place }
import ./order { Order }
import ./wrap { initial }

// How many lines a machine has begun, and how many characters are on the last of them.
data Head { lines: Int = 0, used: Int = 0 }

pub data Route { picks: List<Int> = [], changes: Int = 0 }

pub type Search { orders: List<Order>, routes: Map<List<Head>, Route> }

pub fn Search.new(orders: [Order]) -> Search {
  var routes = Map<List<Head>, Route>()
  routes[orders.map(_ => Head {})] = Route {}
  Search { orders, routes }
}

// Takes the search one place further on. Any pick but `current` counts as a change.
pub fn Search.advance(edit self, place: Place, current: Int) {
  var routes = Map<List<Head>, Route>()
  for heads, route in @routes {
    for pick, phrase in place.phrases {
      moved = print_on_all(@orders, heads, phrase) else continue
      changes = route.changes + if pick == current { 0 } else { 1 }
      if routes.get(moved) is some(known) and known.changes <= changes { continue }
      routes[moved] = Route { picks: route.picks + [pick], changes }
    }
  }

  @routes = routes
}

// True when every wording so far has put a wrong letter in a margin.
pub fn Search.is_stuck(self) -> Bool { @routes.is_empty() }

// The cheapest route that has spelled every secret, if the memo were to end here.
pub fn Search.best(self) -> Route? {
  var finished = List<Route>()
  for heads, route in @routes {
    if every i in 0..heads.size { heads[i].lines == @orders[i].secret.size } {
      finished.push(route)
    }
  }

  finished.min_by(route => route.changes)
}

pub fn nearest_solution(memo: Memo, orders: [Order]) -> Memo? {
  var search = Search(orders)
  for at, place in memo.places { search.advance(place, memo.picks[at]) }
  route = try search.best()
  Memo.worded(memo.places, route.picks)
}

fn print_on_all(orders: [Order], heads: [Head], phrase: Phrase) -> List<Head>? {
  var moved = List<Head>()
  for i, order in orders { moved.push(try print(order, heads[i], phrase)) }
  moved
}

// This is none if the phrase would begin a line with the wrong letter, or begin one too many.
fn print(order: Order, from: Head, phrase: Phrase) -> Head? {
  var lines = from.lines, used = from.used
  for word in phrase.words {
    if lines > 0 and used + 1 + word.size <= order.width {
      used += 1 + word.size
    } else if order.secret.bytes.get(lines) == initial(word) {
      lines += 1
      used = word.size
    } else {
      return none
    }
  }

  Head { lines, used }
}
