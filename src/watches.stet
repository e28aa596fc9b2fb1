// Starts and ends watches. A watch is never edited, so it has had its terms for as long as it has
// had its place in line.
import ./catalog { Item, Name }
import ./line
import ./rejection { Rejection }
import ./state { Place, State, Ticket, Watch }
import ./wish { Wish }

const max_watches = 1_000_000
const max_watches_per_shopper = 100

// Returns a shopper's watches, by product and then oldest first.
pub fn of_shopper(state: State, shopper: Name) -> List<(Place, Watch)> {
  claim every (place, watch) in result {
    state.watches.row(place) == watch and watch.shopper == shopper
  }

  claim every place: Place {
    if state.watches.row(place)?.shopper == shopper {
      any (own, _) in result { own == place }
    }
  }

  state.watches.all_with_key(it => it.shopper, shopper).to_list()
}

// Puts a watch at the back of a product's line. One that the shopper already has keeps its place,
// so an app can safely send it again.
pub fn start(edit state: State, shopper: Name, product: Name, wish: Wish) -> Ticket {
  own = of_shopper(state, shopper)
  for (place, watch) in own {
    if place.0 == product and watch.wish == wish { return place.1 }
  }

  if own.size >= max_watches_per_shopper { fail Rejection.full }
  if state.watches.size() >= max_watches { fail Rejection.full }
  ticket = state.next_number(:ticket)
  watch = Watch { shopper, wish }
  state.watches.insert((product, ticket), watch)
  line.announce(edit state, product, watch)
  ticket
}

pub fn cancel(edit state: State, shopper: Name, ticket: Ticket) {
  own = of_shopper(state, shopper)
  (place, _) = own.first_where(((key, _)) => key.1 == ticket) else fail Rejection.missing
  end(edit state, shopper, place.0, [place])
}

pub spec fn after_purchase(row: Watch?, place: Place, buyer: Name, item: Item) -> Watch? {
  watch = try row
  if place.0 == item.0 and watch.shopper == buyer and watch.wish.accepts(item) { none } else { row }
}

// Ends each of the buyer's watches that accepts the item, whatever they paid for it.
pub fn end_by_purchase(edit state: State, shopper: Name, item: Item) {
  claim every place: Place {
    state.watches.row(place) == after_purchase((old state).watches.row(place), place, shopper, item)
  }

  ended = of_shopper(state, shopper)
    .filter(((place, watch)) => place.0 == item.0 and watch.wish.accepts(item))
    .map(((place, _)) => place)
  end(edit state, shopper, item.0, ended)
}

fn end(edit state: State, shopper: Name, product: Name, places: [Place]) {
  claim every place: Place {
    state.watches.row(place)
      == if places.has(place) { none } else { (old state).watches.row(place) }
  }

  for place in places { state.watches.remove(place) }
  for (key, notice) in state.notices.all().under((shopper, product)).to_list() {
    if places.has((product, notice.ticket)) { state.notices.remove(key) }
  }

  // Without those notices, another of the shopper's watches may be waiting for the same items.
  for (place, watch) in of_shopper(state, shopper) {
    if place.0 == product { line.announce(edit state, product, watch) }
  }
}
