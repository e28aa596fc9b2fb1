// Starts and ends watches. A watch is never edited, so it has had its terms for as long as it has
// had its place in line.
import ./catalog { Item, Name }
import ./line
import ./rejection { Rejection }
import ./state { Place, State, Ticket, Watch }
import ./wish { Wish }

const max_watches = 1_000_000
const max_watches_per_shopper = 100

// Returns a shopper's watches, by product and then oldest first.
pub fn of_shopper(state: State, shopper: Name) -> List<(Place, Watch)> {
  state.watches.all_with_key(it => it.shopper, shopper).to_list()
}

// Puts a watch at the back of a product's line. One that the shopper already has keeps its place,
// so an app can safely send it again.
pub fn start(edit state: State, shopper: Name, product: Name, wish: Wish) -> Ticket {
  own = of_shopper(state, shopper)
  for (place, watch) in own {
    if place.0 == product and watch.wish == wish { return place.1 }
  }

  if own.size >= max_watches_per_shopper { fail Rejection.full }
  if state.watches.size() >= max_watches { fail Rejection.full }
  ticket = state.next_number(:ticket)
  watch = Watch { shopper, wish }
  state.watches.insert((product, ticket), watch)
  line.announce(edit state, product, watch)
  ticket
}

pub fn cancel(edit state: State, shopper: Name, ticket: Ticket) {
  own = of_shopper(state, shopper)
  (place, _) = own.first_where(((key, _)) => key.1 == ticket) else fail Rejection.missing
  end(edit state, shopper, place.0, [ticket])
}

// Ends each of the buyer's watches that accepts the item, whatever they paid for it.
pub fn end_by_purchase(edit state: State, shopper: Name, item: Item) {
  var tickets = List<Ticket>()
  for ((product, ticket), watch) in of_shopper(state, shopper) {
    if product == item.0 and watch.wish.accepts(item) { tickets.push(ticket) }
  }

  end(edit state, shopper, item.0, tickets)
}

fn end(edit state: State, shopper: Name, product: Name, tickets: [Ticket]) {
  for ticket in tickets { state.watches.remove((product, ticket)) }
  for (key, notice) in state.notices.all().under((shopper, product)).to_list() {
    if tickets.has(notice.ticket) { state.notices.remove(key) }
  }

  // Without those notices, another of the shopper's watches may be waiting for the same items.
  for (place, watch) in of_shopper(state, shopper) {
    if place.0 == product { line.announce(edit state, product, watch) }
  }
}
