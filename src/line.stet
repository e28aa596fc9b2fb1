// Who is waiting for an item, and in what order.
import ./catalog { Item, Name }
import ./notices
import ./state { Offer, Place, State, Ticket, Watch }

// If memory is short and this many items are listed for a review, a sign-in lists whole products
// instead. That costs more reviews, but fits in the few kilobytes that a task may then use.
pub const max_listed = 32

// A shopper who is to be told, and the watch that got them there.
pub data Turn { shopper: Name, ticket: Ticket }

// Whether this is one of the shopper's watches, and accepts the item's size and color.
pub spec fn wants(state: State, shopper: Name, item: Item, ticket: Ticket) -> Bool {
  state.watches.row((item.0, ticket)) is some(watch)
    and watch.shopper == shopper
    and watch.wish.accepts(item)
}

// The shopper whose watch has this ticket, if they are connected, want the item at its price, and
// haven't been given a notice of this restock.
pub spec fn waiter(state: State, item: Item, offer: Offer, ticket: Ticket) -> Name? {
  watch = try state.watches.row((item.0, ticket))
  if state.sessions.row(watch.shopper) is none { return none }
  if not watch.wish.accepts(item) or offer.price > watch.wish.max_price { return none }
  if notices.given_id(state, watch.shopper, item) is none { watch.shopper } else { none }
}

// Whether `present` has each watch of each connected shopper's.
pub spec fn lists_present(state: State) -> Bool {
  every place: Place {
    if state.watches.row(place) is some(watch) and state.sessions.row(watch.shopper) is not none {
      state.present.row(place) is not none
    }
  }
}

// Adds a shopper's watches to `present`, or removes them.
pub fn set_present(edit state: State, own: [(Place, Watch)], is_present: Bool) {
  claim every (place, _) in own { (state.present.row(place) is not none) == is_present }
  claim every place: Place {
    state.present.row(place) == (old state).present.row(place)
      or any (each, _) in own { each == place }
  }

  for (place, _) in own {
    if is_present { state.present.put(place, ()) } else { state.present.remove(place) }
  }
}

pub spec fn are_distinct(turns: [Turn]) -> Bool {
  every j in 0..turns.size {
    every i in 0..j { turns[i].shopper != turns[j].shopper }
  }
}

// Returns the first `count` shoppers in line for an item, or all of them if there are fewer.
pub fn first(state: State, item: Item, offer: Offer, count: Int) -> List<Turn> {
  claim result.size <= max(count, 0)
  claim are_distinct(result)
  claim every turn in result { waiter(state, item, offer, turn.ticket) == turn.shopper }

  // Whoever is left out asked after all who are chosen, and there was no room for them.
  claim every ticket: Ticket {
    if lists_present(state) and waiter(state, item, offer, ticket) is some(shopper) {
      (any turn in result { turn.shopper == shopper })
        or (result.size >= count and every turn in result { turn.ticket < ticket })
    }
  }

  var turns = List<Turn>(), shoppers = Set<Name>()
  for row in state.present.all().under(item.0) {
    invariant turns.size <= max(count, 0)
    invariant every turn in turns { waiter(state, item, offer, turn.ticket) == turn.shopper }
    invariant are_distinct(turns) and every turn in turns { shoppers.has(turn.shopper) }
    invariant every name in shoppers {
      any turn in turns { turn.shopper == name }
    }

    invariant every ticket: Ticket {
      if _rest.rows_left().has((item.0, ticket)) {
        every turn in turns { turn.ticket < ticket }
      } else if lists_present(state) and waiter(state, item, offer, ticket) is some(shopper) {
        shoppers.has(shopper)
      }
    }

    if turns.size >= count { break }
    watch = state.watches.get(row.key()) else panic("a watch that ends leaves `present`")
    if is_waiting(state, watch, item, offer) and shoppers.add(watch.shopper) {
      turns.push(Turn { shopper: watch.shopper, ticket: row.key().1 })
    }
  }

  turns
}

fn is_waiting(state: State, watch: Watch, item: Item, offer: Offer) -> Bool {
  state.sessions.has(watch.shopper)
    and watch.wish.is_met_by(item, offer.price)
    and notices.given_notice(state, watch.shopper, item) is none
}

// Whether the item is going to be looked at.
pub spec fn is_listed(state: State, item: Item) -> Bool {
  state.to_review.row(item) is not none or state.to_expand.row(item.0) is not none
}

// Asks for a look at each item in stock that this watch is waiting for.
pub fn announce(edit state: State, product: Name, watch: Watch, has_memory: Bool) {
  claim every item: Item, ticket: Ticket {
    if item.0 == product
        and state.watches.row((product, ticket)) == watch
        and state.offers.row(item) is some(offer)
        and waiter(state, item, offer, ticket) is not none {
      is_listed(state, item)
    }
  }

  claim every item: Item {
    if is_listed(old state, item) { is_listed(state, item) }
  }

  room = if has_memory { Int.max_value() } else { max_listed - state.to_review.size() }
  items = unlisted_items(state, product, watch, room) else return state.to_expand.put(product, ())
  for item in items { state.ask_for_review(item) }
}

// Returns the items that the watch is waiting for and that aren't listed, or none if there are more
// than `max_count`.
fn unlisted_items(state: State, product: Name, watch: Watch, max_count: Int) -> List<Item>? {
  claim every item: Item, ticket: Ticket {
    if result is some(items)
        and item.0 == product
        and state.watches.row((product, ticket)) == watch
        and state.offers.row(item) is some(offer)
        and waiter(state, item, offer, ticket) is not none {
      is_listed(state, item) or items.has(item)
    }
  }

  var items = List<Item>()
  if state.to_expand.has(product) { return items }
  for row in state.offers.all().under(product) {
    invariant every each: Item, ticket: Ticket {
      if each.0 == product
          and state.watches.row((product, ticket)) == watch
          and state.offers.row(each) is some(offer)
          and waiter(state, each, offer, ticket) is not none {
        is_listed(state, each) or items.has(each) or _rest.rows_left().has(each)
      }
    }

    item = row.key()
    if not is_waiting(state, watch, item, row.value()) or state.to_review.has(item) { continue }
    if items.size >= max_count { return none }
    items.push(item)
  }

  items
}

// Lists each of the product's items by itself.
pub fn expand(edit state: State, product: Name) {
  claim every item: Item {
    if is_listed(old state, item) and state.offers.row(item) is not none { is_listed(state, item) }
  }

  state.to_expand.remove(product)
  for item in state.offers.all().under(product).keys() { state.ask_for_review(item) }
}
