// Which items need a review, since someone may be due a notice of them.
import ./catalog { Item, Name }
import ./line { is_waiting, waiter }
import ./state { State, Ticket, Watch }

// How many items may be listed one by one. Past that, whole products are listed. That costs more
// reviews, but a short list fits in the few kilobytes that a task may use when memory is short.
pub table Length | max_items: Int {
  unlimited      | Int.max_value()
  short          | 32
}

// Whether the item is going to be looked at.
pub spec fn is_listed(state: State, item: Item) -> Bool {
  state.to_review.row(item) is not none or state.to_expand.row(item.0) is not none
}

// Asks for a look at each item in stock that this watch is waiting for.
pub fn announce(edit state: State, product: Name, watch: Watch, length: Length = :unlimited) {
  claim every item: Item, ticket: Ticket {
    if item.0 == product
        and state.watches.row((product, ticket)) == watch
        and state.offers.row(item) is some(offer)
        and waiter(state, item, offer, ticket) is not none {
      is_listed(state, item)
    }
  }

  claim every item: Item {
    if is_listed(old state, item) { is_listed(state, item) }
  }

  room = length.max_items - state.to_review.size()
  items = unlisted_items(state, product, watch, room) else return state.to_expand.put(product, ())
  for item in items { state.ask_for_review(item) }
}

// Returns the items that the watch is waiting for and that aren't listed, or none if there are more
// than `max_count`.
fn unlisted_items(state: State, product: Name, watch: Watch, max_count: Int) -> List<Item>? {
  claim every item: Item, ticket: Ticket {
    if result is some(items)
        and item.0 == product
        and state.watches.row((product, ticket)) == watch
        and state.offers.row(item) is some(offer)
        and waiter(state, item, offer, ticket) is not none {
      is_listed(state, item) or items.has(item)
    }
  }

  var items = List<Item>()
  if state.to_expand.has(product) { return items }
  for row in state.offers.all().under(product) {
    invariant every each: Item, ticket: Ticket {
      if each.0 == product
          and state.watches.row((product, ticket)) == watch
          and state.offers.row(each) is some(offer)
          and waiter(state, each, offer, ticket) is not none {
        is_listed(state, each) or items.has(each) or _rest.rows_left().has(each)
      }
    }

    item = row.key()
    if not is_waiting(state, watch, item, row.value()) or state.to_review.has(item) { continue }
    if items.size >= max_count { return none }
    items.push(item)
  }

  items
}

// Lists each of the product's items by itself.
pub fn expand(edit state: State, product: Name) {
  claim every item: Item {
    if is_listed(old state, item) and state.offers.row(item) is not none { is_listed(state, item) }
  }

  state.to_expand.remove(product)
  for item in state.offers.all().under(product).keys() { state.ask_for_review(item) }
}
