// Who is waiting for an item, and in what order.
import ./catalog { Item, Name, Price }
import ./state { notice_key, Notice, Offer, State, Ticket, Watch }

// A shopper who is to be told, and the watch that got them there.
pub data Turn { shopper: Name, ticket: Ticket }

// The id of the notice that the shopper has been given since the item came into stock.
pub spec fn given_id(state: State, shopper: Name, item: Item) -> Int? {
  notice = try state.notices.row((shopper, item.0, item.1, item.2))
  if state.offers.row(item)?.restock == notice.restock { notice.id } else { none }
}

// Whether this is one of the shopper's watches, and accepts the item's size and color.
pub spec fn wants(state: State, shopper: Name, item: Item, ticket: Ticket) -> Bool {
  state.watches.row((item.0, ticket)) is some(watch)
    and watch.shopper == shopper
    and watch.wish.accepts(item)
}

// Whether the shopper has a notice of the item that stands. It has to be of this very restock, and
// for a watch that they still have, which accepts the item at today's price.
pub spec fn knows(state: State, shopper: Name, item: Item) -> Bool {
  state.notices.row((shopper, item.0, item.1, item.2)) is some(notice)
    and state.offers.row(item) is some(offer)
    and offer.restock == notice.restock
    and state.watches.row((item.0, notice.ticket)) is some(watch)
    and watch.shopper == shopper
    and watch.wish.accepts(item)
    and offer.price <= watch.wish.max_price
}

// The shopper whose watch has this ticket, if they are connected, want the item at its price, and
// have no notice of it that still stands.
pub spec fn waiter(state: State, item: Item, offer: Offer, ticket: Ticket) -> Name? {
  watch = try state.watches.row((item.0, ticket))
  if state.sessions.row(watch.shopper) is none { return none }
  if not watch.wish.accepts(item) or offer.price > watch.wish.max_price { return none }
  if knows(state, watch.shopper, item) { none } else { watch.shopper }
}

pub spec fn are_distinct(turns: [Turn]) -> Bool {
  every j in 0..turns.size {
    every i in 0..j { turns[i].shopper != turns[j].shopper }
  }
}

// Returns the first `count` shoppers in line for an item, or all of them if there are fewer.
pub fn first(state: State, item: Item, offer: Offer, count: Int) -> List<Turn> {
  claim result.size <= max(count, 0)
  claim are_distinct(result)
  claim every turn in result { waiter(state, item, offer, turn.ticket) == turn.shopper }

  // Whoever is left out asked after all who are chosen, and there was no room for them.
  claim every ticket: Ticket {
    if waiter(state, item, offer, ticket) is some(shopper) {
      (any turn in result { turn.shopper == shopper })
        or (result.size >= count and every turn in result { turn.ticket < ticket })
    }
  }

  var turns = List<Turn>(), shoppers = Set<Name>()
  for row in state.watches.all().under(item.0) {
    invariant turns.size <= max(count, 0)
    invariant every turn in turns { waiter(state, item, offer, turn.ticket) == turn.shopper }
    invariant are_distinct(turns) and every turn in turns { shoppers.has(turn.shopper) }
    invariant every name in shoppers {
      any turn in turns { turn.shopper == name }
    }

    invariant every ticket: Ticket {
      if _rest.rows_left().has((item.0, ticket)) {
        every turn in turns { turn.ticket < ticket }
      } else if waiter(state, item, offer, ticket) is some(shopper) {
        shoppers.has(shopper)
      }
    }

    if turns.size >= count { break }
    watch = row.value()
    if is_waiting(state, watch, item, offer) and shoppers.add(watch.shopper) {
      turns.push(Turn { shopper: watch.shopper, ticket: row.key().1 })
    }
  }

  turns
}

fn is_waiting(state: State, watch: Watch, item: Item, offer: Offer) -> Bool {
  state.sessions.has(watch.shopper)
    and watch.wish.is_met_by(item, offer.price)
    and standing_notice(state, watch.shopper, item) is none
}

// Returns the shopper's notice of an item, if it's still true. It stops being true for good when
// the item sells out or the watch ends, and for as long as the price is too high.
pub fn standing_notice(state: State, shopper: Name, item: Item) -> Notice? {
  claim (result is not none) == knows(state, shopper, item)
  claim result is none or result == state.notices.row((shopper, item.0, item.1, item.2))

  // Whatever was saved, no notice stands for a shopper who no longer has a watch on the product, or
  // none that goes as high as its price.
  claim if result is not none {
    state.offers.row(item) is some(offer) and any ticket: Ticket {
      state.watches.row((item.0, ticket)) is some(watch)
        and watch.shopper == shopper
        and watch.wish.max_price >= offer.price
    }
  }

  notice = try state.notices.get(notice_key(shopper, item))
  offer = try state.offers.get(item)
  watch = try state.watches.get((item.0, notice.ticket))
  if watch.shopper == shopper
      and notice.restock == offer.restock
      and watch.wish.is_met_by(item, offer.price) {
    notice
  } else {
    none
  }
}

spec fn is_back_in(state: State, shopper: Name, item: Item, old_price: Price) -> Bool {
  state.sessions.row(shopper) is not none
    and knows(state, shopper, item)
    and state.notices.row((shopper, item.0, item.1, item.2)) is some(notice)
    and state.watches.row((item.0, notice.ticket)) is some(watch)
    and watch.wish.max_price < old_price
}

// Returns the connected shoppers whose notice of an item stands now, but didn't at its old price.
pub fn priced_back_in(state: State, item: Item, old_price: Price) -> List<Name> {
  claim every shopper: Name {
    result.has(shopper) == is_back_in(state, shopper, item, old_price)
  }

  var shoppers = List<Name>()
  for row in state.watches.all().under(item.0) {
    invariant every shopper in shoppers { is_back_in(state, shopper, item, old_price) }
    invariant every shopper: Name {
      if is_back_in(state, shopper, item, old_price)
          and state.notices.row((shopper, item.0, item.1, item.2)) is some(notice) {
        shoppers.has(shopper) or _rest.rows_left().has((item.0, notice.ticket))
      }
    }

    watch = row.value()
    if watch.wish.max_price < old_price
        and state.sessions.has(watch.shopper)
        and standing_notice(state, watch.shopper, item)?.ticket == row.key().1 {
      shoppers.push(watch.shopper)
    }
  }

  shoppers
}

// Asks for a look at each item in stock that this watch is waiting for.
pub fn announce(edit state: State, product: Name, watch: Watch) {
  claim every item: Item, ticket: Ticket {
    if item.0 == product
        and state.watches.row((product, ticket)) == watch
        and state.offers.row(item) is some(offer)
        and waiter(state, item, offer, ticket) is not none {
      state.to_review.row(item) is not none
    }
  }

  claim every item: Item {
    if (old state).to_review.row(item) is not none { state.to_review.row(item) is not none }
  }

  for (item, offer) in state.offers.all().under(product).to_list() {
    if is_waiting(state, watch, item, offer) { state.ask_for_review(item) }
  }
}
