// Who is waiting for an item, and in what order.
import ./catalog { Item, Name }
import ./notices
import ./sessions { lists_present }
import ./state { Offer, State, Ticket, Watch }

// A shopper who is to be told, and the watch that got them there.
pub data Recipient { shopper: Name, ticket: Ticket }

// Whether this is one of the shopper's watches, and accepts the item's size and color.
pub spec fn wants(state: State, shopper: Name, item: Item, ticket: Ticket) -> Bool {
  state.watches.row((item.0, ticket)) is some(watch)
    and watch.shopper == shopper
    and watch.wish.accepts(item)
}

// The shopper whose watch has this ticket, if they are connected, want the item at its price, and
// haven't been given a notice of this restock.
pub spec fn waiter(state: State, item: Item, offer: Offer, ticket: Ticket) -> Name? {
  watch = try state.watches.row((item.0, ticket))
  if state.sessions.row(watch.shopper) is none { return none }
  if not watch.wish.accepts(item) or offer.price > watch.wish.max_price { return none }
  if notices.given_id(state, watch.shopper, item) is none { watch.shopper } else { none }
}

pub spec fn are_distinct(chosen: [Recipient]) -> Bool {
  every j in 0..chosen.size {
    every i in 0..j { chosen[i].shopper != chosen[j].shopper }
  }
}

// Returns the first `count` shoppers in line for an item, or all of them if there are fewer.
pub fn first(state: State, item: Item, offer: Offer, count: Int) -> List<Recipient> {
  claim result.size <= max(count, 0)
  claim are_distinct(result)
  claim every one in result { waiter(state, item, offer, one.ticket) == one.shopper }

  // Whoever is left out asked after all who are chosen, and there was no room for them.
  claim every ticket: Ticket {
    if lists_present(state) and waiter(state, item, offer, ticket) is some(shopper) {
      (any one in result { one.shopper == shopper })
        or (result.size >= count and every one in result { one.ticket < ticket })
    }
  }

  var chosen = List<Recipient>(), shoppers = Set<Name>()
  for row in state.present.all().under(item.0) {
    invariant chosen.size <= max(count, 0)
    invariant every one in chosen { waiter(state, item, offer, one.ticket) == one.shopper }
    invariant are_distinct(chosen) and every one in chosen { shoppers.has(one.shopper) }
    invariant every name in shoppers {
      any one in chosen { one.shopper == name }
    }

    invariant every ticket: Ticket {
      if _rest.rows_left().has((item.0, ticket)) {
        every one in chosen { one.ticket < ticket }
      } else if lists_present(state) and waiter(state, item, offer, ticket) is some(shopper) {
        shoppers.has(shopper)
      }
    }

    if chosen.size >= count { break }
    watch = state.watches.get(row.key()) else panic("a watch that ends leaves `present`")
    if is_waiting(state, watch, item, offer) and shoppers.add(watch.shopper) {
      chosen.push(Recipient { shopper: watch.shopper, ticket: row.key().1 })
    }
  }

  chosen
}

pub fn is_waiting(state: State, watch: Watch, item: Item, offer: Offer) -> Bool {
  state.sessions.has(watch.shopper)
    and watch.wish.is_met_by(item, offer.price)
    and notices.given_notice(state, watch.shopper, item) is none
}
