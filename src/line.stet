// Who is waiting for an item, and in what order.
import ./catalog { Item, Name }
import ./state { notice_key, Notice, Offer, State, Ticket, Watch }

// A shopper who is to be told, and the watch that got them there.
pub data Turn { shopper: Name, ticket: Ticket }

// Returns the first `count` shoppers in line for an item, or all of them if there are fewer.
pub fn first(state: State, item: Item, offer: Offer, count: Int) -> List<Turn> {
  var turns = List<Turn>(), shoppers = Set<Name>()
  for row in state.watches.all().under(item.0) {
    if turns.size >= count { break }
    watch = row.value()
    if is_waiting(state, watch, item, offer) and shoppers.add(watch.shopper) {
      turns.push(Turn { shopper: watch.shopper, ticket: row.key().1 })
    }
  }

  turns
}

fn is_waiting(state: State, watch: Watch, item: Item, offer: Offer) -> Bool {
  state.sessions.has(watch.shopper)
    and watch.wish.is_met_by(item, offer.price)
    and standing_notice(state, watch.shopper, item) is none
}

// Returns the shopper's notice of an item, if it's still true. It stops being true for good when
// the item sells out or the watch ends, and for as long as the price is too high.
pub fn standing_notice(state: State, shopper: Name, item: Item) -> Notice? {
  notice = try state.notices.get(notice_key(shopper, item))
  offer = try state.offers.get(item)
  watch = try state.watches.get((item.0, notice.ticket))
  if notice.restock == offer.restock and watch.wish.is_met_by(item, offer.price) {
    notice
  } else {
    none
  }
}

// Asks for a look at each item in stock that this watch is waiting for.
pub fn announce(edit state: State, product: Name, watch: Watch) {
  for (item, offer) in state.offers.all().under(product).to_list() {
    if is_waiting(state, watch, item, offer) { state.ask_for_review(item) }
  }
}
