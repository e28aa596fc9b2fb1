// Which notices a shopper has been given, and which of those stand. One can come to stand again,
// for a new watch or at a lower price.
import ./catalog { Item, Name, Price }
import ./line { wants }
import ./sessions { lists_present }
import ./state { item_of, notice_key, Notice, NoticeKey, Offer, Place, State, Ticket, Watch }

// The id of the notice that the shopper has been given since the item came into stock.
pub spec fn given_id(state: State, shopper: Name, item: Item) -> Int? {
  notice = try state.notices.row((shopper, item.0, item.1, item.2))
  if state.offers.row(item)?.restock == notice.restock { notice.id } else { none }
}

// Whether the shopper has a notice of this very restock that they haven't passed, and this watch of
// theirs accepts the item at today's price.
pub spec fn stands_for(state: State, shopper: Name, item: Item, ticket: Ticket) -> Bool {
  given_id(state, shopper, item) is not none
    and state.notices.row((shopper, item.0, item.1, item.2))?.is_passed == false
    and wants(state, shopper, item, ticket)
    and state.offers.row(item) is some(offer)
    and state.watches.row((item.0, ticket)) is some(watch)
    and offer.price <= watch.wish.max_price
}

// Whether the shopper has a notice of the item that stands.
pub spec fn has_standing_notice(state: State, shopper: Name, item: Item) -> Bool {
  any ticket: Ticket { stands_for(state, shopper, item, ticket) }
}

// Returns the shopper's notice of this restock of an item, whether or not it stands.
pub fn given_notice(state: State, shopper: Name, item: Item) -> Notice? {
  claim result?.id == given_id(state, shopper, item)

  notice = try state.notices.get(notice_key(shopper, item))
  if state.offers.get(item)?.restock == notice.restock { notice } else { none }
}

// Returns the shopper's notice of an item, if it stands for one of the watches in `own`. Reading
// all of a shopper's watches for each item would be slow, so the caller reads them once. Any that
// have ended since then are ignored.
pub fn standing_notice(state: State, shopper: Name, item: Item, own: [(Place, Watch)]) -> Notice? {
  claim (result is not none) == any (place, watch) in own {
    place.0 == item.0
      and state.watches.row(place) == watch
      and stands_for(state, shopper, item, place.1)
  }

  claim result is none or result == state.notices.row((shopper, item.0, item.1, item.2))

  notice = try state.notices.get(notice_key(shopper, item))
  offer = try state.offers.get(item)
  if notice.restock != offer.restock or notice.is_passed { return none }

  // The notice's own watch nearly always meets it, and matching all the others can be slow.
  is_met = own.any(row => row.0.1 == notice.ticket and meets(state, shopper, item, offer, row))
    or own.any(row => meets(state, shopper, item, offer, row))
  if is_met { notice } else { none }
}

fn meets(state: State, shopper: Name, item: Item, offer: Offer, row: (Place, Watch)) -> Bool {
  (place, watch) = row
  place.0 == item.0
    and watch.wish.is_met_by(item, offer.price)
    and watch.shopper == shopper
    and state.watches.get(place) == watch
}

spec fn is_back_in(
  state: State,
  shopper: Name,
  item: Item,
  ticket: Ticket,
  old_price: Price,
) -> Bool {
  state.sessions.row(shopper) is not none
    and stands_for(state, shopper, item, ticket)
    and state.watches.row((item.0, ticket)) is some(watch)
    and watch.wish.max_price < old_price
}

// Returns the connected shoppers whose notice of an item stands for a watch that its old price was
// too high for.
pub fn priced_back_in(state: State, item: Item, price: Price, old_price: Price) -> List<Name> {
  proved require state.offers.row(item)?.price == price
  claim every shopper: Name {
    if lists_present(state) {
      result.has(shopper)
        == any ticket: Ticket { is_back_in(state, shopper, item, ticket, old_price) }
    }
  }

  var shoppers = List<Name>()
  for row in state.present.all().under(item.0) {
    invariant every shopper in shoppers {
      any ticket: Ticket { is_back_in(state, shopper, item, ticket, old_price) }
    }

    invariant every shopper: Name, ticket: Ticket {
      if lists_present(state) and is_back_in(state, shopper, item, ticket, old_price) {
        shoppers.has(shopper) or _rest.rows_left().has((item.0, ticket))
      }
    }

    watch = state.watches.get(row.key()) else panic("a watch that ends leaves `present`")
    if watch.wish.max_price < old_price
        and state.sessions.has(watch.shopper)
        and watch.wish.is_met_by(item, price)
        and given_notice(state, watch.shopper, item)?.is_passed == false {
      shoppers.push(watch.shopper)
    }
  }

  shoppers
}

// Wakes the shopper's connections if a notice that they already have stands for their new watch.
pub fn wake_for_new_watch(edit state: State, place: Place, watch: Watch) {
  proved require state.watches.row(place) == watch

  claim every shopper: Name { state.news_count(shopper) >= (old state).news_count(shopper) }
  claim every item: Item {
    if item.0 == place.0 and stands_for(old state, watch.shopper, item, place.1) {
      state.news_count(watch.shopper) > (old state).news_count(watch.shopper)
    }
  }

  stands = keys_of(state, watch.shopper, place.0).any(key => {
    item = item_of(key)
    given_notice(state, watch.shopper, item) is not none
      and state.offers.get(item) is some(offer)
      and watch.wish.is_met_by(item, offer.price)
  })

  if stands { state.add_news(watch.shopper) }
}

pub fn keys_of(state: State, shopper: Name, product: Name) -> List<NoticeKey> {
  state.notices.all().under((shopper, product)).keys()
}
