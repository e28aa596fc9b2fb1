// What the shop's news does to the state.
import ./catalog { Item, Name, Price, Quantity }
import ./notice_rules {
  counts_news, is_counted_buyer, is_newcomer, keeps_notice, keeps_notices, sweeps_strays,
  tells_nobody,
}
import ./notices
import ./rejection { Rejection }
import ./sessions { lists_present }
import ./state { NoticeKey, Offer, Place, Sellout, State }
import ./watches
import ./wave_rules { forgets_nobody, keeps_waves }
import ./waves

const max_offers = 1_000_000
const max_offers_per_product = 1_000

pub fn publish(
  edit state: State,
  item: Item,
  quantity: Quantity,
  price: Price,
  now: Moment,
  may_grow: Bool = true,
) {
  claim if quantity == 0 { succeeds and state.offers.row(item) is none }
  claim if succeeds and quantity > 0 {
    state.offers.row(item) is some(offer) and offer.quantity == quantity and offer.price == price
  }

  claim if (old state).offers.row(item) is not none { succeeds }

  // Selling out ends the wave, and the product learns from it.
  claim if quantity == 0 and (old state).waves.row(item) is some(wave) {
    state.waves.row(item) is none
      and state.sellouts.row(item) == Sellout { wave, at: now }
      and state.history(item.0)
        == (old state).history(item.0).after_sellout(wave.notices, wave.sales, wave.per_sale)
  }

  // When an item comes back, nobody counts as having been told, so its line starts from the front.
  claim if (old state).has_fresh_numbers() and (old state).offers.row(item) is none {
    every shopper: Name { notices.given_id(state, shopper, item) is none }
  }

  // Only a price cut wakes a connection.
  claim price < ((old state).offers.row(item)?.price else 0)
    or identical(state.news, old state.news)

  // It's the same restock for as long as the item stays in stock.
  claim if (old state).offers.row(item) is some(was) and quantity > 0 {
    state.offers.row(item)?.restock == was.restock
  }

  claim every other: Item {
    other == item or state.offers.row(other) == (old state).offers.row(other)
  }

  claim identical(state.watches, old state.watches) and identical(state.notices, old state.notices)
  claim if forgets_nobody(old state) { forgets_nobody(state) }
  claim if (old state).has_fresh_numbers() { sweeps_strays(old state, state) }
  claim keeps_waves(old state, state)
  claim keeps_notices(old state, state)
  claim if (old state).has_fresh_numbers() and lists_present(old state) {
    counts_news(old state, state)
  }

  if quantity == 0 {
    if state.offers.has(item) { state.ask_for_sweep() }
    state.offers.remove(item)
    return waves.end_by_sellout(edit state, item, now)
  }

  before = state.offers.get(item)
  restock = before?.restock else begin_restock(edit state, item, may_grow)
  state.offers.put(item, Offer { quantity, price, restock })
  if before is some(was) and price < was.price {
    wake(edit state, notices.priced_back_in(state, item, price, was.price))
  }

  // A review may read the whole line, so don't ask for one at every sale.
  if before is some(offer) and quantity <= offer.quantity and price == offer.price { return }
  state.ask_for_review(item)
}

// The shop says how many are left, and not how many were sold, so that it can safely repeat this.
// A sale that's reported late never puts stock back.
pub fn record_sale(
  edit state: State,
  shopper: Name,
  item: Item,
  left: Quantity,
  now: Moment,
  pause: waves.Pause,
) {
  claim succeeds
  claim if forgets_nobody(old state) { forgets_nobody(state) }
  claim if (old state).has_fresh_numbers() { sweeps_strays(old state, state) }
  claim keeps_waves(old state, state)
  claim tells_nobody(old state, state)
  claim if (old state).has_fresh_numbers() and lists_present(old state) {
    counts_news(old state, state)
  }

  claim if lists_present(old state) { lists_present(state) }

  // **Purchases.** The buyer's watches that accept the item end, and every other watch stays.
  claim every place: Place {
    state.watches.row(place)
      == watches.after_purchase((old state).watches.row(place), place, shopper, item)
  }

  // The wave counts the sale only if the buyer had been told about this item, and still had a
  // watch for it.
  claim if (old state).waves.row(item) is some(was) and left > 0 {
    state.waves.row(item)?.sales
      == was.sales + if is_counted_buyer(old state, shopper, item) { 1 } else { 0 }
  }

  // A sale wakes no connection.
  claim identical(state.news, old state.news)

  // The buyer can be told about this item again, but not about any other.
  claim is_newcomer(state, shopper, item)
  claim every other: Item {
    other == item or keeps_notice(old state, state, shopper, other)
  }

  // Nobody else loses a notice.
  claim every key: NoticeKey {
    key.0 == shopper or state.notices.row(key) == (old state).notices.row(key)
  }

  // The broker never believes in more stock than is left, or than it did before.
  claim (state.offers.row(item)?.quantity else 0)
    == min(left, (old state).offers.row(item)?.quantity else 0)

  // This needs the notice, which the purchase ends.
  waves.credit_sale(edit state, shopper, item, now, pause)
  watches.end_by_purchase(edit state, shopper, item)
  if state.offers.get(item) is some(offer) and left < offer.quantity {
    publish(edit state, item, left, offer.price, now)
  }
}

fn wake(edit state: State, shoppers: [Name]) {
  claim every each: Name {
    state.news_count(each) >= (old state).news_count(each) + if shoppers.has(each) { 1 } else { 0 }
  }

  for shopper in shoppers { state.add_news(shopper) }
}

fn begin_restock(edit state: State, item: Item, may_grow: Bool) -> Int {
  if state.offers.size() >= max_offers or not may_grow { fail Rejection.full }
  if state.offers.count_under(item.0) >= max_offers_per_product { fail Rejection.full }
  state.sellouts.remove(item)
  state.next_number(:restock)
}
