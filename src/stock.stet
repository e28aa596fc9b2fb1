// What the shop's news does to the state.
import ./catalog { Item, Name, Price, Quantity }
import ./rejection { Rejection }
import ./state { Offer, State }
import ./watches
import ./waves

const max_offers = 1_000_000
const max_offers_per_product = 1_000

pub fn publish(edit state: State, item: Item, quantity: Quantity, price: Price) {
  if quantity == 0 {
    state.offers.remove(item)
    return waves.end_by_sellout(edit state, item)
  }

  before = state.offers.get(item)
  restock = before?.restock else begin_restock(edit state, item)
  state.offers.put(item, Offer { quantity, price, restock })

  // A review may read the whole line, so don't ask for one at every sale.
  if before is some(offer) and quantity <= offer.quantity and price == offer.price { return }
  state.ask_for_review(item)
}

// The shop says how many are left, and not how many were sold, so that it can safely repeat this.
// A sale that's reported late never puts stock back.
pub fn record_sale(edit state: State, shopper: Name, item: Item, left: Quantity) {
  waves.credit_sale(edit state, shopper, item)  // This needs the notice, which ends with the watch.
  watches.end_by_purchase(edit state, shopper, item)
  if state.offers.get(item) is some(offer) and left < offer.quantity {
    publish(edit state, item, left, offer.price)
  }
}

fn begin_restock(edit state: State, item: Item) -> Int {
  if state.offers.size() >= max_offers { fail Rejection.full }
  if state.offers.count_under(item.0) >= max_offers_per_product { fail Rejection.full }
  state.next_number(:restock)
}
