// What the shop's news does to the state.
import ./catalog { Item, Price, Quantity }
import ./rejection { Rejection }
import ./state { Offer, State }

const max_offers = 1_000_000
const max_offers_per_product = 1_000

pub fn publish(edit state: State, item: Item, quantity: Quantity, price: Price) {
  if quantity == 0 { return state.offers.remove(item) }

  restock = state.offers.get(item)?.restock else begin_restock(edit state, item)
  state.offers.put(item, Offer { quantity, price, restock })
}

fn begin_restock(edit state: State, item: Item) -> Int {
  if state.offers.size() >= max_offers { fail Rejection.full }
  if state.offers.count_under(item.0) >= max_offers_per_product { fail Rejection.full }
  state.next_number(:restock)
}
