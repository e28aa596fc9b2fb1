// What becomes of a notice as its shopper's watches come and go. It's kept for as long as its item
// stays in stock, so that they aren't told twice. After that it's kept only while they have a watch
// for it, so that a late purchase still counts.
import ./catalog { Item, Name }
import ./line
import ./state { batch_size, item_of, Notice, NoticeKey, only_affects, Place, State, Ticket, Watch }
import ./wave_rules { is_same_notice }

// Gives a new watch the notices that its shopper already has of the items that it accepts.
pub fn take_up(edit state: State, place: Place, watch: Watch) {
  for (key, notice) in state.notices.all().under((watch.shopper, place.0)).to_list() {
    item = item_of(key)
    offer = state.offers.get(item) else continue
    if offer.restock != notice.restock or not watch.wish.accepts(item) { continue }
    if notice.ticket is none { state.notices.put(key, Notice { ..notice, ticket: place.1 }) }
    if offer.price <= watch.wish.max_price { state.add_news(watch.shopper) }
  }
}

// Passes the notices of watches that have ended to those that the shopper still has.
pub fn hand_over(
  edit state: State,
  shopper: Name,
  product: Name,
  ended: [Place],
  remaining: [(Place, Watch)],
) {
  for (key, notice) in state.notices.all().under((shopper, product)).to_list() {
    if not (notice.ticket is some(ticket) and ended.has((product, ticket))) { continue }
    item = item_of(key)
    heir = first_to_accept(remaining, item)
    if heir is none and line.given_notice(state, shopper, item) is none {
      state.notices.remove(key)
    } else {
      state.notices.put(key, Notice { ..notice, ticket: heir })
    }
  }
}

fn first_to_accept(watches: [(Place, Watch)], item: Item) -> Ticket? {
  for (place, watch) in watches {
    if place.0 == item.0 and watch.wish.accepts(item) { return place.1 }
  }

  none
}

// A sellout leaves its unwatched notices to `sweep`, since there may be more of them than one
// change can remove. They count for nothing meanwhile.
pub fn end_restock(edit state: State, restock: Int) {
  if has_unwatched(state, restock) { state.to_sweep.put(restock, ()) }
}

// Removes as many of those as suit one change.
pub fn sweep(edit state: State) {
  var rows = 0
  for restock in state.to_sweep.all().limit(batch_size).keys() {
    if rows >= batch_size { return }
    keys = state.notices.all_with_key(it => it.unwatched, restock).limit(batch_size).keys()
    for key in keys { state.notices.remove(key) }
    if not has_unwatched(state, restock) { state.to_sweep.remove(restock) }
    rows += 1 + keys.size
  }
}

fn has_unwatched(state: State, restock: Int) -> Bool {
  state.notices.count_by(it => it.unwatched, restock) > 0
}
