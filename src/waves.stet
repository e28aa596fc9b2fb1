// Gives out an item's notices, a wave at a time, and learns from how each wave went.
import ./catalog { Item, Name }
import ./estimate
import ./line
import ./state { notice_key, Notice, State, Wave }

// Other writers wait for a change, so one is kept to about this many rows.
const batch_size = 10_000

// Returns the items that have asked for a review, or whose pause is over.
pub fn due_items(state: State, now: Moment, pause: Duration) -> List<Item> {
  state.to_review.all().keys()
    + state.waves.all_by(it => it.last_notice_at).through(now - pause).keys()
    + state.waves.all_by(it => it.last_notice_at).from(now + pause).keys()
}

// A wave that seems to be in the future is over too, or a clock that was wrong could stall an item
// for years.
fn is_over(wave: Wave, now: Moment, pause: Duration) -> Bool {
  wave.last_notice_at <= now - pause or wave.last_notice_at >= now + pause
}

// Reviews as many items from the front of the list as suit one change, and returns how many.
pub fn review_batch(edit state: State, items: [Item], now: Moment, pause: Duration) -> Size {
  var rows = 0
  for at, item in items {
    if rows >= batch_size { return at }
    rows += 1 + state.watches.count_under(item.0)
    review(edit state, item, now, pause)
  }

  items.size
}

// Tells as many shoppers as the item's wave has room for. A wave begins with its first notice, and
// any room that's left goes to those who connect later.
fn review(edit state: State, item: Item, now: Moment, pause: Duration) {
  state.to_review.remove(item)
  if state.waves.get(item) is some(last) and is_over(last, now, pause) {
    state.waves.remove(item)
    state.histories.put(item.0, state.history(item.0).after_wave(last.notices, last.sales))
  }

  offer = state.offers.get(item) else return
  wave = state.waves.get(item)
    else Wave { per_sale: state.history(item.0).per_sale(), last_notice_at: now }
  room = estimate.wave_size(offer.quantity, wave.per_sale) - wave.notices
  turns = line.first(state, item, offer, min(room, batch_size))
  if turns.is_empty() { return }
  if turns.size == batch_size { state.ask_for_review(item) }

  for turn in turns {
    notice = Notice { id: state.next_number(:notice), restock: offer.restock, ticket: turn.ticket }
    state.notices.put(notice_key(turn.shopper, item), notice)
  }

  state.waves.put(item, Wave { ..wave, notices: wave.notices + turns.size, last_notice_at: now })
}

// Counts a purchase toward the estimate, if the buyer had been told about that item. The notice may
// no longer stand, since the shop can report that an item is sold out before it says who bought it.
pub fn credit_sale(edit state: State, shopper: Name, item: Item) {
  if not state.notices.has(notice_key(shopper, item)) { return }
  if state.waves.update(item, wave => { wave.sales += 1 }) { return }
  state.histories.put(item.0, state.history(item.0).after_late_sale())
}

pub fn end_by_sellout(edit state: State, item: Item) {
  wave = state.waves.get(item) else return
  state.waves.remove(item)
  history = state.history(item.0).after_sellout(wave.notices, wave.sales, wave.per_sale)
  state.histories.put(item.0, history)
}
