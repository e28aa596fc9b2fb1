// Gives out an item's notices, a wave at a time.
import ./catalog { Item }
import ./line
import ./state { notice_key, Notice, State, Wave }

const notices_per_sale = 5

// Other writers wait for a change, so one is kept to about this many rows.
const batch_size = 10_000

// Returns the items that have asked for a review, or whose pause is over.
pub fn due_items(state: State, now: Moment, pause: Duration) -> List<Item> {
  state.to_review.all().keys()
    + state.waves.all_by(it => it.last_notice_at).through(now - pause).keys()
    + state.waves.all_by(it => it.last_notice_at).from(now + pause).keys()
}

// A wave that seems to be in the future is over too, or a clock that was wrong could stall an item
// for years.
fn is_over(wave: Wave, now: Moment, pause: Duration) -> Bool {
  wave.last_notice_at <= now - pause or wave.last_notice_at >= now + pause
}

// Reviews as many items from the front of the list as suit one change, and returns how many.
pub fn review_batch(edit state: State, items: [Item], now: Moment, pause: Duration) -> Size {
  var rows = 0
  for at, item in items {
    if rows >= batch_size { return at }
    rows += 1 + state.watches.count_under(item.0)
    review(edit state, item, now, pause)
  }

  items.size
}

// Tells as many shoppers as the item's wave has room for. A wave begins with its first notice, and
// any room that's left goes to those who connect later.
fn review(edit state: State, item: Item, now: Moment, pause: Duration) {
  state.to_review.remove(item)
  if state.waves.get(item) is some(last) and is_over(last, now, pause) { end(edit state, item) }

  offer = state.offers.get(item) else return
  wave = state.waves.get(item) else Wave { last_notice_at: now }
  room = offer.quantity * notices_per_sale - wave.notices
  turns = line.first(state, item, offer, min(room, batch_size))
  if turns.is_empty() { return }
  if turns.size == batch_size { state.ask_for_review(item) }

  for turn in turns {
    notice = Notice { id: state.next_number(:notice), restock: offer.restock, ticket: turn.ticket }
    state.notices.put(notice_key(turn.shopper, item), notice)
  }

  state.waves.put(item, Wave { notices: wave.notices + turns.size, last_notice_at: now })
}

pub fn end(edit state: State, item: Item) { state.waves.remove(item) }
