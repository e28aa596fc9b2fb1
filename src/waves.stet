// Gives out an item's notices, a wave at a time, and learns from how each wave went.
import ./catalog { Item, Name }
import ./estimate
import ./line
import ./state { notice_key, Notice, State, Ticket, Wave }

// Other writers wait for a change, so one is kept to about this many rows.
const batch_size = 10_000

// Returns the items that have asked for a review, or whose pause is over.
pub fn due_items(state: State, now: Moment, pause: Duration) -> List<Item> {
  state.to_review.all().keys()
    + state.waves.all_by(it => it.last_notice_at).through(now - pause).keys()
    + state.waves.all_by(it => it.last_notice_at).from(now + pause).keys()
}

// A wave that seems to be in the future is over too, or a clock that was wrong could stall an item
// for years.
fn is_over(wave: Wave, now: Moment, pause: Duration) -> Bool {
  now - wave.last_notice_at >= pause or wave.last_notice_at - now >= pause
}

// Reviews as many items from the front of the list as suit one change, and returns how many.
pub fn review_batch(edit state: State, items: [Item], now: Moment, pause: Duration) -> Size {
  var rows = 0
  for at, item in items {
    if rows >= batch_size { return at }
    rows += 1 + state.watches.count_under(item.0)
    review(edit state, item, now, pause)
  }

  items.size
}

// Tells as many shoppers as the item's wave has room for. A wave begins with its first notice, and
// any room that's left goes to those who connect later.
fn review(edit state: State, item: Item, now: Moment, pause: Duration) {
  // Notices are given only for stock that's there, and only to those who are waiting for it.
  claim every shopper: Name {
    if new_notice(old state, state, shopper, item) is some(notice) {
      (old state).offers.row(item) is some(offer)
        and notice.restock == offer.restock
        and line.waiter(old state, item, offer, notice.ticket) == shopper
    }
  }

  // **Fairness.** If anyone is given a notice, so is everyone waiting who asked before them.
  claim every later: Name, ticket: Ticket {
    if new_notice(old state, state, later, item) is some(notice)
        and ticket < notice.ticket
        and (old state).offers.row(item) is some(offer)
        and line.waiter(old state, item, offer, ticket) is some(earlier) {
      new_notice(old state, state, earlier, item) is not none
    }
  }

  // If stock is left after the pause, and anyone is waiting for it, someone is told.
  claim every ticket: Ticket {
    if not ((old state).waves.row(item) is some(last) and now - last.last_notice_at < pause)
        and (old state).offers.row(item) is some(offer)
        and line.waiter(old state, item, offer, ticket) is not none {
      any shopper: Name { new_notice(old state, state, shopper, item) is not none }
    }
  }

  state.to_review.remove(item)
  if state.waves.get(item) is some(last) and is_over(last, now, pause) {
    state.waves.remove(item)
    state.histories.put(item.0, state.history(item.0).after_wave(last.notices, last.sales))
  }

  offer = state.offers.get(item) else return
  wave = state.waves.get(item)
    else Wave { per_sale: state.history(item.0).per_sale(), last_notice_at: now }
  room = estimate.wave_size(offer.quantity, wave.per_sale) - wave.notices
  turns = line.first(state, item, offer, min(room, batch_size))
  if turns.is_empty() { return }
  if turns.size == batch_size { state.ask_for_review(item) }

  give_notices(edit state, item, offer.restock, turns)
  state.waves.put(item, Wave { ..wave, notices: wave.notices + turns.size, last_notice_at: now })
}

fn give_notices(edit state: State, item: Item, restock: Int, turns: [line.Turn]) {
  claim every turn in turns { is_given(state, turn.shopper, item, restock, turns) }
  claim every shopper: Name {
    new_notice(old state, state, shopper, item) is none
      or is_given(state, shopper, item, restock, turns)
  }

  for turn in turns {
    notice = Notice { id: state.next_number(:notice), restock, ticket: turn.ticket }
    state.notices.put(notice_key(turn.shopper, item), notice)
  }
}

spec fn is_given(
  state: State,
  shopper: Name,
  item: Item,
  restock: Int,
  turns: [line.Turn],
) -> Bool {
  state.notices.row(notice_key(shopper, item)) is some(notice)
    and notice.restock == restock
    and any turn in turns { turn.shopper == shopper and turn.ticket == notice.ticket }
}

spec fn new_notice(before: State, after: State, shopper: Name, item: Item) -> Notice? {
  key = notice_key(shopper, item)
  if after.notices.row(key) == before.notices.row(key) { none } else { after.notices.row(key) }
}

// Counts a purchase toward the estimate, if the buyer had been told about that item. The notice may
// no longer stand, since the shop can report that an item is sold out before it says who bought it.
pub fn credit_sale(edit state: State, shopper: Name, item: Item) {
  if not state.notices.has(notice_key(shopper, item)) { return }
  if state.waves.update(item, wave => { wave.sales += 1 }) { return }
  state.histories.put(item.0, state.history(item.0).after_late_sale())
}

pub fn end_by_sellout(edit state: State, item: Item) {
  wave = state.waves.get(item) else return
  state.waves.remove(item)
  history = state.history(item.0).after_sellout(wave.notices, wave.sales, wave.per_sale)
  state.histories.put(item.0, history)
}
