// What becomes of a notice as its shopper's watches come and go. It's kept for as long as its item
// stays in stock, so that they aren't told twice. After that it's kept only while they have a watch
// for it, so that a late purchase still counts.
import ./catalog { Item, Name }
import ./line
import ./state { item_of, Notice, NoticeKey, only_affects, Place, State, sweep_size, Ticket, Watch }
import ./watches { are_all_of }
import ./wave_rules { has_heard, keeps_notices }

// Whether the notice under this key is one that a new watch would take up.
spec fn is_up_for(state: State, key: NoticeKey, product: Name, watch: Watch) -> Bool {
  key.0 == watch.shopper
    and key.1 == product
    and has_heard(state, key.0, item_of(key))
    and state.notices.row(key)?.ticket is none
    and watch.wish.accepts(item_of(key))
}

// Whether the notice under this key is the same as before, except that it now has this ticket.
spec fn has_passed_to(before: State, after: State, key: NoticeKey, ticket: Ticket?) -> Bool {
  before.notices.row(key) is some(notice) and after.notices.row(key) == Notice { ..notice, ticket }
}

// Gives a new watch the notices that its shopper already has of the items that it accepts.
pub fn take_up(edit state: State, place: Place, watch: Watch) {
  proved require state.watches.row(place) == watch

  claim every key: NoticeKey {
    if is_up_for(old state, key, place.0, watch) {
      has_passed_to(old state, state, key, place.1)
    } else {
      state.notices.row(key) == (old state).notices.row(key)
    }
  }

  claim every shopper: Name { state.news_count(shopper) >= (old state).news_count(shopper) }
  claim every item: Item {
    if item.0 == place.0 and line.stands_for(old state, watch.shopper, item, place.1) {
      state.news_count(watch.shopper) > (old state).news_count(watch.shopper)
    }
  }

  rows = state.notices.all().under((watch.shopper, place.0)).to_list()
  for at, (key, notice) in rows {
    invariant every each: NoticeKey {
      state.notices.row(each) == (old state).notices.row(each)
        or (is_up_for(old state, each, place.0, watch)
          and has_passed_to(old state, state, each, place.1))
    }

    invariant every shopper: Name { state.news_count(shopper) >= (old state).news_count(shopper) }
    invariant every (done, _) in rows[..at] {
      if is_up_for(old state, done, place.0, watch) {
        has_passed_to(old state, state, done, place.1)
      }
    }

    invariant every (done, _) in rows[..at] {
      if line.stands_for(old state, watch.shopper, item_of(done), place.1) {
        state.news_count(watch.shopper) > (old state).news_count(watch.shopper)
      }
    }

    item = item_of(key)
    offer = state.offers.get(item) else continue
    if offer.restock != notice.restock or not watch.wish.accepts(item) { continue }
    if notice.ticket is none { state.notices.put(key, Notice { ..notice, ticket: place.1 }) }
    if offer.price <= watch.wish.max_price { state.add_news(watch.shopper) }
  }
}

// Whether the notice under this key is for one of these watches.
spec fn is_for(
  state: State,
  key: NoticeKey,
  shopper: Name,
  product: Name,
  places: [Place],
) -> Bool {
  key.0 == shopper
    and key.1 == product
    and state.notices.row(key)?.ticket is some(ticket)
    and places.has((product, ticket))
}

// The notice has gone to a watch that accepts its item. If there's none, it's kept just if it's of
// the current restock.
spec fn is_handed_over(before: State, after: State, key: NoticeKey) -> Bool {
  if after.notices.row(key)?.ticket is some(heir) {
    return line.wants(before, key.0, item_of(key), heir) and has_passed_to(before, after, key, heir)
  }

  (every ticket: Ticket { not line.wants(before, key.0, item_of(key), ticket) })
    and if has_heard(before, key.0, item_of(key)) {
      has_passed_to(before, after, key, none)
    } else {
      after.notices.row(key) is none
    }
}

// Passes the notices of watches that have ended to those that the shopper still has.
pub fn hand_over(
  edit state: State,
  shopper: Name,
  product: Name,
  ended: [Place],
  remaining: [(Place, Watch)],
) {
  proved require are_all_of(state, shopper, remaining)

  claim every key: NoticeKey {
    if is_for(old state, key, shopper, product, ended) {
      is_handed_over(old state, state, key)
    } else {
      state.notices.row(key) == (old state).notices.row(key)
    }
  }

  rows = state.notices.all().under((shopper, product)).to_list()
  for at, (key, notice) in rows {
    invariant every each: NoticeKey {
      state.notices.row(each) == (old state).notices.row(each)
        or (is_for(old state, each, shopper, product, ended)
          and is_handed_over(old state, state, each))
    }

    invariant every (done, _) in rows[..at] {
      if is_for(old state, done, shopper, product, ended) { is_handed_over(old state, state, done) }
    }

    if not (notice.ticket is some(ticket) and ended.has((product, ticket))) { continue }
    item = item_of(key)
    heir = first_to_accept(remaining, item)
    if heir is none and state.offers.get(item)?.restock != notice.restock {
      state.notices.remove(key)
    } else {
      state.notices.put(key, Notice { ..notice, ticket: heir })
    }
  }
}

fn first_to_accept(own: [(Place, Watch)], item: Item) -> Ticket? {
  claim if result is some(ticket) {
    any (place, watch) in own { place == (item.0, ticket) and watch.wish.accepts(item) }
  } else {
    every (place, watch) in own { place.0 != item.0 or not watch.wish.accepts(item) }
  }

  for (place, watch) in own {
    if place.0 == item.0 and watch.wish.accepts(item) { return place.1 }
  }

  none
}

// A sellout leaves its unwatched notices to `sweep`, since there may be more of them than one
// change can remove. They count for nothing meanwhile.
pub fn end_restock(edit state: State, restock: Int) {
  if has_unwatched(state, restock) { state.to_sweep.put(restock, ()) }
}

// Removes as many of those as suit one change.
pub fn sweep(edit state: State) {
  claim keeps_notices(old state, state)
  claim every key: NoticeKey {
    state.notices.row(key) == (old state).notices.row(key)
      or (state.notices.row(key) is none and (old state).notices.row(key)?.ticket is none)
  }

  var rows = 0
  for restock in state.to_sweep.all().limit(sweep_size).keys() {
    if rows >= sweep_size { return }
    keys = state.notices.all_with_key(it => it.unwatched, restock).limit(sweep_size).keys()
    for key in keys {
      // A restock's number is never reused, but this way the rules hold whatever was saved.
      if line.given_notice(state, key.0, item_of(key)) is none { state.notices.remove(key) }
    }

    if not has_unwatched(state, restock) { state.to_sweep.remove(restock) }
    rows += 1 + keys.size
  }
}

fn has_unwatched(state: State, restock: Int) -> Bool {
  state.notices.count_by(it => it.unwatched, restock) > 0
}
