// What becomes of a notice as its shopper's watches come and go. It's kept for as long as its item
// stays in stock, so that they aren't told twice. After that it's needed only while they have a
// watch for it, so that a late purchase still counts. Then it's a *stray*.
//
// Ending a watch or a restock leaves its strays to be swept up later, since it has to work when
// memory is too full for a large change. They count for nothing meanwhile.
import ./catalog { Item, Name }
import ./line
import ./state { item_of, NoticeKey, Place, State, sweep_size, Watch }
import ./watches
import ./wave_rules { is_stray }

// Wakes the shopper's connections if a notice that they already have stands for their new watch.
pub fn take_up(edit state: State, place: Place, watch: Watch) {
  proved require state.watches.row(place) == watch

  claim every shopper: Name { state.news_count(shopper) >= (old state).news_count(shopper) }
  claim every item: Item {
    if item.0 == place.0 and line.stands_for(old state, watch.shopper, item, place.1) {
      state.news_count(watch.shopper) > (old state).news_count(watch.shopper)
    }
  }

  stands = keys_of(state, watch.shopper, place.0).any(key => {
    item = item_of(key)
    line.given_notice(state, watch.shopper, item) is not none
      and state.offers.get(item) is some(offer)
      and watch.wish.is_met_by(item, offer.price)
  })

  if stands { state.add_news(watch.shopper) }
}

pub fn keys_of(state: State, shopper: Name, product: Name) -> List<NoticeKey> {
  state.notices.all().under((shopper, product)).keys()
}

// Returns as many notices as one small change could remove, from the first or from after this one.
pub fn next_keys(state: State, last: NoticeKey?) -> List<NoticeKey> {
  state.notices.all().after(last).limit(sweep_size).keys()
}

pub fn strays_among(state: State, keys: [NoticeKey]) -> List<NoticeKey> {
  claim every key: NoticeKey { result.has(key) == (keys.has(key) and is_stray(state, key)) }

  // Reading a shopper's watches again for each of their notices would be slow.
  var strays = List<NoticeKey>(), owner: Name? = none, own = List<(Place, Watch)>()
  for key in keys {
    invariant if owner is some(shopper) { watches.are_all_of(state, shopper, own) }

    notice = state.notices.get(key) else continue
    if state.offers.get(item_of(key))?.restock == notice.restock { continue }
    if owner != key.0 {
      owner = key.0
      own = watches.of_shopper(state, key.0)
    }

    if not watches.any_accepts(state, key.0, own, item_of(key)) { strays.push(key) }
  }

  strays
}

// Removes those of these notices that are strays.
pub fn sweep(edit state: State, keys: [NoticeKey]) {
  claim every key: NoticeKey {
    state.notices.row(key)
      == if keys.has(key) and is_stray(old state, key) {
        none
      } else {
        (old state).notices.row(key)
      }
  }

  strays = strays_among(state, keys)
  for at, key in strays {
    invariant every each: NoticeKey {
      state.notices.row(each)
        == if strays[..at].has(each) { none } else { (old state).notices.row(each) }
    }

    state.notices.remove(key)
  }
}
