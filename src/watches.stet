// Starts and ends watches. A watch is never edited, so it has had its terms for as long as it has
// had its place in line.
import ./catalog { Item, Name }
import ./notice_rules {
  counts_news, is_same_notice, is_stray, is_watching, keeps_notices, sweeps_strays, tells_nobody,
}
import ./notices
import ./question_rules { tracks_questions }
import ./questions
import ./rejection { Rejection }
import ./review_list
import ./sessions { lists_present }
import ./state { notice_key, NoticeKey, only_affects, Place, State, Ticket, Watch }
import ./strays
import ./wave_rules { forgets_nobody }
import ./wish { Wish }

const max_watches = 1_000_000
const max_watches_per_shopper = 100

// Whether the list has all of the shopper's watches, and nothing else.
pub spec fn are_all_of(state: State, shopper: Name, own: [(Place, Watch)]) -> Bool {
  (every (place, watch) in own {
    state.watches.row(place) == watch and watch.shopper == shopper
  })
    and every place: Place {
      if state.watches.row(place)?.shopper == shopper {
        any (each, _) in own { each == place }
      }
    }
}

// Returns a shopper's watches, by product and then oldest first.
pub fn of_shopper(state: State, shopper: Name) -> List<(Place, Watch)> {
  claim are_all_of(state, shopper, result)

  state.watches.all_with_key(it => it.shopper, shopper).to_list()
}

pub fn any_accepts(state: State, shopper: Name, own: [(Place, Watch)], item: Item) -> Bool {
  proved require are_all_of(state, shopper, own)
  claim result == is_watching(state, shopper, item)

  own.any(((place, watch)) => place.0 == item.0 and watch.wish.accepts(item))
}

// Finds one of the shopper's own watches.
pub fn place_of(state: State, shopper: Name, ticket: Ticket) -> Place {
  own = of_shopper(state, shopper)
  (place, _) = own.first_where(((key, _)) => key.1 == ticket) else fail Rejection.missing
  place
}

// Puts a watch at the back of a product's line. One that the shopper already has keeps its place,
// so an app can safely send it again.
pub fn start(
  edit state: State,
  shopper: Name,
  product: Name,
  wish: Wish,
  may_grow: Bool = true,
) -> Ticket {
  claim only_affects(old state, state, shopper)
  claim every key: NoticeKey {
    is_same_notice(old state, state, key)
      or (is_stray(old state, key) and state.notices.row(key) is none)
  }

  claim keeps_notices(old state, state)
  claim if forgets_nobody(old state) { forgets_nobody(state) }
  claim sweeps_strays(old state, state)
  claim if lists_present(old state) { lists_present(state) }

  // The ticket is for just the watch that was asked for, and no other watch comes or goes.
  claim if succeeds {
    state.watches.row((product, result)) == Watch { shopper, wish }
  }

  claim every place: Place {
    state.watches.row(place) == (old state).watches.row(place)
      or (succeeds and place == (product, result) and (old state).watches.row(place) is none)
  }

  // A watch that's sent again keeps its place.
  claim every ticket: Ticket {
    if (old state).watches.row((product, ticket)) == Watch { shopper, wish } {
      succeeds and identical(state.watches, old state.watches)
    }
  }

  // Only a quota or a lack of memory can refuse it.
  claim may_grow or identical(state.watches, old state.watches)
  claim if fails {
    not may_grow
      or (wish.sizes is :one_of(sizes) and sizes.size > 100)
      or (wish.colors is :one_of(colors) and colors.size > 100)
      or of_shopper(old state, shopper).size >= 100
      or (old state).watches.size() >= 1_000_000
  }

  own = of_shopper(state, shopper)
  for (place, watch) in own {
    if place.0 == product and watch.wish == wish { return place.1 }
  }

  if not wish.sizes.is_short() or not wish.colors.is_short() { fail Rejection.full }
  if own.size >= max_watches_per_shopper { fail Rejection.full }
  if state.watches.size() >= max_watches or not may_grow { fail Rejection.full }

  strays.remove(edit state, notices.keys_of(state, shopper, product))  // or they'd count again
  ticket = state.next_number(:ticket)
  watch = Watch { shopper, wish }
  state.watches.insert((product, ticket), watch)
  if state.sessions.has(shopper) { state.present.put((product, ticket), ()) }
  notices.wake_for_new_watch(edit state, (product, ticket), watch)
  review_list.announce(edit state, product, watch)
  ticket
}

pub fn cancel(edit state: State, shopper: Name, ticket: Ticket) {
  claim only_affects(old state, state, shopper)
  claim keeps_notices(old state, state)

  // It ends the shopper's own watch with that ticket. Someone else's is refused just as a ticket
  // that nobody has.
  claim if any product: Name {
    (old state).watches.row((product, ticket))?.shopper == shopper
  } {
    succeeds and any product: Name {
      (old state).watches.row((product, ticket))?.shopper == shopper
        and state.watches.row((product, ticket)) is none
    }
  } else {
    fails :missing
  }

  // The shopper's other watches stay, and so do their notices.
  claim every place: Place {
    place.1 == ticket or state.watches.row(place) == (old state).watches.row(place)
  }

  claim identical(state.notices, old state.notices)

  end(edit state, [place_of(state, shopper, ticket)])
}

pub spec fn after_purchase(row: Watch?, place: Place, buyer: Name, item: Item) -> Watch? {
  watch = try row
  if place.0 == item.0 and watch.shopper == buyer and watch.wish.accepts(item) { none } else { row }
}

// Ends each of the buyer's watches that accepts the item, whatever they paid for it. Their notice
// of it goes too, so that they can queue for another.
pub fn end_by_purchase(edit state: State, shopper: Name, item: Item) {
  claim only_affects(old state, state, shopper)
  claim tells_nobody(old state, state)
  claim counts_news(old state, state)
  claim sweeps_strays(old state, state)
  claim if (old state).has_fresh_numbers() { state.has_fresh_numbers() }
  claim every place: Place {
    state.watches.row(place) == after_purchase((old state).watches.row(place), place, shopper, item)
  }

  ended = of_shopper(state, shopper)
    .filter(((place, watch)) => place.0 == item.0 and watch.wish.accepts(item))
    .map(((place, _)) => place)
  end(edit state, ended)
  state.notices.remove(notice_key(shopper, item))
}

pub fn end(edit state: State, places: [Place]) {
  // It's a small change however many notices there are, so it works when memory is full.
  claim identical(state.notices, old state.notices)

  claim if (old state).has_fresh_numbers() { state.has_fresh_numbers() }
  claim keeps_notices(old state, state)
  claim tells_nobody(old state, state)
  claim counts_news(old state, state)
  claim if forgets_nobody(old state) { forgets_nobody(state) }
  claim sweeps_strays(old state, state)
  claim every place: Place {
    state.watches.row(place)
      == if places.has(place) { none } else { (old state).watches.row(place) }
  }

  claim if lists_present(old state) { lists_present(state) }

  // Ending a watch closes its question, and no other.
  claim if tracks_questions(old state) { tracks_questions(state) }
  claim every place: Place {
    state.unanswered.row(place)
      == if places.has(place) { none } else { (old state).unanswered.row(place) }
  }

  for at, place in places {
    invariant every each: Place {
      state.watches.row(each)
        == if places[..at].has(each) { none } else { (old state).watches.row(each) }
    }

    state.watches.remove(place)
    state.present.remove(place)
    questions.forget(edit state, place)
  }

  if not places.is_empty() { state.ask_for_sweep() }
}
