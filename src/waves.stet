// Gives out an item's notices, a wave at a time, and learns from how each wave went.
import ./catalog { Item, Name }
import ./changes
import ./estimate
import ./line
import ./notice_rules {
  counts_news, gets_notice, is_counted_buyer, keeps_notices, notice_of, sweeps_strays,
}
import ./pass_rules { has_ever_passed, is_from }
import ./question_rules {
  counts_only_turns, gains_turn, has_turn, keeps_turns, tracks_questions, would_count,
}
import ./questions
import ./sessions { lists_present }
import ./state { Place, notice_key, Notice, NoticeKey, Offer, Sellout, State, Wave }
import ./watches
import ./wave_rules {
  audience, counts_notices, current_wave, forgets_nobody, is_due, is_fair, is_paused, is_review,
  is_untouched, stops_at_size, tells_only_waiters,
}

// How long a wave has to buy before the next is sent.
pub type Pause = Duration where it > 0s

spec fn needs_review(state: State, item: Item, now: Moment, pause: Pause) -> Bool {
  state.to_review.row(item) is not none
    or (state.waves.row(item) is not none and current_wave(state, item, now, pause) is none)
}

// Returns the items that have asked for a review, or whose pause is over.
pub fn due_items(state: State, now: Moment, pause: Pause) -> List<Item> {
  claim every item: Item {
    if needs_review(state, item, now, pause) { result.has(item) }
  }

  // An item is listed whenever someone is due a notice of it, once its product has been expanded.
  // `forgets_nobody` is true at each start, and `State.rules` proves that every change keeps it so.
  claim every item: Item {
    if forgets_nobody(state) and is_due(state, item, now, pause) {
      result.has(item) or state.to_expand.row(item.0) is not none
    }
  }

  // It lists no others, so an idle broker makes no changes. The condition only leaves out a pause
  // that reaches past the range of a Moment, which is 18,000 years each way.
  claim if now - (now - pause) == pause and (now + pause) - now == pause {
    every item in result { needs_review(state, item, now, pause) }
  }

  state.to_review.all().keys()
    + state.waves.all_by(it => it.last_notice_at).through(now - pause).keys()
    + state.waves.all_by(it => it.last_notice_at).from(now + pause).keys()
}

// A pause that seems to begin in the future is over too, or a clock that was wrong could stall an
// item for years.
pub fn is_over(since: Moment, now: Moment, pause: Pause) -> Bool {
  now - since >= pause or since - now >= pause
}

// Reviews as many items from the front of the list as suit one change, and returns how many.
pub fn review_batch(
  edit state: State,
  items: [Item],
  now: Moment,
  pause: Pause,
  max_rows: Int = changes.max_rows,
) -> Size {
  claim min(items.size, 1) <= result <= items.size
  claim counts_news(old state, state)
  claim if (old state).has_fresh_numbers() { state.has_fresh_numbers() }
  claim if lists_present(old state) and forgets_nobody(old state) { forgets_nobody(state) }
  claim sweeps_strays(old state, state)
  claim keeps_notices(old state, state)
  claim if tracks_questions(old state) { tracks_questions(state) }
  claim counts_only_turns(old state, state, now)

  // **Waves.** Every item's notices go to those who are waiting, in order, and stop at the wave's
  // size, whatever is in the list and however often.
  claim is_review(old state, state, now, pause)

  // Nobody is told while a full wave's pause lasts.
  claim every item: Item, shopper: Name {
    if is_paused(old state, item, now, pause) { not gets_notice(old state, state, shopper, item) }
  }

  // Whatever was saved, and whatever the time is, a few items never summon a crowd at once.
  claim every item: Item {
    audience(state, item) - audience(old state, item)
      <= 50 * (state.offers.row(item)?.quantity else 0)
  }

  // Each item that it gets to has its wave filled, or has nobody left waiting, unless that would
  // take more than 10,000 notices.
  claim every item in items[..result] {
    not (lists_present(state) and is_due(state, item, now, pause))
      or audience(state, item) - audience(old state, item) >= 10_000
  }

  var rows = 0
  for at, item in items {
    invariant is_review(old state, state, now, pause)
    invariant every place: Place {
      keeps_turns(old state, state, place)
        or (gains_turn(old state, state, place, now) and has_turn(old state, state, place))
    }

    invariant every each in items[..at] {
      not (lists_present(state) and is_due(state, each, now, pause))
        or audience(state, each) - audience(old state, each) >= 10_000
    }

    if at > 0 and rows >= max_rows { return at }
    rows += 1 + state.present.count_under(item.0)
    spec earlier = state
    review(edit state, item, now, pause)
    proof question_rules.turns_add_up(old state, earlier, state, item)
  }

  items.size
}

// Tells as many shoppers as the item's wave has room for. A wave begins with its first notice, and
// any room that's left goes to those who connect later.
fn review(edit state: State, item: Item, now: Moment, pause: Pause) {
  claim tells_only_waiters(old state, state, item)
  claim if lists_present(old state) { is_fair(old state, state, item) }
  claim counts_notices(old state, state, item, now, pause)
  claim stops_at_size(old state, state, item, now, pause)
  claim counts_news(old state, state)
  claim if (old state).has_fresh_numbers() { state.has_fresh_numbers() }
  claim if lists_present(old state) and forgets_nobody(old state) { forgets_nobody(state) }
  claim sweeps_strays(old state, state)
  claim keeps_notices(old state, state)

  // Nobody is told while a full wave's pause lasts.
  claim if is_paused(old state, item, now, pause) { identical(state.notices, old state.notices) }

  // If anyone is due a notice, it tells shoppers until the wave is full or nobody is waiting. Or
  // else it tells 10,000, and asks for another review.
  claim if lists_present(state) and is_due(old state, item, now, pause) {
    any shopper: Name { gets_notice(old state, state, shopper, item) }
  }

  claim if lists_present(state) and is_due(state, item, now, pause) {
    audience(state, item) - audience(old state, item) == 10_000
      and state.to_review.row(item) is not none
  }

  // The product learns from a wave once, when its pause is over.
  claim if (old state).waves.row(item) is some(ended)
      and current_wave(old state, item, now, pause) is none {
    state.history(item.0) == (old state).history(item.0).after_wave(ended.notices, ended.sales)
      and state.waves.row(item) != ended
  } else {
    identical(state.histories, old state.histories)
  }

  // A wave's notices are just those that it gave.
  claim if (old state).has_fresh_numbers() {
    every shopper: Name {
      is_from(state, shopper, item, state.waves.row(item))
        == (gets_notice(old state, state, shopper, item)
          or is_from(old state, shopper, item, current_wave(old state, item, now, pause)))
    }
  }

  // **Turns.** Each new notice is one for the watch at whose place it's given, and for no other.
  claim if tracks_questions(old state) { tracks_questions(state) }
  claim every place: Place {
    if has_turn(old state, state, place) and would_count(old state, place, now, pause) {
      gains_turn(old state, state, place, now)
    } else {
      keeps_turns(old state, state, place)
    }
  }

  // A new wave takes the product's latest estimate.
  claim if current_wave(old state, item, now, pause) is none
      and state.waves.row(item) is some(wave) {
    wave.per_sale == state.history(item.0).per_sale()
  }

  claim every other: Item { other == item or is_untouched(old state, state, other) }
  claim every other: Item {
    if other != item { audience(state, other) == audience(old state, other) }
  } by {
    wave_rules.audience_stays(old state, state, other)
  }

  state.to_review.remove(item)
  if state.waves.get(item) is some(last) and is_over(last.last_notice_at, now, pause) {
    state.waves.remove(item)
    state.histories.put(item.0, state.history(item.0).after_wave(last.notices, last.sales))
  }

  offer = state.offers.get(item) else return
  wave = state.waves.get(item)
    else Wave { per_sale: state.history(item.0).per_sale(), last_notice_at: now }
  room = estimate.wave_size(offer.quantity, wave.per_sale) - wave.notices
  chosen = line.first(state, item, offer, min(room, changes.max_rows))
  if chosen.is_empty() { return }
  if chosen.size == changes.max_rows { state.ask_for_review(item) }

  first_id = wave.first_id else state.peek_number(:notice)
  notices = wave.notices + chosen.size
  give_notices(edit state, item, offer, chosen, now, pause)
  state.waves.put(item, Wave { ..wave, notices, last_notice_at: now, first_id })
  prove gets_notice(old state, state, chosen[0].shopper, item)
}

fn give_notices(
  edit state: State,
  item: Item,
  offer: Offer,
  chosen: [line.Recipient],
  now: Moment,
  pause: Pause,
) {
  proved require state.offers.row(item) == offer and line.are_distinct(chosen)
  proved require every one in chosen { line.waiter(state, item, offer, one.ticket) == one.shopper }

  claim are_given(old state, state, item, offer, chosen)
  claim are_counted(old state, state, item.0, chosen, now, pause)
  claim state.last_number(:notice) == (old state).last_number(:notice) + chosen.size
  claim state.last_number(:ending) == (old state).last_number(:ending)
  claim if tracks_questions(old state) { tracks_questions(state) }
  claim counts_news(old state, state)
  claim if (old state).has_fresh_numbers() { state.has_fresh_numbers() }
  claim audience(state, item) == audience(old state, item) + chosen.size

  for at, one in chosen {
    invariant are_given(old state, state, item, offer, chosen[..at])
    invariant state.last_number(:notice) == (old state).last_number(:notice) + at
    invariant audience(state, item) == audience(old state, item) + at

    spec earlier = state
    notice = Notice { id: state.next_number(:notice), restock: offer.restock, ticket: one.ticket }
    state.notices.put(notice_key(one.shopper, item), notice)
    questions.count_turn(edit state, (item.0, one.ticket), now, pause)
    state.add_news(one.shopper)
    proof wave_rules.audience_grows(earlier, state, item, one.shopper)
  }
}

// Whether each of these recipients has their notice, and no other notice has changed.
spec fn are_given(
  before: State,
  after: State,
  item: Item,
  offer: Offer,
  chosen: [line.Recipient],
) -> Bool {
  (every one in chosen {
    notice_of(after, one.shopper, item) is some(notice)
      and notice.restock == offer.restock
      and notice.ticket == one.ticket
      and not has_ever_passed(after, one.shopper, item)
      and notice.id > before.last_number(:notice)
  })
    and every key: NoticeKey {
      after.notices.row(key) == before.notices.row(key)
        or ((key.1, key.2, key.3) == item and any one in chosen { one.shopper == key.0 })
    }
}

// Whether each of these recipients' turns has been counted if it should be, and no other.
spec fn are_counted(
  before: State,
  after: State,
  product: Name,
  chosen: [line.Recipient],
  now: Moment,
  pause: Pause,
) -> Bool {
  every place: Place {
    is_turn = place.0 == product and any one in chosen { one.ticket == place.1 }
    if is_turn and would_count(before, place, now, pause) {
      gains_turn(before, after, place, now)
    } else {
      keeps_turns(before, after, place)
    }
  }
}

// Takes a notice that's been passed out of its wave's count, if that wave is still running.
pub fn free_place(edit state: State, item: Item, id: Int, now: Moment, pause: Pause) {
  wave = state.waves.get(item) else return
  first_id = wave.first_id else return
  if id < first_id or is_over(wave.last_notice_at, now, pause) { return }
  state.waves.put(item, Wave { ..wave, notices: wave.notices - 1 })

  // A review may read the whole line, so only ask for one if the wave was just full.
  if state.offers.get(item) is some(offer)
      and wave.notices == estimate.wave_size(offer.quantity, wave.per_sale) {
    state.ask_for_review(item)
  }
}

// Counts a purchase toward the estimate, if the buyer had been told about that item and still has a
// watch for it. The notice may no longer stand, since the shop can report that an item is sold out
// before it says who bought it.
pub fn credit_sale(edit state: State, shopper: Name, item: Item, now: Moment, pause: Pause) {
  // A sale that has no running wave joins the one that sold out less than a pause ago, if any.
  claim if not is_counted_buyer(old state, shopper, item)
      or (old state).waves.row(item) is not none {
    identical(state.histories, old state.histories)
      and identical(state.sellouts, old state.sellouts)
  } else if (old state).sellouts.row(item) is some(Sellout { wave, at })
      and now - at < pause
      and at - now < pause {
    state.history(item.0)
        == (old state).history(item.0).after_sellout_sale(wave.notices, wave.sales, wave.per_sale)
      and state.sellouts.row(item)?.wave.sales == wave.sales + 1
      and state.sellouts.row(item)?.at == at
  } else {
    state.history(item.0) == (old state).history(item.0).after_late_sale()
  }

  if not state.notices.has(notice_key(shopper, item)) { return }
  if not watches.any_accepts(state, shopper, watches.of_shopper(state, shopper), item) { return }
  if state.waves.update(item, wave => { wave.sales += 1 }) { return }

  history = state.history(item.0)
  if state.sellouts.get(item) is some(sellout) and not is_over(sellout.at, now, pause) {
    wave = sellout.wave
    state.histories.put(item.0, history.after_sellout_sale(wave.notices, wave.sales, wave.per_sale))
    state.sellouts.put(item, Sellout { ..sellout, wave: Wave { ..wave, sales: wave.sales + 1 } })
  } else {
    state.histories.put(item.0, history.after_late_sale())
  }
}

pub fn end_by_sellout(edit state: State, item: Item, now: Moment) {
  wave = state.waves.get(item) else return
  state.waves.remove(item)
  state.sellouts.put(item, Sellout { wave, at: now })
  history = state.history(item.0).after_sellout(wave.notices, wave.sales, wave.per_sale)
  state.histories.put(item.0, history)
}

// Returns a batch of the items whose sold-out wave takes no more sales.
pub fn old_sellouts(state: State, now: Moment, pause: Pause) -> List<Item> {
  state.sellouts.all_by(it => it.at).through(now - pause).limit(changes.max_rows_when_full).keys()
    + state.sellouts.all_by(it => it.at).from(now + pause).limit(changes.max_rows_when_full).keys()
}

pub fn remove_old_sellouts(edit state: State, now: Moment, pause: Pause) {
  for item in old_sellouts(state, now, pause) { state.sellouts.remove(item) }
}
