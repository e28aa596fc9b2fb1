// The terms that the claims about waves use: what reviewing an item may do, and what it has to.
// They call none of the code that they judge.
import ./catalog { Item, Name }
import ./line
import ./notice_rules { gets_notice, has_current_notice, notice_of }
import ./pass_rules { has_ever_passed }
import ./review_list
import ./sessions { lists_present }
import ./state { State, Ticket, Wave }

// ## Who is told

// Notices are given only for stock that's there, and only to those who are waiting for it.
pub spec fn tells_only_waiters(before: State, after: State, item: Item) -> Bool {
  every shopper: Name {
    if gets_notice(before, after, shopper, item) {
      notice_of(after, shopper, item) is some(notice)
        and before.offers.row(item) is some(offer)
        and notice.restock == offer.restock
        and not has_ever_passed(after, shopper, item)
        and notice.ticket is some(ticket)
        and line.waiter(before, item, offer, ticket) == shopper
    }
  }
}

// If anyone is given a notice, so is everyone waiting who asked before them.
pub spec fn is_fair(before: State, after: State, item: Item) -> Bool {
  every later: Name, ticket: Ticket {
    if gets_notice(before, after, later, item)
        and notice_of(after, later, item)?.ticket is some(turn)
        and ticket < turn
        and before.offers.row(item) is some(offer)
        and line.waiter(before, item, offer, ticket) is some(earlier) {
      gets_notice(before, after, earlier, item)
    }
  }
}

// ## How many are told, and when

// The number of connected shoppers who have been given a notice of this restock.
pub spec fn audience(state: State, item: Item) -> Int {
  state.sessions.entries().count(entry => has_current_notice(state, entry.0, item))
}

// The item's wave, unless a whole pause lies between its last notice and now.
pub spec fn current_wave(state: State, item: Item, now: Moment, pause: Duration) -> Wave? {
  wave = try state.waves.row(item)
  if now - wave.last_notice_at < pause and wave.last_notice_at - now < pause { wave } else { none }
}

pub spec fn wave_notices(state: State, item: Item, now: Moment, pause: Duration) -> Int {
  current_wave(state, item, now, pause)?.notices else 0
}

// Whether that many notices should sell all of the stock, at the wave's estimate.
pub spec fn are_enough(notices: Int, quantity: Int, tenths_per_sale: Int) -> Bool {
  10 * notices >= quantity * tenths_per_sale
}

pub spec fn is_paused(state: State, item: Item, now: Moment, pause: Duration) -> Bool {
  current_wave(state, item, now, pause) is some(wave)
    and state.offers.row(item) is some(offer)
    and are_enough(wave.notices, offer.quantity, wave.per_sale)
}

pub spec fn has_waiter(state: State, item: Item) -> Bool {
  state.offers.row(item) is some(offer)
    and any ticket: Ticket { line.waiter(state, item, offer, ticket) is not none }
}

// Whether someone should be told about the item now.
pub spec fn is_due(state: State, item: Item, now: Moment, pause: Duration) -> Bool {
  has_waiter(state, item) and not is_paused(state, item, now, pause)
}

// The wave's count goes up by just the number of shoppers who are told.
pub spec fn counts_notices(
  before: State,
  after: State,
  item: Item,
  now: Moment,
  pause: Duration,
) -> Bool {
  wave_notices(after, item, now, pause) - wave_notices(before, item, now, pause)
    == audience(after, item) - audience(before, item)
}

// A wave stays as it is, or it grows and its pause starts again. It keeps its estimate, and it
// never grows by a notice that the stock didn't need.
pub spec fn stops_at_size(
  before: State,
  after: State,
  item: Item,
  now: Moment,
  pause: Duration,
) -> Bool {
  earlier = current_wave(before, item, now, pause)
  later = current_wave(after, item, now, pause)
  later == earlier
    or (later is some(wave)
      and wave.notices > (earlier?.notices else 0)
      and wave.last_notice_at == now
      and wave.sales == (earlier?.sales else 0)
      and (earlier is none or earlier?.per_sale == wave.per_sale)
      and before.offers.row(item) is some(offer)
      and not are_enough(wave.notices - 1, offer.quantity, wave.per_sale))
}

pub spec fn is_untouched(before: State, after: State, item: Item) -> Bool {
  after.waves.row(item) == before.waves.row(item)
    and after.to_review.row(item) == before.to_review.row(item)
    and every shopper: Name { not gets_notice(before, after, shopper, item) }
}

pub spec fn is_review(before: State, after: State, now: Moment, pause: Duration) -> Bool {
  identical(after.offers, before.offers)
    and identical(after.watches, before.watches)
    and identical(after.sessions, before.sessions)
    and every item: Item {
      tells_only_waiters(before, after, item)
        and (is_fair(before, after, item) or not lists_present(before))
        and counts_notices(before, after, item, now, pause)
        and stops_at_size(before, after, item, now, pause)
    }
}

// ## Changes that aren't reviews

// The wave has the same count, estimate and pause as before, unless its item has sold out.
pub spec fn keeps_wave(before: State, after: State, item: Item) -> Bool {
  (was, wave) = (before.waves.row(item), after.waves.row(item))
  (wave is none and after.offers.row(item) is none)
    or (wave?.notices == was?.notices
      and wave?.per_sale == was?.per_sale
      and wave?.last_notice_at == was?.last_notice_at
      and wave?.first_id == was?.first_id)
}

pub spec fn keeps_waves(before: State, after: State) -> Bool {
  every item: Item { keeps_wave(before, after, item) }
}

// ## Nobody is forgotten

// Whether the item has asked for a review, or has a full wave whose pause will bring one.
pub spec fn is_scheduled(state: State, item: Item) -> Bool {
  review_list.is_listed(state, item)
    or (state.waves.row(item) is some(wave)
      and state.offers.row(item) is some(offer)
      and are_enough(wave.notices, offer.quantity, wave.per_sale))
}

pub spec fn forgets_nobody(state: State) -> Bool {
  every item: Item {
    if has_waiter(state, item) { is_scheduled(state, item) }
  }
}

// Nobody is connected when the broker starts, so these hold then, whatever was saved.
pub proof fn forgets_nobody_at_start(state: State) {
  require every shopper: Name { state.sessions.row(shopper) is none }
  claim forgets_nobody(state) and lists_present(state)
}

// ## Lemmas

pub proof fn audience_stays(before: State, after: State, item: Item) {
  require identical(after.sessions, before.sessions)
  require every shopper: Name {
    has_current_notice(after, shopper, item) == has_current_notice(before, shopper, item)
  }

  claim audience(after, item) == audience(before, item)
}

pub proof fn audience_grows(before: State, after: State, item: Item, shopper: Name) {
  require identical(after.sessions, before.sessions) and before.sessions.row(shopper) is not none
  require has_current_notice(after, shopper, item) and not has_current_notice(before, shopper, item)
  require every other: Name {
    other == shopper
      or has_current_notice(after, other, item) == has_current_notice(before, other, item)
  }

  claim audience(after, item) == audience(before, item) + 1

  entries = before.sessions.entries()
  if entries.find_where(entry => entry.0 == shopper) is some(at) {
    count_differs_at(
      entries,
      at,
      entry => has_current_notice(after, entry.0, item),
      entry => has_current_notice(before, entry.0, item),
    )
  }
}
