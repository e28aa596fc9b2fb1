// The terms that the claims about turns, questions and lapses use. They call none of the code that
// they judge.
import ./catalog { Item, Name }
import ./notice_rules { is_same_notice }
import ./state { NoticeKey, Place, State }
import ./wave_rules { is_untouched, tells_only_waiters }

// ## Turns

pub spec fn turns_of(state: State, place: Place) -> Int {
  state.unanswered.row(place)?.count else 0
}

// Whether a new notice is given at this place in line.
pub spec fn has_turn(before: State, after: State, place: Place) -> Bool {
  any key: NoticeKey {
    key.1 == place.0
      and after.notices.row(key)?.ticket == place.1
      and not is_same_notice(before, after, key)
  }
}

pub spec fn keeps_turns(before: State, after: State, place: Place) -> Bool {
  after.unanswered.row(place) == before.unanswered.row(place)
}

pub spec fn gains_turn(before: State, after: State, place: Place, now: Moment) -> Bool {
  turns_of(after, place) == turns_of(before, place) + 1
    and after.unanswered.row(place)?.last_at == now
}

// A turn counts unless the watch has an open question, or had one counted within a pause of now.
pub spec fn would_count(state: State, place: Place, now: Moment, pause: Duration) -> Bool {
  if state.unanswered.row(place) is some(turns) {
    turns.count < 3 and (now - turns.last_at >= pause or turns.last_at - now >= pause)
  }
}

// A watch's turns stay or are forgotten, unless a new notice at its own place adds one.
pub spec fn counts_only_turns(before: State, after: State, now: Moment) -> Bool {
  every place: Place {
    keeps_turns(before, after, place)
      or after.unanswered.row(place) is none
      or (gains_turn(before, after, place, now) and has_turn(before, after, place))
  }
}

// ## Lapses

// A shopper's time connected starts anew with each connection that isn't beside another.
pub spec fn times_visits(before: State, after: State, now: Moment) -> Bool {
  every shopper: Name {
    if is_connected(after, shopper) {
      after.connected_since.row(shopper)
        == if is_connected(before, shopper) { before.connected_since.row(shopper) } else { now }
    }
  }
}

spec fn is_connected(state: State, shopper: Name) -> Bool {
  state.sessions.row(shopper) is some(ids) and ids.size > 0
}

pub spec fn is_time_up(
  state: State,
  place: Place,
  now: Moment,
  pause: Duration,
  lapse_after: Duration,
) -> Bool {
  state.unanswered.row(place) is some(turns)
    and turns.count == 3
    and now - turns.last_at >= lapse_after
    and state.watches.row(place) is some(watch)
    and state.sessions.row(watch.shopper) is not none
    and state.connected_since.row(watch.shopper) is some(since)
    and now - since >= pause
}

// Only a watch that's still there has turns, and each open question of a connected shopper's is
// going to be checked.
pub spec fn tracks_questions(state: State) -> Bool {
  every place: Place {
    if state.unanswered.row(place) is some(turns) {
      state.watches.row(place) is some(watch)
        and (turns.count < 3
          or state.sessions.row(watch.shopper) is none
          or state.to_check.row(place) is not none)
    }
  }
}

pub proof fn tracks_questions_at_first() { claim tracks_questions(State.new()) }

// ## Lemmas

// A second review replaces no notice that the first ones gave.
pub proof fn turns_add_up(first: State, second: State, third: State, item: Item) {
  require identical(second.offers, first.offers)
  require every each: Item { tells_only_waiters(first, second, each) }
  require tells_only_waiters(second, third, item)
  require every other: Item { other == item or is_untouched(second, third, other) }

  claim every place: Place {
    if has_turn(first, second, place) or has_turn(second, third, place) {
      has_turn(first, third, place)
    }
  }

  prove every key: NoticeKey {
    second.notices.row(key) == first.notices.row(key)
      or third.notices.row(key) == second.notices.row(key)
  } by {
    prove tells_only_waiters(first, second, (key.1, key.2, key.3))
  }
}
