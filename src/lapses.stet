// Ends the watches whose questions have gone unanswered for too long.
import ./catalog { Name }
import ./notice_rules { counts_news, keeps_notices, sweeps_strays, tells_nobody }
import ./question_rules { is_time_up, keeps_turns, tracks_questions }
import ./questions
import ./state { Place, SessionId, State }
import ./watches
import ./wave_rules { forgets_nobody }
import ./waves { Pause }

// How long a question stays open before its watch may lapse.
pub type LapseAfter = Duration where it > 0s

// Returns up to `limit` of the watches that are due a check, from the longest overdue.
pub fn due_places(state: State, now: Moment, limit: Int) -> List<Place> {
  state.to_check.all_by(it => it.at).through(now).limit(limit).keys()
}

// Checks the first watch in the list, and as many more as keep the change to about `max_rows` rows.
pub fn check_batch(
  edit state: State,
  places: [Place],
  now: Moment,
  pause: Pause,
  lapse_after: LapseAfter,
  max_rows: Int,
) {
  claim if (old state).has_fresh_numbers() { state.has_fresh_numbers() }
  claim if forgets_nobody(old state) { forgets_nobody(state) }
  claim sweeps_strays(old state, state)
  claim if tracks_questions(old state) { tracks_questions(state) }
  claim keeps_notices(old state, state)
  claim tells_nobody(old state, state)
  claim counts_news(old state, state)

  // **Lapses.** A watch is lost only after three turns and its question's whole time, and when its
  // shopper has been here for a whole pause, whatever is in the list.
  claim every place: Place {
    (state.watches.row(place) == (old state).watches.row(place)
        and keeps_turns(old state, state, place))
      or (is_time_up(old state, place, now, pause, lapse_after) and is_gone(state, place))
  }

  // The first in the list always gets its check.
  claim if places.first() is some(first) and is_time_up(old state, first, now, pause, lapse_after) {
    is_gone(state, first)
  }

  var rows = 0
  for at, place in places {
    rows += rows_to_end(state, place)
    if at > 0 and rows > max_rows { return }
    check(edit state, place, now, pause, lapse_after)
  }
}

spec fn is_gone(state: State, place: Place) -> Bool {
  state.watches.row(place) is none and state.unanswered.row(place) is none
}

fn rows_to_end(state: State, place: Place) -> Int {
  shopper = state.watches.get(place)?.shopper else return 1
  1 + (state.sessions.get(shopper)?.size else 0)
}

// Ends the watch if its time has come, or else notes when that will be.
fn check(edit state: State, place: Place, now: Moment, pause: Pause, lapse_after: LapseAfter) {
  claim if (old state).has_fresh_numbers() { state.has_fresh_numbers() }
  claim if forgets_nobody(old state) { forgets_nobody(state) }
  claim sweeps_strays(old state, state)
  claim if tracks_questions(old state) { tracks_questions(state) }
  claim keeps_notices(old state, state)
  claim tells_nobody(old state, state)
  claim counts_news(old state, state)
  claim every each: Place {
    if each == place and is_time_up(old state, place, now, pause, lapse_after) {
      is_gone(state, each)
    } else {
      state.watches.row(each) == (old state).watches.row(each)
        and keeps_turns(old state, state, each)
    }
  }

  state.to_check.remove(place)
  shopper = state.watches.get(place)?.shopper else return
  asked = questions.asked_at(state, place) else return
  ids = state.sessions.get(shopper) else return
  since = state.connected_since.get(shopper) else panic("a first session sets this")
  if now - asked < lapse_after or now - since < pause {
    return state.to_check.put(place, max(asked + lapse_after, since + pause))
  }

  watches.end(edit state, [place])
  add_unsent(edit state, shopper, ids, place)
  state.add_news(shopper)
}

fn add_unsent(edit state: State, shopper: Name, ids: [SessionId], place: Place) {
  // No other connection hears of it.
  claim every key: (Name, SessionId) {
    (key.0 == shopper and ids.has(key.1)) or state.lapsed.row(key) == (old state).lapsed.row(key)
  }

  for id in ids {
    state.lapsed.put((shopper, id), unsent(state, shopper, id) + [place])
  }
}

pub fn unsent(state: State, shopper: Name, id: SessionId) -> List<Place> {
  state.lapsed.get((shopper, id)) else []
}

pub fn mark_sent(edit state: State, shopper: Name, id: SessionId, sent: [Place]) {
  rest = unsent(state, shopper, id).filter(place => not sent.has(place))
  if rest.is_empty() { return state.lapsed.remove((shopper, id)) }
  state.lapsed.put((shopper, id), rest)
}
