// Ends the watches whose questions have gone unanswered for too long.
import ./catalog { Name }
import ./questions
import ./state { Place, SessionId, State }
import ./watches
import ./waves { Pause }

// How long a question stays open before its watch may lapse.
pub type LapseAfter = Duration where it > 0s

// Returns up to `limit` of the watches that are due a check, from the longest overdue.
pub fn due_places(state: State, now: Moment, limit: Int) -> List<Place> {
  state.to_check.all_by(it => it.at).through(now).limit(limit).keys()
}

// Checks the first watch in the list, and as many more as keep the change to about `max_rows` rows.
pub fn check_batch(
  edit state: State,
  places: [Place],
  now: Moment,
  pause: Pause,
  lapse_after: LapseAfter,
  max_rows: Int,
) {
  var rows = 0
  for at, place in places {
    rows += rows_to_end(state, place)
    if at > 0 and rows > max_rows { return }
    check(edit state, place, now, pause, lapse_after)
  }
}

fn rows_to_end(state: State, place: Place) -> Int {
  shopper = state.watches.get(place)?.shopper else return 1
  1 + (state.sessions.get(shopper)?.size else 0) + state.notices.count_under((shopper, place.0))
}

// Ends the watch if its time has come, or else notes when that will be.
fn check(edit state: State, place: Place, now: Moment, pause: Pause, lapse_after: LapseAfter) {
  state.to_check.remove(place)
  shopper = state.watches.get(place)?.shopper else return
  asked = questions.asked_at(state, place) else return
  ids = state.sessions.get(shopper) else return
  since = state.connected_since.get(shopper) else return
  if now - asked < lapse_after or now - since < pause {
    return state.to_check.put(place, max(asked + lapse_after, since + pause))
  }

  watches.end(edit state, shopper, place.0, [place])
  for id in ids {
    state.lapsed.put((shopper, id), unsent(state, shopper, id) + [place])
  }

  state.add_news(shopper)
}

// Puts a watch behind the others that are due a check.
pub fn postpone(edit state: State, place: Place, now: Moment) {
  if state.to_check.has(place) { state.to_check.put(place, now) }
}

pub fn unsent(state: State, shopper: Name, id: SessionId) -> List<Place> {
  state.lapsed.get((shopper, id)) else []
}

pub fn mark_sent(edit state: State, shopper: Name, id: SessionId, sent: [Place]) {
  rest = unsent(state, shopper, id).filter(place => not sent.has(place))
  if rest.is_empty() { return state.lapsed.remove((shopper, id)) }
  state.lapsed.put((shopper, id), rest)
}
