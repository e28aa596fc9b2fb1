// Ends the watches whose questions have gone unanswered for too long.
import ./catalog { Name }
import ./questions
import ./state { Place, SessionId, State, sweep_size }
import ./watches
import ./waves { Pause }

// How long a question stays open before its watch may lapse.
pub type LapseAfter = Duration where it > 0s

// Returns a batch of the watches that are due a check, from the longest overdue.
pub fn due_places(state: State, now: Moment) -> List<Place> {
  state.to_check.all_by(it => it.at).through(now).limit(sweep_size).keys()
}

// Checks as many watches from the front of the list as suit one change.
pub fn check_batch(
  edit state: State,
  places: [Place],
  now: Moment,
  pause: Pause,
  lapse_after: LapseAfter,
) {
  var rows = 0
  for place in places {
    if rows >= sweep_size { return }
    rows += check(edit state, place, now, pause, lapse_after)
  }
}

// Ends the watch if its time has come, or else notes when that will be. Returns about how many rows
// it changed.
fn check(
  edit state: State,
  place: Place,
  now: Moment,
  pause: Pause,
  lapse_after: LapseAfter,
) -> Int {
  state.to_check.remove(place)
  shopper = state.watches.get(place)?.shopper else return 1
  asked = questions.asked_at(state, place) else return 1
  since = state.connected_since.get(shopper) else return 1
  if now - asked < lapse_after or now - since < pause {
    state.to_check.put(place, max(asked + lapse_after, since + pause))
    return 1
  }

  ids = state.sessions.get(shopper) else return 1
  rows = 1 + ids.size + state.notices.count_under((shopper, place.0))
  watches.end(edit state, shopper, place.0, [place])
  for id in ids {
    state.lapsed.put((shopper, id), unsent(state, shopper, id) + [place])
  }

  state.add_news(shopper)
  rows
}

pub fn unsent(state: State, shopper: Name, id: SessionId) -> List<Place> {
  state.lapsed.get((shopper, id)) else []
}

pub fn mark_sent(edit state: State, shopper: Name, id: SessionId, sent: [Place]) {
  rest = unsent(state, shopper, id).filter(place => not sent.has(place))
  if rest.is_empty() { return state.lapsed.remove((shopper, id)) }
  state.lapsed.put((shopper, id), rest)
}
