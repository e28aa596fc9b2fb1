// Keeps track of which shoppers are connected, and so which watches are present.
import ./catalog { Name }
import ./question_rules { times_visits, tracks_questions }
import ./questions
import ./rejection { Rejection }
import ./review_list
import ./state { only_affects, Place, SessionId, State, Watch }
import ./watches
import ./wave_rules { forgets_nobody }

const max_sessions_per_shopper = 32

spec fn ids_of(state: State, shopper: Name) -> [SessionId] { state.sessions.row(shopper) else [] }

// Whether `present` has each watch of each connected shopper's.
pub spec fn lists_present(state: State) -> Bool {
  every place: Place {
    if state.watches.row(place) is some(watch) and state.sessions.row(watch.shopper) is not none {
      state.present.row(place) is not none
    }
  }
}

pub fn open(
  edit state: State,
  shopper: Name,
  id: SessionId,
  now: Moment,
  list_length: review_list.Length = :unlimited,
) {
  // **Connecting** changes nobody's watches or notices, and nobody else's connections.
  claim only_affects(old state, state, shopper)
  claim identical(state.watches, old state.watches) and identical(state.notices, old state.notices)

  claim fails == (ids_of(old state, shopper).size >= 32)
  claim if succeeds { ids_of(state, shopper) == ids_of(old state, shopper) + [id] }
  claim if forgets_nobody(old state) { forgets_nobody(state) }
  claim if tracks_questions(old state) { tracks_questions(state) }
  claim if lists_present(old state) { lists_present(state) }
  claim times_visits(old state, state, now)

  var ids = state.sessions.get(shopper) else []
  if ids.size >= max_sessions_per_shopper { fail Rejection.full }
  if ids.is_empty() { state.connected_since.put(shopper, now) }
  ids.push(id)
  state.sessions.put(shopper, ids)
  own = watches.of_shopper(state, shopper)
  set_present(edit state, own, true)
  for (place, watch) in own {
    review_list.announce(edit state, place.0, watch, list_length)
  }

  questions.ask_for_checks(edit state, own, now)
}

// It's safe to repeat this, or to call it for a session that never opened.
pub fn close(edit state: State, shopper: Name, id: SessionId) {
  // **Disconnecting** costs nobody a place in line or a notice.
  claim only_affects(old state, state, shopper)
  claim identical(state.watches, old state.watches) and identical(state.notices, old state.notices)

  // Just that session ends, and the shopper counts as connected only if they have another.
  claim ids_of(state, shopper) == ids_of(old state, shopper).filter(other => other != id)
  claim (state.sessions.row(shopper) is none) == ids_of(state, shopper).is_empty()
  claim if lists_present(old state) { lists_present(state) }

  state.lapsed.remove((shopper, id))
  ids = (state.sessions.get(shopper) else return).filter(other => other != id)
  if not ids.is_empty() { return state.sessions.put(shopper, ids) }
  state.sessions.remove(shopper)
  state.connected_since.remove(shopper)
  state.news.remove(shopper)
  set_present(edit state, watches.of_shopper(state, shopper), false)
}

// Adds a shopper's watches to `present`, or removes them.
fn set_present(edit state: State, own: [(Place, Watch)], is_present: Bool) {
  claim every (place, _) in own { (state.present.row(place) is not none) == is_present }
  claim every place: Place {
    state.present.row(place) == (old state).present.row(place)
      or any (each, _) in own { each == place }
  }

  for (place, _) in own {
    if is_present { state.present.put(place, ()) } else { state.present.remove(place) }
  }
}

pub fn is_open(state: State, shopper: Name, id: SessionId) -> Bool {
  state.sessions.get(shopper) is some(ids) and ids.has(id)
}
