// Keeps track of which shoppers are connected.
import ./catalog { Name }
import ./line
import ./rejection { Rejection }
import ./state { SessionId, State }
import ./watches

const max_sessions_per_shopper = 32

pub fn open(edit state: State, shopper: Name, id: SessionId) {
  var ids = state.sessions.get(shopper) else []
  if ids.size >= max_sessions_per_shopper { fail Rejection.full }
  ids.push(id)
  state.sessions.put(shopper, ids)
  for (place, watch) in watches.of_shopper(state, shopper) {
    line.announce(edit state, place.0, watch)
  }
}

// It's safe to repeat this, or to call it for a session that never opened.
pub fn close(edit state: State, shopper: Name, id: SessionId) {
  ids = (state.sessions.get(shopper) else return).filter(other => other != id)
  if ids.is_empty() { state.sessions.remove(shopper) } else { state.sessions.put(shopper, ids) }
}

pub fn is_open(state: State, shopper: Name, id: SessionId) -> Bool {
  state.sessions.get(shopper) is some(ids) and ids.has(id)
}
