// Counts each watch's unanswered turns. The third opens a question: is it still wanted?
import ./state { Place, State, Turns, Watch }
import ./waves { is_over, Pause }

const turns_to_ask = 3

// Returns when the watch's question opened, if it has one.
pub fn asked_at(state: State, place: Place) -> Moment? {
  turns = try state.unanswered.get(place)
  if turns.count == turns_to_ask { turns.last_at } else { none }
}

// Counts a new notice that was given at this place in line.
pub fn count_turn(edit state: State, place: Place, now: Moment, pause: Pause) {
  var count = 1
  if state.unanswered.get(place) is some(turns) {
    if turns.count == turns_to_ask or not is_over(turns.last_at, now, pause) { return }
    count += turns.count
  }

  state.unanswered.put(place, Turns { count, last_at: now })
  if count == turns_to_ask { state.to_check.put(place, now) }
}

// Has the background task see when each of these watches lapses, if it has a question.
pub fn ask_for_checks(edit state: State, own: [(Place, Watch)], now: Moment) {
  claim every place: Place {
    if (old state).to_check.row(place) is not none { state.to_check.row(place) is not none }
  }

  claim every (place, _) in own {
    if state.unanswered.row(place)?.count == 3 { state.to_check.row(place) == now }
  }

  for (place, _) in own {
    if asked_at(state, place) is not none { state.to_check.put(place, now) }
  }
}

// Forgets the watch's turns, which closes any question.
pub fn forget(edit state: State, place: Place) {
  state.unanswered.remove(place)
  state.to_check.remove(place)
}
