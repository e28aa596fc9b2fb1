// What a shopper's answers do to the state.
import ./catalog { Item, Name }
import ./line
import ./questions
import ./rejection { Rejection }
import ./state { item_of, notice_key, Notice, State, Ticket }
import ./watches
import ./waves { Pause }

// Says that a watch is still wanted.
pub fn keep(edit state: State, shopper: Name, ticket: Ticket) {
  questions.forget(edit state, watches.place_of(state, shopper, ticket))
}

// Says "not this time" to a notice. It's kept, so that the shopper gets no other in this restock.
pub fn pass(edit state: State, shopper: Name, id: Int, now: Moment, pause: Pause) {
  (item, notice) = find_notice(state, shopper, id) else fail Rejection.missing
  if notice.is_passed { return }
  state.notices.put(notice_key(shopper, item), Notice { ..notice, is_passed: true })
  waves.free_place(edit state, item, id, now, pause)
  answer_for(edit state, shopper, item)
}

fn answer_for(edit state: State, shopper: Name, item: Item) {
  for (place, watch) in watches.of_shopper(state, shopper) {
    if place.0 == item.0 and watch.wish.accepts(item) { questions.forget(edit state, place) }
  }
}

// This reads through the shopper's own notices, which are usually few. An index of ids would add to
// the memory that every notice takes.
fn find_notice(state: State, shopper: Name, id: Int) -> (Item, Notice)? {
  for row in state.notices.all().under(shopper) {
    if row.value().id != id { continue }
    item = item_of(row.key())
    if line.given_notice(state, shopper, item) is some(notice) { return (item, notice) }
  }

  none
}
