// Gives out an item's notices, a wave at a time.
import ./catalog { Item }
import ./line
import ./state { notice_key, Notice, State, Wave }

const notices_per_sale = 5

// Tells as many shoppers as the item's wave has room for. A wave begins with its first notice, and
// any room that's left goes to those who connect later.
pub fn review(edit state: State, item: Item) {
  state.to_review.remove(item)
  offer = state.offers.get(item) else return
  wave = state.waves.get(item) else Wave {}
  room = offer.quantity * notices_per_sale - wave.notices
  turns = line.first(state, item, offer, room)
  if turns.is_empty() { return }

  for turn in turns {
    notice = Notice { id: state.next_number(:notice), restock: offer.restock, ticket: turn.ticket }
    state.notices.put(notice_key(turn.shopper, item), notice)
  }

  state.waves.put(item, Wave { notices: wave.notices + turns.size })
}

pub fn end(edit state: State, item: Item) { state.waves.remove(item) }
