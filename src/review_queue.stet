// Works through the items that are due a review, so that no product holds up the others.
import server/listener
import ./catalog { Item, Name }
import ./changes
import ./memory
import ./review_list
import ./state { database }
import ./waves { Pause }

pub type ReviewQueue { items: List<Item> = [] }

// Waves wait while there's no room for their notices.
pub type Progress = went_on | no_room

pub fn ReviewQueue.new() -> ReviewQueue { ReviewQueue {} }

pub fn ReviewQueue.is_empty(self) -> Bool { @items.is_empty() }

// Reviews items for about this long. If that isn't enough, the product that it was on goes to the
// back. If it can't go on, the queue is left empty, and its items are still due at the next call.
pub fn ReviewQueue.review_for(edit self, time: Duration, pause: Pause) -> Progress {
  began = Clock.monotonic()
  items = with_due_items(replace(edit @items, []), pause) else return :no_room
  until = Clock.monotonic() + max(time, Clock.monotonic() - began)  // A huge list is slow to make.
  rows = changes.rows_that_fit()
  var done = 0

  // A shutdown hangs up on idle apps first, so a wave would go to the slowest.
  while done < items.size and not listener.is_stopping() {
    if not has_room() { return :no_room }
    rest = items[done..]
    done += changes.save((state, tx) => waves.review_batch(edit state, rest, tx.now, pause, rows))
    if Clock.monotonic() >= until {
      @items = move_to_back(items[done..], items[done - 1].0)
      break
    }
  }

  :went_on
}

// Returns none if there's no room to list them. A product that's in the queue gets no more items,
// so that those which keep asking for a review can't starve its others.
fn with_due_items(take items: List<Item>, pause: Pause) -> List<Item>? {
  for product in database.state().to_expand.all().keys() {
    if not has_room() { return none }
    changes.save((state, _) => review_list.expand(edit state, product))
  }

  if database.state().to_review.size() > 0 and not has_room() { return none }
  queued = Set.of(items.map(item => item.0))
  for item in take waves.due_items(database.state(), Clock.now(), pause) {
    if not queued.has(item.0) { items.push(item) }
  }

  items
}

fn move_to_back(items: [Item], product: Name) -> List<Item> {
  items.filter(item => item.0 != product) + items.filter(item => item.0 == product)
}

expect move_to_back([("coat", "M", "red"), ("hat", "M", "red"), ("coat", "L", "red")], "coat")
  == [("hat", "M", "red"), ("coat", "M", "red"), ("coat", "L", "red")]

fn has_room() -> Bool { memory.has_room_for(:wave) }
