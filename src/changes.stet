// How the broker makes a change to its data, and how large one may be.
import runtime
import server/rules
import server/saved_state { Edit }
import ./memory
import ./state { database, State }

// ## Saving

// For a change that makes the data grow. The store refuses it when memory is short or the disk is
// full. These are inline so that `State.rules` is proved of each caller's own change.
pub inline fn save<R: Copy + Owned, E: Copy + Owned>(change: Edit<State, R, E>) -> R {
  database.change(rules.no_caller(), change)
}

// For a small change that has to work however full the broker is. Shoppers who fill it mustn't keep
// the stock out of date, or keep others from connecting, answering or leaving. Nor may they stop
// the changes that free memory.
pub inline fn save_even_if_full<R: Copy + Owned, E: Copy + Owned>(change: Edit<State, R, E>) -> R {
  database.change(rules.no_caller(), (state, tx) => {
    tx.allow_when_full()
    change(edit state, edit tx)
  })
}

// ## Sizes

// Other writers wait for a change, so one is kept to about this many rows.
pub const max_rows = 10_000

// One that has to work when memory is full is kept to this many.
pub const max_rows_when_full = 200

// Each row takes up to a kilobyte or so while it's being saved, so this keeps a large change to a
// few percent of the memory.
pub fn rows_that_fit() -> Int {
  limit = runtime.read(:memory_limit) else return max_rows
  min(limit / (32 << 10), max_rows)
}

// For work that goes on when memory is full. One large change is far quicker than many small ones,
// but would then be refused.
pub fn rows_that_fit_now() -> Int {
  if memory.has_room_for(:wave) { rows_that_fit() } else { max_rows_when_full }
}
