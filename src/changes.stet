// How the broker makes a change to its data.
import server/rules
import server/saved_state { Edit }
import ./state { database, State }

// For a change that makes the data grow. The store refuses it when memory is short or the disk is
// full. These are inline so that `State.rules` is proved of each caller's own change.
pub inline fn save<R: Copy + Owned, E: Copy + Owned>(change: Edit<State, R, E>) -> R {
  database.change(rules.no_caller(), change)
}

// For a small change that has to work however full the broker is. Shoppers who fill it mustn't keep
// the stock out of date, or keep others from connecting, answering or leaving. Nor may they stop
// the changes that free memory.
pub inline fn save_even_if_full<R: Copy + Owned, E: Copy + Owned>(change: Edit<State, R, E>) -> R {
  database.change(rules.no_caller(), (state, tx) => {
    tx.allow_when_full()
    change(edit state, edit tx)
  })
}
