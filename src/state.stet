// The broker's data, and the rules that every change to it has to follow.
import server/saved_state
import server/store
import ./catalog { Item, Price, Quantity }

// An item that's in stock. `restock` is new each time that it comes back after selling out.
pub data Offer { quantity: Quantity, price: Price, restock: Int } where quantity > 0

// Each series counts up from 1, and never gives a number twice.
pub type Series = restock

pub type State {
  // An item that's sold out has no row.
  pub offers: store.Table<Item, Offer> = store.Table(),

  last_numbers: store.Table<Text, Int> = store.Table(),
}

pub State is store.Tables

pub const database = saved_state.Database<State>.new()

pub fn State.new() -> State { State {} }

pub fn State.next_number(edit self, series: Series) -> Int {
  number = (@last_numbers.get(series.name) else 0) + 1
  @last_numbers.put(series.name, number)
  number
}

pub State is saved_state.Stored {
  fn rules(_before: State, _after: State, edit _tx: saved_state.Tx) {}
}
