// The broker's data, and the rules that every change to it has to follow.
import server/saved_state
import server/store
import ./catalog { Item, Name, Price, Quantity }
import ./wish { Wish }

// An item that's in stock. `restock` is new each time that it comes back after selling out.
pub data Offer { quantity: Quantity, price: Price, restock: Int } where quantity > 0

// Tickets are given out in order, so a product's watches sort from the longest-waiting.
pub type Ticket = Int
pub type Place = (Name, Ticket)
pub data Watch { shopper: Name, wish: Wish }

pub data WatchIndexes { shopper: store.Index<Name> }

pub WatchIndexes is store.Indexes<Place, Watch> {
  fn add_keys(edit self, _place: Place, watch: Watch) { @shopper.add(watch.shopper) }
}

// Each series counts up from 1, and never gives a number twice.
pub type Series = restock | ticket

pub type State {
  // An item that's sold out has no row.
  pub offers: store.Table<Item, Offer> = store.Table(),

  pub watches: store.Table<Place, Watch, store.InMemory, WatchIndexes> = store.Table(),
  last_numbers: store.Table<Text, Int> = store.Table(),
}

pub State is store.Tables

pub const database = saved_state.Database<State>.new()

pub fn State.new() -> State { State {} }

pub fn State.next_number(edit self, series: Series) -> Int {
  number = (@last_numbers.get(series.name) else 0) + 1
  @last_numbers.put(series.name, number)
  number
}

pub State is saved_state.Stored {
  fn rules(_before: State, _after: State, edit _tx: saved_state.Tx) {}
}
