// What a shopper will accept of a product.
import ./catalog { Item, Name, Price }

// The parser sorts the names and drops repeats, so that the same choice compares as equal.
pub type Choice = anything | one_of(List<Name>)

pub data Wish { sizes: Choice, colors: Choice, max_price: Price }

fn Choice.allows(self, name: Name) -> Bool {
  match self {
    :anything => true
    :one_of(names) => names.has(name)
  }
}

// The caller has already matched the product.
pub fn Wish.accepts(self, item: Item) -> Bool { @sizes.allows(item.1) and @colors.allows(item.2) }

pub fn Wish.is_met_by(self, item: Item, price: Price) -> Bool {
  @accepts(item) and price <= @max_price
}
