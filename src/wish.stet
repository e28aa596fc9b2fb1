// What a shopper will accept of a product.
import ./catalog { Item, Name, Price }

// The parser sorts the names and drops repeats, so that the same choice compares as equal.
pub type Choice = anything | one_of(List<Name>)

pub data Wish { sizes: Choice, colors: Choice, max_price: Price }

// Each name takes memory, and is compared with every variant in stock while other writers wait.
// This isn't a `where`, since saved watches may have more.
pub const max_names = 100

pub fn Choice.is_short(self) -> Bool {
  if self is :one_of(names) { names.size <= max_names } else { true }
}

spec fn is_chosen(choice: Choice, name: Name) -> Bool {
  choice is :anything or (choice is :one_of(names) and any each in names { each == name })
}

fn Choice.allows(self, name: Name) -> Bool {
  match self {
    :anything => true
    :one_of(names) => names.has(name)
  }
}

// The caller has already matched the product.
pub fn Wish.accepts(self, item: Item) -> Bool {
  claim result == (is_chosen(@sizes, item.1) and is_chosen(@colors, item.2))

  @sizes.allows(item.1) and @colors.allows(item.2)
}

pub fn Wish.is_met_by(self, item: Item, price: Price) -> Bool {
  claim result == (@accepts(item) and not (price > @max_price))

  price <= @max_price and @accepts(item)
}
