// Names and amounts. Each one's range is part of its type, so it's checked once, where it's read
// from a request or from the disk.

// The shop's own id for a product, a size, a color or a shopper.
pub type Name = Text where is_name(it)

pub type Price = Int where 0 <= it <= 1_000_000_000_000  // In the currency's smallest unit.
pub type Quantity = Int where 0 <= it <= 1_000_000_000

// One variant of a product: the product, its size and its color.
pub type Item = (Name, Name, Name)

// The protocol uses spaces, commas and stars itself.
fn is_name(text: Str) -> Bool {
  1 <= text.size <= 64 and text.bytes.all(c => c is '!'..='~' and c is not ',' | '*')
}
