// Parses a line into a request. README.md describes the commands.
import ./catalog { Item, Name, Price, Quantity }
import ./rejection { Rejection }

pub const max_line_size = 4_096

// A connection's first line.
pub type SignIn = shop(token: Text)

pub type ShopRequest = stock(item: Item, quantity: Quantity, price: Price) | status(item: Item)

pub fn parse_sign_in(line: [u8]) -> SignIn {
  match words_of(line) {
    ["SHOP", token] => :shop(token)
    else => fail Rejection.unknown
  }
}

pub fn parse_shop_request(line: [u8]) -> ShopRequest {
  match words_of(line) {
    ["STOCK", product, size, color, quantity, price] =>
      :stock(parse_item(product, size, color), parse_quantity(quantity), parse_price(price))
    ["STATUS", product, size, color] => :status(parse_item(product, size, color))
    else => fail Rejection.unknown
  }
}

fn words_of(line: [u8]) -> List<Str> { (line.utf8() else fail Rejection.unknown).words().list() }

fn parse_item(product: Str, size: Str, color: Str) -> Item {
  (parse_name(product), parse_name(size), parse_name(color))
}

fn parse_name(word: Str) -> Name { Name.of(word) else fail Rejection.bad }

fn parse_number(word: Str) -> Int { word.parse_digits(10) else fail Rejection.bad }

fn parse_price(word: Str) -> Price { Price.of(parse_number(word)) else fail Rejection.bad }

fn parse_quantity(word: Str) -> Quantity { Quantity.of(parse_number(word)) else fail Rejection.bad }
