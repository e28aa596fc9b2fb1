// Parses requests, and writes the lines that describe the state. README.md describes the commands.
import codec
import ./catalog { Item, Name, Price, Quantity }
import ./rejection { Rejection }
import ./state { Place, Ticket, Watch }
import ./wish { Choice, Wish }

pub const max_line_size = 4_096

// A connection's first line.
pub type SignIn = shop(token: Text) | shopper(name: Name, signature: List<u8>)

pub type ShopRequest =
  | stock(item: Item, quantity: Quantity, price: Price)
  | sold(shopper: Name, item: Item, left: Quantity)
  | status(item: Item)

pub type ShopperRequest =
  | watch(product: Name, wish: Wish)
  | unwatch(ticket: Ticket)
  | list
  | pass(id: Int)
  | unpass(id: Int)
  | keep(ticket: Ticket)

// ## Requests

pub fn parse_sign_in(line: [u8]) -> SignIn {
  match words_of(line) {
    ["SHOP", token] => :shop(token)
    ["SHOPPER", name, signature] =>
      :shopper(parse_name(name), codec.from_hex(signature) else fail Rejection.denied)
    else => fail Rejection.unknown
  }
}

pub fn parse_shop_request(line: [u8]) -> ShopRequest {
  match words_of(line) {
    ["STOCK", product, size, color, quantity, price] =>
      :stock(parse_item(product, size, color), parse_quantity(quantity), parse_price(price))
    ["SOLD", shopper, product, size, color, left] =>
      :sold(parse_name(shopper), parse_item(product, size, color), parse_quantity(left))
    ["STATUS", product, size, color] => :status(parse_item(product, size, color))
    else => fail Rejection.unknown
  }
}

pub fn parse_shopper_request(line: [u8]) -> ShopperRequest {
  match words_of(line) {
    ["WATCH", product, sizes, colors, max_price] => :watch(parse_name(product), Wish {
      sizes: parse_choice(sizes),
      colors: parse_choice(colors),
      max_price: parse_price(max_price),
    })
    ["UNWATCH", ticket] => :unwatch(parse_number(ticket))
    ["LIST"] => :list
    ["PASS", id] => :pass(parse_number(id))
    ["UNPASS", id] => :unpass(parse_number(id))
    ["KEEP", ticket] => :keep(parse_number(ticket))
    else => fail Rejection.unknown
  }
}

fn words_of(line: [u8]) -> List<Str> { (line.utf8() else fail Rejection.unknown).words().list() }

fn parse_item(product: Str, size: Str, color: Str) -> Item {
  (parse_name(product), parse_name(size), parse_name(color))
}

fn parse_choice(word: Str) -> Choice {
  if word == "*" { return :anything }
  var names = word.split(',').map(name => parse_name(name)).sorted()
  names.dedup()
  :one_of(names)
}

fn parse_name(word: Str) -> Name { Name.of(word) else fail Rejection.bad }

fn parse_number(word: Str) -> Int { word.parse_digits(10) else fail Rejection.bad }

fn parse_price(word: Str) -> Price { Price.of(parse_number(word)) else fail Rejection.bad }

fn parse_quantity(word: Str) -> Quantity { Quantity.of(parse_number(word)) else fail Rejection.bad }

// ## Replies and notices

pub fn notice_line(id: Int, item: Item, price: Price) -> Text {
  (product, size, color) = item
  "NOTICE {id} {product} {size} {color} {price}\n"
}

pub fn question_line(place: Place) -> Text { "CONFIRM {place.1} {place.0}\n" }

pub fn lapse_line(place: Place) -> Text { "LAPSED {place.1} {place.0}\n" }

pub fn watch_list(rows: [(Place, Watch)]) -> Text {
  var text = "OK {rows.size}"
  for ((product, ticket), watch) in rows {
    Wish { sizes, colors, max_price } = watch.wish
    text.add("\nWATCH {ticket} {product} {choice_word(sizes)} {choice_word(colors)} {max_price}")
  }

  text
}

fn choice_word(choice: Choice) -> Text {
  match choice {
    :anything => "*"
    :one_of(names) => names.join(",")
  }
}
