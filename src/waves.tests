// Tests of who gets a notice, on a plain State.
import random
import ./answers
import ./catalog { Name, Price, Quantity }
import ./changes
import ./estimate { History }
import ./notices
import ./review_list
import ./stock
import ./strays
import ./watches
import ./wish { Wish }

const red: Item = ("coat", "M", "red")
const blue: Item = ("coat", "M", "blue")
const pause = 10m
const start = Moment.from_seconds(1_800_000_000)

// Connects a shopper who wants any coat.
fn join(edit state: State, shopper: Name, max_price: Price = 100) {
  sessions.open(edit state, shopper, 1, start)
  _ = watches.start(edit state, shopper, "coat", Wish {
    sizes: :anything,
    colors: :anything,
    max_price,
  })
}

// The shoppers are s1, s2 and so on, in that order.
fn line_of(count: Int) -> State {
  var state = State.new()
  for n in 1..=count { join(edit state, "s{n}") }
  state
}

// Reviews whatever is due at that time, and returns the shoppers who are told, in order.
fn told(edit state: State, after: Duration = 0s) -> Text {
  known = Set.of(state.notices.all().values().map(notice => notice.id))
  now = start + after
  for item in due_items(state, now, pause) { review(edit state, item, now, pause) }
  rows = state.notices.all().to_list().filter(row => not known.has(row.1.id))
  rows.sorted_by(row => row.1.id).map(row => row.0.0).join(" ")
}

fn restock(edit state: State, item: Item, quantity: Quantity, price: Price = 100) -> Text {
  stock.publish(edit state, item, quantity, price, start)
  told(edit state)
}

fn sell(edit state: State, buyer: Name, item: Item, left: Quantity, after: Duration = 0s) {
  stock.record_sale(edit state, buyer, item, left, start + after, pause)
}

fn stands(state: State, shopper: Name, item: Item) -> Bool {
  notices.standing_notice(state, shopper, item, watches.of_shopper(state, shopper)) is not none
}

test "three items summon fifteen of three thousand shoppers" {
  var state = line_of(3_000)
  expect restock(edit state, red, 3) == List.filled_by(15, i => "s{i + 1}").join(" ")
}

test "those who are away or priced out keep their places" {
  var state = State.new()
  join(edit state, "thrifty", max_price: 99)
  for n in 1..=7 { join(edit state, "s{n}") }
  sessions.close(edit state, "s2", 1)
  expect restock(edit state, red, 1) == "s1 s3 s4 s5 s6"

  sessions.open(edit state, "s2", 2, start)
  expect restock(edit state, red, 0) == ""
  expect restock(edit state, red, 1, price: 99) == "thrifty s1 s2 s3 s4"
}

test "a shopper is connected until their last session closes" {
  var state = line_of(1)
  sessions.open(edit state, "s1", 2, start)
  for _ in 0..2 { sessions.close(edit state, "s1", 1) }
  expect restock(edit state, red, 1) == "s1"

  sessions.close(edit state, "s1", 2)
  expect restock(edit state, blue, 1) == ""
}

test "a shopper with two watches is told once, at the older one's turn" {
  var state = line_of(2)
  join(edit state, "s1", max_price: 200)
  expect restock(edit state, red, 1) == "s1 s2"
}

test "a shopper isn't told again if the price rises past one watch, but not past another" {
  var state = line_of(2)
  join(edit state, "s1", max_price: 200)
  expect restock(edit state, red, 1) == "s1 s2"
  expect restock(edit state, red, 1, price: 101) == ""
  expect restock(edit state, red, 1, price: 100) == ""
}

test "watching anew takes no more room in this wave, or in the next" {
  var state = State.new()
  _ = restock(edit state, red, 1)
  for ticket in 1..=6 {
    join(edit state, "fickle")
    expect told(edit state) == if ticket == 1 { "fickle" } else { "" }
    watches.cancel(edit state, "fickle", ticket)
  }

  for shopper in ["ann", "fickle"] { join(edit state, shopper) }
  expect told(edit state, after: pause - 1ms) == "ann"
  expect told(edit state, after: pause * 2) == ""
}

test "a notice that stands again doesn't lengthen the pause" {
  var state = line_of(6)
  expect restock(edit state, red, 1) == "s1 s2 s3 s4 s5"
  watches.cancel(edit state, "s1", 1)
  join(edit state, "s1")
  expect told(edit state, after: pause - 1ms) == ""
  expect told(edit state, after: pause) == "s6"
}

test "a wave's spare room goes to those who come later" {
  var state = line_of(4)
  sessions.close(edit state, "s1", 1)
  expect restock(edit state, red, 1) == "s2 s3 s4"

  join(edit state, "s5")
  expect told(edit state) == "s5"
  sessions.open(edit state, "s1", 2, start)
  expect told(edit state) == "s1"
  join(edit state, "s6")
  expect told(edit state) == ""
}

test "more stock widens a wave, but a count that goes down and up again doesn't" {
  var state = line_of(20)
  expect restock(edit state, red, 1) == "s1 s2 s3 s4 s5"
  expect restock(edit state, red, 2) == "s6 s7 s8 s9 s10"
  expect restock(edit state, red, 1) == ""
  expect restock(edit state, red, 2) == ""
}

test "a price cut reaches those who were priced out" {
  var state = line_of(1)
  expect restock(edit state, red, 1, price: 101) == ""
  expect restock(edit state, red, 1, price: 100) == "s1"
}

test "a purchase withdraws the buyer's notices of other variants" {
  var state = line_of(2)
  for item in [red, blue] { expect restock(edit state, item, 2) == "s1 s2" }

  sell(edit state, "s1", red, 1)
  for item in [red, blue] {
    expect not stands(state, "s1", item) and stands(state, "s2", item)
  }

  expect state.notices.all().keys()
    == [notice_key("s1", blue), notice_key("s2", blue), notice_key("s2", red)]
}

test "a wave that's too large for one change goes on in the next" {
  var state = line_of(changes.max_rows + 2)
  expect restock(edit state, red, changes.max_rows).ends_with(" s{changes.max_rows}")
  expect told(edit state) == "s{changes.max_rows + 1} s{changes.max_rows + 2}"
}

test "a batch ends after a long line, and the items that it left are still due" {
  var state = line_of(changes.max_rows)
  for item in [red, blue] { stock.publish(edit state, item, 1, 100, start) }
  expect review_batch(edit state, due_items(state, start, pause), start, pause) == 1
  expect due_items(state, start, pause) == [red]
}

test "when memory is short, a sign-in lists a product in place of its many items" {
  var state = line_of(1)
  sessions.close(edit state, "s1", 1)
  for color in 0..100 { _ = restock(edit state, ("coat", "M", "{color}"), 1) }
  sessions.open(edit state, "s1", 2, start, list_length: :short)
  expect state.to_review.size() <= review_list.Length.short.max_items
  review_list.expand(edit state, "coat")
  expect told(edit state).words().count() == 100
}

test "a sellout's unwatched notices are removed in batches, and a later restock's are kept" {
  count = changes.max_rows_when_full + 3
  var state = line_of(count)
  _ = restock(edit state, red, count)
  for ticket in 1..=count { watches.cancel(edit state, "s{ticket}", ticket) }
  _ = restock(edit state, red, 0)

  join(edit state, "s1")
  expect restock(edit state, red, 1) == "s1"
  watches.cancel(edit state, "s1", count + 1)

  first = strays.next_keys(state, none)
  strays.remove(edit state, first)
  expect state.notices.size() == 4
  strays.remove(edit state, strays.next_keys(state, first.last()))
  expect state.notices.all().keys() == [notice_key("s1", red)]
}

// ## The pause

test "after each pause, the stock that's left is offered to the next in line" {
  var state = line_of(19)
  expect restock(edit state, red, 2) == "s1 s2 s3 s4 s5 s6 s7 s8 s9 s10"
  sell(edit state, "s4", red, 1)
  expect told(edit state, after: pause - 1ms) == ""

  // Ten notices made one sale, so the estimate has risen to 6.7.
  expect told(edit state, after: pause) == "s11 s12 s13 s14 s15 s16 s17"
  expect told(edit state, after: pause * 2) == "s18 s19"
  expect told(edit state, after: pause * 3) == ""
  expect due_items(state, start + pause * 9, pause).is_empty()
}

test "no wave follows one that sold out" {
  var state = line_of(9)
  expect restock(edit state, red, 1) == "s1 s2 s3 s4 s5"
  sell(edit state, "s4", red, 0)
  expect told(edit state, after: pause) == ""
}

test "a shopper who comes back during the pause leads the next wave" {
  var state = line_of(7)
  sessions.close(edit state, "s1", 1)
  expect restock(edit state, red, 1) == "s2 s3 s4 s5 s6"
  sessions.open(edit state, "s1", 2, start)
  expect told(edit state, after: pause / 2) == ""
  expect told(edit state, after: pause) == "s1 s7"
}

test "the pause counts from a wave's last notice" {
  var state = line_of(4)
  expect restock(edit state, red, 1) == "s1 s2 s3 s4"
  for shopper in ["s5", "s6"] { join(edit state, shopper) }
  expect told(edit state, after: 9m) == "s5"
  expect told(edit state, after: 18m) == ""
  expect told(edit state, after: 19m) == "s6"
}

test "a clock that's set back doesn't stall an item" {
  var state = line_of(6)
  expect restock(edit state, red, 1) == "s1 s2 s3 s4 s5"
  expect told(edit state, after: -1s) == ""
  expect told(edit state, after: -24h) == "s6"
}

// ## Passes

test "a pass makes room until the pause is over, even if the next wave hasn't gone out" {
  after = each(pause - 1ms, pause)
  var state = line_of(5)
  _ = restock(edit state, red, 1)
  answers.pass(edit state, "s1", 1, start + after, pause)
  _ = told(edit state, after: pause)
  expect state.history("coat").notices == if after < pause { 4_000 } else { 5_000 }
}

test "in a wave that was saved before there were passes, only newer notices make room" {
  var state = line_of(4)
  _ = restock(edit state, red, 1)
  state.waves.put(red, Wave { per_sale: 50, notices: 4, last_notice_at: start })
  for shopper in ["s5", "s6", "s7"] { join(edit state, shopper) }
  for (id, next) in [(1, "s5"), (2, ""), (5, "s6")] {
    answers.pass(edit state, "s{id}", id, start, pause)
    expect told(edit state) == next
  }
}

test "buying after passing counts as a sale" {
  var state = line_of(1)
  _ = restock(edit state, red, 1)
  answers.pass(edit state, "s1", 1, start, pause)
  sell(edit state, "s1", red, 0)
  expect state.history("coat") == History { notices: 0, sales: 1_000 }
}

// ## The estimate

test "a wave that sells out makes the product's next one smaller" {
  var state = line_of(20)
  expect restock(edit state, red, 2).words().count() == 10
  sell(edit state, "s1", red, 1)
  sell(edit state, "s2", red, 0)
  expect restock(edit state, blue, 1) == "s3 s4 s5 s6"
  expect state.history("hat").per_sale() == 50
}

test "only a sale to someone who was told counts, and only once" {
  var state = line_of(20)
  _ = restock(edit state, red, 3)
  for buyer in ["s1", "s1", "s20", "guest"] { sell(edit state, buyer, red, 1) }
  expect state.waves.get(red)?.sales == 1
}

test "a sale counts only if the buyer has a watch for the item, though it may be a new one" {
  var state = line_of(2)
  _ = restock(edit state, red, 3)
  for ticket in 1..=2 { watches.cancel(edit state, "s{ticket}", ticket) }
  sell(edit state, "s1", red, 2)
  expect state.waves.get(red)?.sales == 0

  join(edit state, "s2")
  sell(edit state, "s2", red, 1)
  expect state.waves.get(red)?.sales == 1
}

test "a new watch doesn't revive a notice that has yet to be swept" {
  var state = line_of(1)
  for quantity in [1, 0] { _ = restock(edit state, red, quantity) }
  watches.cancel(edit state, "s1", 1)
  join(edit state, "s1")
  sell(edit state, "s1", red, 0)
  expect state.history("coat") == History {}
}

test "a sale after the stock ran out counts with its wave for one pause, and then by itself" {
  (after, per_sale) = each((0s, 42), (pause - 1ms, 42), (pause, 33), (-1s, 42), (-24h, 33))
  var state = line_of(20)
  _ = restock(edit state, red, 1)
  _ = restock(edit state, red, 0)
  if each(false, true) {
    remove_old_sellouts(edit state, start + after, pause)
    expect state.sellouts.has(red) == (per_sale == 42)
  }

  sell(edit state, "s1", red, 0, after)
  expect state.history("coat").per_sale() == per_sale
}

test "a sale that joins a sold-out wave keeps what other variants have taught meanwhile" {
  var state = line_of(20)
  for item in [red, blue] { _ = restock(edit state, item, 2) }
  sell(edit state, "s1", red, 0)
  sell(edit state, "s2", blue, 0)
  sell(edit state, "s3", red, 0)
  expect state.history("coat") == History { notices: 2_437 + 2 * 2_500, sales: 975 + 2 * 1_000 }
}

test "wherever the sellout comes among its sales, the product learns the same" (seed: u32) {
  var rng = random.new(seed), before = line_of(1 + rng.below(12))
  before.histories.put("coat", History { notices: rng.below(90_000), sales: rng.below(30_000) })
  quantity = 1 + rng.below(4)
  _ = restock(edit before, red, quantity)
  _ = told(edit before, after: pause * rng.below(2))

  // Some buyers weren't told, and some buy twice.
  buyers = List.filled_by(quantity, _ => "s{rng.below(8)}")
  learned = List.filled_by(quantity + 1, early => {
    var state = copy before
    for at, buyer in buyers[..early] { sell(edit state, buyer, red, quantity - 1 - at) }

    stock.publish(edit state, red, 0, 100, start)
    for buyer in buyers[early..] { sell(edit state, buyer, red, 0) }
    state.history("coat")
  })

  for history in learned { expect history == learned[quantity] }
}
