// Compares the broker with a plain model of SPEC.md, over long runs of random events. The model
// takes only the estimate from the real code, and estimate.tests covers that.
import random
import ./catalog { Item }
import ./estimate
import ./line
import ./sessions
import ./state { State }
import ./stock
import ./watches
import ./waves
import ./wish { Wish }

const pause = 10m
const shoppers: List<Text> = ["a", "b", "c", "d", "e", "f", "g", "h"]

const items: List<Item> = [
  ("coat", "M", "red"),
  ("coat", "M", "blue"),
  ("coat", "L", "red"),
  ("hat", "M", "red"),
]

// An empty size or color stands for any.
data Terms { product: Text, size: Text, color: Text, max_price: Int }
data Request { ticket: Int, shopper: Text, terms: Terms }

// `told` has the ticket by which each shopper last heard of the item, since it was last sold out.
data Shelf {
  quantity: Int = 0,
  price: Int = 0,
  told: Map<Text, Int> = Map(),
  wave_notices: Int = 0,
  wave_tenths: Int = 0,
  wave_ends: Moment = Moment.epoch(),
}

data Model {
  now: Moment = Moment.from_seconds(1_800_000_000),
  requests: List<Request> = [],  // oldest first
  connected: Set<Text> = Set(),
  shelves: List<Shelf> = List.filled(4, Shelf {}),
}

fn Terms.fit(self, item: Item) -> Bool {
  @product == item.0 and (@size == "" or @size == item.1) and (@color == "" or @color == item.2)
}

fn Model.matches(self, at: Int) -> List<Request> {
  shelf = @shelves[at]
  @requests.filter(request => {
    shelf.quantity > 0 and request.terms.fit(items[at]) and shelf.price <= request.terms.max_price
  })
}

fn Model.knows(self, shopper: Str, at: Int) -> Bool {
  @matches(at).any(request => @shelves[at].told.get(shopper) == request.ticket)
}

fn Model.send_wave(edit self, at: Int, tenths: Int) {
  if @now >= @shelves[at].wave_ends {
    @shelves[at].wave_notices = 0
    @shelves[at].wave_tenths = tenths
  }

  for request in @matches(at) {
    if not @connected.has(request.shopper) or @knows(request.shopper, at) { continue }
    edit shelf = @shelves[at]
    if shelf.wave_notices * 10 >= shelf.quantity * shelf.wave_tenths { return }
    shelf.told[request.shopper] = request.ticket
    shelf.wave_notices += 1
    shelf.wave_ends = @now + pause
  }
}

fn Model.set_quantity(edit self, at: Int, quantity: Int) {
  if quantity == 0 { @shelves[at] = Shelf {} } else { @shelves[at].quantity = quantity }
}

fn choice(word: Str) -> wish.Choice {
  if word == "" { :anything } else { :one_of([word]) }
}

fn random_event(edit rng: random.Rng, edit state: State, edit model: Model) {
  shopper = shoppers[rng.below(shoppers.size)]
  at = rng.below(items.size)
  (product, size, color) = items[at]
  price = 1 + rng.below(3)
  quantity = rng.below(3)
  match rng.below(14) {
    0..=2 => if model.connected.add(shopper) { sessions.open(edit state, shopper, 1) }
    3 => {
      model.connected.swap_remove(shopper)
      sessions.close(edit state, shopper, 1)
    }
    4..=7 => {
      terms = Terms {
        product,
        size: if rng.below(2) == 0 { "" } else { size },
        color: if rng.below(2) == 0 { "" } else { color },
        max_price: price,
      }

      wanted = Wish { sizes: choice(terms.size), colors: choice(terms.color), max_price: price }
      ticket = watches.start(edit state, shopper, product, wanted)
      if not model.requests.any(request => request.shopper == shopper and request.terms == terms) {
        model.requests.push(Request { ticket, shopper, terms })
      }
    }
    8 => if model.requests.first_where(request => request.shopper == shopper)?.ticket
        is some(ticket) {
      watches.cancel(edit state, shopper, ticket)
      model.requests.retain(request => request.ticket != ticket)
    }
    9..=10 => {
      stock.publish(edit state, items[at], quantity, price)
      model.shelves[at].price = price
      model.set_quantity(at, quantity)
    }
    11..=12 => {
      stock.record_sale(edit state, shopper, items[at], quantity)
      model.requests.retain(
        request => request.shopper != shopper or not request.terms.fit(items[at])
      )
      model.set_quantity(at, min(quantity, model.shelves[at].quantity))
    }
    else => model.now += pause / 2
  }
}

test "the broker tells the same shoppers as a plain model" (seed: u32) {
  var rng = random.new(seed), state = State.new(), model = Model {}

  // Earlier waves have sold well, so that eight shoppers are more than a wave holds.
  state.histories.put("coat", estimate.History { notices: 30_000, sales: 30_000 })
  for _ in 0..80 {
    for _ in 0..=rng.below(3) { random_event(edit rng, edit state, edit model) }

    // The model looks at every item, and the broker only at those that it thinks are due.
    due = waves.due_items(state, model.now, pause)
    for at, item in items {
      if due.has(item) { _ = waves.review_batch(edit state, [item], model.now, pause) }
      model.send_wave(at, state.history(item.0).per_sale())
      for shopper in shoppers {
        expect (line.standing_notice(state, shopper, item) is not none) == model.knows(shopper, at)
      }
    }

    expect state.watches.all().keys().map(place => place.1).sorted()
      == model.requests.map(request => request.ticket)
  }
}
