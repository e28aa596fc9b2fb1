// Compares the broker with the plain model in model.tests, over long runs of random events.
import random
import server/store
import ./catalog { Item, Name }
import ./estimate { History }
import ./line
import ./model { Event, items, Model, pause, shoppers, Tally, Terms }
import ./protocol
import ./sessions
import ./state { State }
import ./stock
import ./watches
import ./waves

fn list_word(names: [Text]) -> Text {
  if names.is_empty() { "*" } else { names.join(",") }
}

fn watch_line(terms: Terms) -> Text {
  "WATCH {terms.product} {list_word(terms.sizes)} {list_word(terms.colors)} {terms.max_price}"
}

// ## On a plain State

fn item_at(at: Int) -> Item { (Name(items[at].0), Name(items[at].1), Name(items[at].2)) }

fn apply(edit state: State, event: Event) -> Text {
  match event {
    :connect(device) => sessions.open(edit state, device.shopper, device.number)
    :hang_up(device) => sessions.close(edit state, device.shopper, device.number)
    :watch(device, terms) => {
      :watch(product, wish) =
        protocol.parse_shopper_request(watch_line(terms)) else panic("it's a WATCH")
      return "OK {watches.start(edit state, device.shopper, product, wish)}"
    }
    :unwatch(device, ticket) => watches.cancel(edit state, device.shopper, ticket)
    :stock(at, quantity, price) => stock.publish(edit state, item_at(at), quantity, price)
    :sold(shopper, at, left) => stock.record_sale(edit state, shopper, item_at(at), left)
    :half_pause => {}
    :restart(returning) => {
      state.sessions = store.Table()
      state.to_review = store.Table()
      for device in returning { sessions.open(edit state, device.shopper, device.number) }
    }
  }

  "OK"
}

fn expect_same(state: State, model: Model) {
  expect state.watches.all().keys().map(place => place.1).sorted()
    == model.requests.map(request => request.ticket)

  for at, shelf in model.shelves {
    item = item_at(at)
    for shopper in shoppers {
      expect line.standing_notice(state, shopper, item)?.ticket
        == model.standing(shopper, at)?.ticket
    }

    expect state.waves.get(item)
        .map(wave => (Int(wave.per_sale), Int(wave.notices), Int(wave.sales)))
      == shelf.wave.map(wave => (wave.tenths, wave.notices, wave.sales))

    (history, tally) = (state.history(item.0), model.tallies[item.0])
    expect Tally { notices: history.notices, sales: history.sales } == tally
    expect history.per_sale() == tally.tenths()
  }
}

test "the broker tells the same shoppers as a plain model, and learns the same" (seed: u32) {
  var rng = random.new(seed), state = State.new(), model = Model {}

  // Earlier waves have sold well, so that eight shoppers are more than a wave holds.
  state.histories.put("coat", History { notices: 30_000, sales: 30_000 })
  model.tallies["coat"] = Tally { notices: 30_000, sales: 30_000 }
  for _ in 0..100 {
    for _ in 0..=rng.below(3) {
      event = model.random_event(edit rng)
      reply = apply(edit state, event) catch reason { "ERR {reason.name}" }
      expect reply == model.apply(event)
    }

    order = model.order().map(at => item_at(at))
    due = waves.due_items(state, model.now, pause)
      .sorted_by(item => order.find(item) else panic("it's one of the items"))
    expect waves.review_batch(edit state, due, model.now, pause) == due.size
    model.tick()
    expect_same(state, model)
  }
}
