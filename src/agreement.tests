// Compares the broker with the plain model in model.tests, over long runs of random events.
import random
import server/scenarios { close, move_clock, wait }
import server/store
import ./answers
import ./catalog { Item, Name }
import ./changes
import ./estimate { History }
import ./lapses
import ./model { Device, Event, items, lapse_after, Model, pause, shoppers, Tally, Terms }
import ./notices
import ./protocol
import ./questions
import ./scene { receive, send }
import ./sessions
import ./state { notice_key, State }
import ./stock
import ./strays
import ./watches
import ./waves

fn list_word(names: [Text]) -> Text {
  if names.is_empty() { "*" } else { names.join(",") }
}

fn watch_line(terms: Terms) -> Text {
  "WATCH {terms.product} {list_word(terms.sizes)} {list_word(terms.colors)} {terms.max_price}"
}

// ## On a plain State

fn item_at(at: Int) -> Item { (Name(items[at].0), Name(items[at].1), Name(items[at].2)) }

fn apply(edit state: State, event: Event, now: Moment) -> Text {
  match event {
    :connect(device) => sessions.open(edit state, device.shopper, device.number, now)
    :hang_up(device) => sessions.close(edit state, device.shopper, device.number)
    :watch(device, terms) => {
      :watch(product, wish) =
        protocol.parse_shopper_request(watch_line(terms)) else panic("it's a WATCH")
      return "OK {watches.start(edit state, device.shopper, product, wish)}"
    }
    :unwatch(device, ticket) => watches.cancel(edit state, device.shopper, ticket)
    :pass(device, number) => answers.pass(edit state, device.shopper, number, now, pause)
    :unpass(device, number) => answers.unpass(edit state, device.shopper, number)
    :keep(device, ticket) => answers.keep(edit state, device.shopper, ticket)
    :stock(at, quantity, price) => stock.publish(edit state, item_at(at), quantity, price, now)
    :sold(shopper, at, left) =>
      stock.record_sale(edit state, shopper, item_at(at), left, now, pause)
    :half_pause => {}
    :restart(returning) => {
      state.sessions = store.Table()
      state.present = store.Table()
      state.to_review = store.Table()
      state.connected_since = store.Table()
      state.to_check = store.Table()
      for device in returning {
        sessions.open(edit state, device.shopper, device.number, now)
      }
    }
  }

  "OK"
}

fn expect_same(state: State, model: Model) {
  expect state.watches.all().keys().map(place => place.1).sorted()
    == model.requests.map(request => request.ticket)

  expect state.present.all().keys().map(place => place.1).sorted()
    == model.requests
      .filter(request => model.devices.any(device => device.shopper == request.shopper))
      .map(request => request.ticket)

  expect state.unanswered.size() == model.requests.count(request => not request.turns.is_empty())
  for request in model.requests {
    place = (Name(request.terms.product), request.ticket)
    expect (state.unanswered.get(place)?.count else 0) == min(request.turns.size, 3)
    expect questions.asked_at(state, place) == request.asked_at()
  }

  for at, shelf in model.shelves {
    item = item_at(at)
    for shopper in shoppers {
      expect state.notices.has(notice_key(shopper, item)) == shelf.told.has(shopper)
      own = watches.of_shopper(state, shopper)
      expect notices.standing_notice(state, shopper, item, own)?.id
        == model.standing(shopper, at)?.number
    }

    expect state.waves.get(item)
        .map(wave => (Int(wave.per_sale), Int(wave.notices), Int(wave.sales)))
      == shelf.wave.map(wave => (wave.tenths, wave.notices, wave.sales))

    (history, tally) = (state.history(item.0), model.tallies[item.0])
    expect Tally { notices: history.notices, sales: history.sales } == tally
    expect history.per_sale() == tally.tenths()
  }
}

test "the broker tells the same shoppers as a plain model, and learns the same" (seed: u32) {
  var rng = random.new(seed), state = State.new(), model = Model {}

  // Earlier waves have sold well, so that eight shoppers are more than a wave holds.
  state.histories.put("coat", History { notices: 30_000, sales: 30_000 })
  model.tallies["coat"] = Tally { notices: 30_000, sales: 30_000 }
  for _ in 0..100 {
    for _ in 0..=rng.below(3) {
      event = model.random_event(edit rng)
      reply = apply(edit state, event, model.now) catch reason { "ERR {reason.name}" }
      expect reply == model.apply(event)
    }

    places = lapses.due_places(state, model.now, changes.max_rows)
    lapses.check_batch(edit state, places, model.now, pause, lapse_after, changes.max_rows)
    strays.remove(edit state, strays.next_keys(state, none))
    waves.remove_old_sellouts(edit state, model.now, pause)
    order = model.order().map(at => item_at(at))
    due = waves.due_items(state, model.now, pause)
      .sorted_by(item => order.find(item) else panic("it's one of the items"))
    expect waves.review_batch(edit state, due, model.now, pause) == due.size
    model.tick()
    expect_same(state, model)
  }
}

// ## Through the real main

// What one connection has been sent since the last check, and the model's notices and questions
// that it has had.
data Inbox {
  lines: List<Text> = [],
  ids: Map<Text, Text> = Map(),  // by the rest of the notice's line
  numbers: Set<Int> = Set(),
  questions: Set<(Int, Moment)> = Set(),
}

type Inboxes = Map<Text, Inbox>

// The broker's id for each of the model's notices.
type Ids = Map<Int, Text>

fn connection(device: Device) -> Text { "{device.shopper}{device.number}" }

// Puts the news in the inbox, with the notices' ids apart, and returns the other lines.
fn sort_out(edit inbox: Inbox, text: Str) -> Text {
  var reply = List<Text>()
  for each in text.lines() {
    words = each.words().list()
    match words[0] {
      "NOTICE" => {
        notice = words[2..].join(" ")
        inbox.lines.push(notice)
        inbox.ids[notice] = words[1]
      }
      "CONFIRM" | "LAPSED" => inbox.lines.push(each)
      else => reply.push(each)
    }
  }

  reply.join("\n")
}

fn ask(edit inboxes: Inboxes, device: Device, request: Str) -> Text {
  name = connection(device)
  sort_out(edit inboxes[name], send(name, request))
}

fn connect(edit inboxes: Inboxes, device: Device) {
  name = connection(device)
  inboxes[name] = Inbox {}
  expect sort_out(edit inboxes[name], scene.connect(name, device.shopper)) == "OK"
}

fn item_words(at: Int) -> Text { "{items[at].0} {items[at].1} {items[at].2}" }

fn act_out(edit inboxes: Inboxes, ids: Ids, event: Event) -> Text {
  match event {
    :connect(device) => connect(edit inboxes, device)
    :hang_up(device) => {
      close(connection(device))
      inboxes.swap_remove(connection(device))
    }
    :watch(device, terms) => return ask(edit inboxes, device, watch_line(terms))
    :unwatch(device, ticket) => return ask(edit inboxes, device, "UNWATCH {ticket}")
    :pass(device, number) => return ask(edit inboxes, device, "PASS {ids.get(number) else "0"}")
    :unpass(device, number) => return ask(edit inboxes, device, "UNPASS {ids.get(number) else "0"}")
    :keep(device, ticket) => return ask(edit inboxes, device, "KEEP {ticket}")
    :stock(at, quantity, price) => return send("shop", "STOCK {item_words(at)} {quantity} {price}")
    :sold(shopper, at, left) => return send("shop", "SOLD {shopper} {item_words(at)} {left}")
    :half_pause => move_clock(pause / 2)  // A whole run's other waits add up to far less.
    :restart(returning) => {
      scene.restart()
      for name, _ in inboxes { close(name) }
      inboxes.clear()
      for device in returning { connect(edit inboxes, device) }
      wait(scene.warm_up)
    }
  }

  "OK"
}

fn expect_same_output(edit inboxes: Inboxes, edit ids: Ids, model: Model) {
  for device in model.devices {
    edit inbox = inboxes[connection(device)]
    expect sort_out(edit inbox, receive(connection(device))) == ""

    var owed = List<Text>()
    for at, shelf in model.shelves {
      if model.standing(device.shopper, at) is some(notice) and inbox.numbers.add(notice.number) {
        text = "{item_words(at)} {shelf.price}"
        owed.push(text)
        if inbox.ids.get(text) is some(id) { ids[notice.number] = id }
      }
    }

    for request in model.requests.filter(it => it.shopper == device.shopper) {
      if request.asked_at() is some(at) and inbox.questions.add((request.ticket, at)) {
        owed.push("CONFIRM {request.ticket} {request.terms.product}")
      }
    }

    for request in model.lapsed.filter(it => it.shopper == device.shopper) {
      owed.push("LAPSED {request.ticket} {request.terms.product}")
    }

    expect inbox.lines.sorted() == owed.sorted()
    inbox.lines.clear()
  }

  for at, shelf in model.shelves {
    (notices, tenths) = (shelf.wave?.notices else 0, model.tallies[items[at].0].tenths())
    expect send("shop", "STATUS {item_words(at)}")
      == "OK stock={shelf.quantity} wave={notices} per_sale={(F64(tenths) / 10.0).to_fixed(1)}"
  }
}

test "each connection is sent just what the model says, across power failures" (seed: u32)
    with scenarios {
  scene.with_flags(["--pause", "{pause}", "--lapse-after", "{lapse_after}"], () => {
    var rng = random.new(seed), model = Model {}, inboxes = Inboxes(), ids = Ids()

    // Everyone starts out wanting any coat, so that they are more than a wave holds.
    any_coat = Terms { product: "coat", sizes: [], colors: [], max_price: 3 }
    for shopper in shoppers {
      device = Device { shopper, number: 0 }
      for event in [Event.connect(device), :watch(device, any_coat)] {
        expect act_out(edit inboxes, ids, event) == model.apply(event)
      }
    }

    // A few returns come first, or few runs would get as far as a question.
    var opening = List<Event>()
    for _ in 0..rng.below(4) {
      opening += [:half_pause, :half_pause, :stock(0, 1, 1), :stock(0, 0, 1)]
    }

    for step in 0..opening.size + 50 {
      event = opening.get(step) else model.random_event(edit rng)
      expect act_out(edit inboxes, ids, event) == model.apply(event)
      wait(300ms)
      model.tick()
      expect_same_output(edit inboxes, edit ids, model)
    }
  })
}
