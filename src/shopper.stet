// Serves a connection from a shopper's app, which gets news between its replies.
//
// There's no outbox, in which a notice could go stale. Each one is checked against the state just
// before it's written.
import serving
import server/listener
import server/rules
import ./answers
import ./arrivals
import ./catalog { Item, Name }
import ./lapses
import ./line
import ./ordering { Link }
import ./presence { Session }
import ./protocol
import ./questions
import ./reply
import ./state { database, item_of, notice_key, Place, State, Watch }
import ./watches
import ./waves { Pause }

// The store refuses waves once 75% of memory is in use, so new watches stop well short of that.
const watch_memory_percent = 50

// The id of the latest notice of each item that one connection has been sent.
type Sent = Map<Item, Int>

// When each question that it has been sent was opened.
type Asked = Map<Place, Moment>

pub fn serve(edit connection: listener.Connection, take link: Link, shopper: Name, pause: Pause) {
  // A connection acts only for the shopper who signed in on it, and is shown only what's theirs.
  claim before watches.start(shopper: who) { who == shopper }
  claim before watches.cancel(shopper: who) { who == shopper }
  claim before answers.pass(shopper: who, pause: used) { who == shopper and used == pause }
  claim before answers.unpass(shopper: who) { who == shopper }
  claim before answers.keep(shopper: who) { who == shopper }
  claim before notice_to_send(shopper: who) { who == shopper }
  claim before protocol.watch_list(rows) {
    every (_, watch) in rows { watch.shopper == shopper }
  }

  session = Session.new(shopper)
  var has_joined = false
  _ = arrivals.answer_sign_in(() => reply.send(edit connection, () => {
    presence.join(session)
    has_joined = true
    "OK"
  }))

  if has_joined { converse(edit connection, link, session, pause) }
}

// The link ends with this call. Ending the session can take as long as the disk is bad, and the
// shopper's other connections mustn't wait for that.
fn converse(edit connection: listener.Connection, take link: Link, session: Session, pause: Pause) {
  shopper = session.shopper
  var sent = Sent(), asked = Asked(), lapsed = List<Place>(), handled: Int? = none
  loop {
    count = database.state().news_count(shopper)
    if handled != count {
      send_lapses(edit connection, session, edit lapsed)
      send_news(edit connection, shopper, edit sent, edit asked)
    }

    handled = count
    news = database.watch(state => state.news_count(shopper) != count) catch _ {
      fail listener.EndReason.aborted
    }

    connection.mark_idle()
    request =
      connection.read_line_or(protocol.max_line_size, news.key, () => news.is_due()) else continue
    if not reply.send_in_order(edit connection, edit link, () => respond(shopper, request, pause)) {
      return
    }
  }
}

// `sent` is what the last call found, which is still listed if the store refused to drop it.
fn send_lapses(edit connection: listener.Connection, session: Session, edit sent: List<Place>) {
  places = lapses.unsent(database.state(), session.shopper, session.id)
  if places.is_empty() { return }
  for place in places {
    if not sent.has(place) { connection.send(protocol.lapse_line(place)) }
  }

  connection.flush()
  sent = places
  database.change(rules.no_caller(), (state, tx) => {
    tx.allow_when_full()
    lapses.mark_sent(edit state, session.shopper, session.id, places)
  }) catch _ {}  // The store has logged its trouble, and the next call tries again.
}

// Drops the notices that no longer exist, once they're the greater part.
fn forget_ended(edit sent: Sent, state: State, shopper: Name) {
  claim every item: Item {
    is_owed(state, shopper, sent, item) == is_owed(state, shopper, old sent, item)
  }

  if sent.size <= 2 * state.notices.count_under(shopper) { return }
  sent.retain((item, _) => state.notices.has(notice_key(shopper, item)))
}

spec fn is_owed(state: State, shopper: Name, sent: Sent, item: Item) -> Bool {
  line.knows(state, shopper, item)
    and sent.get(item) != state.notices.row((shopper, item.0, item.1, item.2))?.id
}

fn unsent_items(state: State, shopper: Name, own: [(Place, Watch)], sent: Sent) -> List<Item> {
  proved require watches.are_all_of(state, shopper, own)

  // **Delivery.** A connection is owed just those notices that stand and that it hasn't been sent.
  claim every item: Item { result.has(item) == is_owed(state, shopper, sent, item) }

  // A shopper may have notices of any number of products that they no longer watch.
  var items = List<Item>(), products = Set<Name>()
  for at, ((product, _), _) in own {
    invariant every (done, _) in own[..at] { products.has(done.0) }
    invariant every item: Item {
      items.has(item) == (is_owed(state, shopper, sent, item) and products.has(item.0))
    }

    if not products.add(product) { continue }
    for row in state.notices.all().under((shopper, product)) {
      invariant every each: Item {
        items.has(each)
          == (is_owed(state, shopper, sent, each)
            and products.has(each.0)
            and not _rest.rows_left().has((shopper, each.0, each.1, each.2)))
      }

      item = item_of(row.key())
      if sent.get(item) != row.value().id
          and line.standing_notice(state, shopper, item, own) is not none {
        items.push(item)
      }
    }
  }

  items
}

fn unsent_questions(state: State, own: [(Place, Watch)], asked: Asked) -> List<Place> {
  own
    .map(((place, _)) => place)
    .filter(place => questions.asked_at(state, place) is some(at) and asked.get(place) != at)
}

// A watch that starts meanwhile counts as news, so this is then called again.
fn send_news(
  edit connection: listener.Connection,
  shopper: Name,
  edit sent: Sent,
  edit asked: Asked,
) {
  // Both lists come from one state, so that no question overtakes the notice that opened it.
  (own, items, places) = {
    state = database.state()
    current = watches.of_shopper(state, shopper)
    forget_ended(edit sent, state, shopper)
    asked.retain((place, at) => questions.asked_at(state, place) == at)
    unsent = unsent_items(state, shopper, current, sent)
    unasked = unsent_questions(state, current, asked)
    (current, unsent, unasked)
  }

  for item in items {
    // Writing may wait for a slow app, so finish with the earlier output before the check.
    connection.flush()
    (id, text) = notice_to_send(database.state(), shopper, item, own) else continue
    connection.send(text)
    connection.flush()
    sent[item] = id
  }

  for place in places {
    connection.flush()
    at = questions.asked_at(database.state(), place) else continue
    connection.send(protocol.question_line(place))
    connection.flush()
    asked[place] = at
  }
}

fn notice_to_send(state: State, shopper: Name, item: Item, own: [(Place, Watch)]) -> (Int, Text)? {
  // **Notices.** The item is in stock, the line has its price, and the shopper has a watch that
  // accepts its size, its color and that price.
  claim if result is some((id, text)) {
    state.offers.row(item) is some(offer)
      and offer.quantity > 0
      and text == protocol.notice_line(id, item, offer.price)
      and any ticket: Int {
        state.watches.row((item.0, ticket)) is some(watch)
          and watch.shopper == shopper
          and watch.wish.accepts(item)
          and offer.price <= watch.wish.max_price
      }
  }

  // A notice that stands for one of those watches is never held back, and keeps its id.
  claim if result is not none { line.knows(state, shopper, item) }
  claim every (place, watch) in own {
    if place.0 == item.0
        and state.watches.row(place) == watch
        and line.stands_for(state, shopper, item, place.1) {
      result is not none
    }
  }

  claim if result is some((id, _)) {
    state.notices.row((shopper, item.0, item.1, item.2))?.id == id
  }

  notice = try line.standing_notice(state, shopper, item, own)
  offer = try state.offers.get(item)
  (notice.id, protocol.notice_line(notice.id, item, offer.price))
}

fn respond(shopper: Name, request: [u8], pause: Pause) -> Text {
  match protocol.parse_shopper_request(request) {
    :watch(product, wish) => {
      has_memory = not serving.lasts_past(watch_memory_percent, 0)
      database.change(rules.no_caller(), (state, _) => {
        "OK {watches.start(edit state, shopper, product, wish, has_memory)}"
      })
    }
    :unwatch(ticket) => database.change(rules.no_caller(), (state, tx) => {
      tx.allow_when_full()
      watches.cancel(edit state, shopper, ticket)
      "OK"
    })
    :list => protocol.watch_list(watches.of_shopper(database.state(), shopper))
    :pass(id) => database.change(rules.no_caller(), (state, tx) => {
      tx.allow_when_full()
      answers.pass(edit state, shopper, id, tx.now, pause)
      "OK"
    })
    :unpass(id) => database.change(rules.no_caller(), (state, tx) => {
      tx.allow_when_full()
      answers.unpass(edit state, shopper, id)
      "OK"
    })
    :keep(ticket) => database.change(rules.no_caller(), (state, tx) => {
      tx.allow_when_full()
      answers.keep(edit state, shopper, ticket)
      "OK"
    })
  }
}
