// Serves a connection from a shopper's app, which gets news between its replies.
//
// There's no outbox, in which a notice could go stale. Each one is checked against the state just
// before it's written.
import server/listener
import ./answers
import ./catalog { Item, Name }
import ./changes
import ./lapses
import ./memory
import ./notices
import ./presence { Session }
import ./protocol
import ./questions
import ./requests { RequestStream }
import ./sent { Sent }
import ./state { database, item_of, notice_key, NoticeKey, Place, State, Watch }
import ./watches
import ./waves { Pause }

// When each question that one connection has been sent was opened.
type Asked = Map<Place, Moment>

pub fn serve(
  edit connection: listener.Connection,
  take stream: RequestStream,
  shopper: Name,
  pause: Pause,
) {
  // A connection acts only for the shopper who signed in on it, and is shown only what's theirs.
  claim before watches.start(shopper: who) { who == shopper }
  claim before watches.cancel(shopper: who) { who == shopper }
  claim before answers.pass(shopper: who, pause: used) { who == shopper and used == pause }
  claim before answers.unpass(shopper: who) { who == shopper }
  claim before answers.keep(shopper: who) { who == shopper }
  claim before notice_to_send(shopper: who) { who == shopper }
  claim before protocol.watch_list(rows) {
    every (_, watch) in rows { watch.shopper == shopper }
  }

  session = Session.new(shopper)
  if presence.sign_in(edit connection, session) is :done {
    converse(edit connection, stream, session, pause)
  }
}

// The stream ends with this call. Ending the session can take as long as the disk is bad, and the
// shopper's other connections mustn't wait for that.
fn converse(
  edit connection: listener.Connection,
  take stream: RequestStream,
  session: Session,
  pause: Pause,
) {
  shopper = session.shopper
  var sent = Sent(), asked = Asked(), lapsed = List<Place>(), handled: Int? = none
  loop {
    count = database.state().news_count(shopper)
    if handled != count {
      send_lapses(edit connection, session, edit lapsed)
      send_news(edit connection, shopper, edit sent, edit asked)
    }

    handled = count
    news = database.watch(state => state.news_count(shopper) != count) catch _ {
      fail listener.EndReason.aborted
    }

    connection.mark_idle()
    request =
      connection.read_line_or(protocol.max_line_size, news.key, () => news.is_due()) else continue
    if stream.answer(edit connection, () => respond(shopper, request, pause)) is :fatal { return }
  }
}

// `sent` is what the last call found, which is still listed if the store refused to drop it.
fn send_lapses(edit connection: listener.Connection, session: Session, edit sent: List<Place>) {
  places = lapses.unsent(database.state(), session.shopper, session.id)
  if places.is_empty() { return }
  for place in places {
    if not sent.has(place) { connection.send(protocol.lapse_line(place)) }
  }

  connection.flush()
  sent = places
  changes.save_even_if_full((state, _) => {
    lapses.mark_sent(edit state, session.shopper, session.id, places)
  }) catch _ {}  // The store has logged its trouble, and the next call tries again.
}

spec fn is_owed(state: State, shopper: Name, sent: Sent, item: Item) -> Bool {
  notices.knows(state, shopper, item)
    and notices.given_id(state, shopper, item) is some(id)
    and not sent.covers(id)
}

// Returns the product's next item that the connection is owed a notice of. A list of them all would
// take memory for as long as they took to send.
fn next_unsent(
  state: State,
  shopper: Name,
  own: [(Place, Watch)],
  sent: Sent,
  product: Name,
  last: NoticeKey?,
) -> Item? {
  // **Delivery.** A connection is owed just those notices that stand and that it hasn't been sent.
  claim if result is some(item) { is_owed(state, shopper, sent, item) }
  claim if result is none and last is none and watches.are_all_of(state, shopper, own) {
    every item: Item { item.0 != product or not is_owed(state, shopper, sent, item) }
  }

  for row in state.notices.all().under((shopper, product)).after(last) {
    invariant every each: Item {
      if last is none
          and watches.are_all_of(state, shopper, own)
          and each.0 == product
          and is_owed(state, shopper, sent, each) {
        _rest.rows_left().has((shopper, each.0, each.1, each.2))
      }
    }

    if sent.has(row.value().id) { continue }
    item = item_of(row.key())
    if notices.standing_notice(state, shopper, item, own) is not none { return item }
  }

  none
}

fn unsent_questions(state: State, own: [(Place, Watch)], asked: Asked) -> List<Place> {
  own
    .map(((place, _)) => place)
    .filter(place => questions.asked_at(state, place) is some(at) and asked.get(place) != at)
}

// A watch that starts meanwhile counts as news, so this is then called again.
fn send_news(
  edit connection: listener.Connection,
  shopper: Name,
  edit sent: Sent,
  edit asked: Asked,
) {
  // The questions are listed first, so that none overtakes the notice that opened it.
  (own, places) = {
    state = database.state()
    current = watches.of_shopper(state, shopper)
    asked.retain((place, at) => questions.asked_at(state, place) == at)
    unasked = unsent_questions(state, current, asked)
    (current, unasked)
  }

  // A shopper may have notices of any number of products that they no longer watch.
  for product in Set.of(own.map(((place, _)) => place.0)) {
    send_notices(edit connection, shopper, product, own, edit sent)
  }

  for place in places {
    connection.flush()
    at = questions.asked_at(database.state(), place) else continue
    connection.send(protocol.question_line(place))
    connection.flush()
    asked[place] = at
  }
}

fn send_notices(
  edit connection: listener.Connection,
  shopper: Name,
  product: Name,
  own: [(Place, Watch)],
  edit sent: Sent,
) {
  // Writing may wait for a slow app, so finish with the earlier output before each check.
  connection.flush()
  var last: NoticeKey? = none
  loop {
    // A notice may have come to stand behind the last one, so look from the start before ending.
    item = next_unsent(database.state(), shopper, own, sent, product, last) else {
      if last.take() is none { return }
      continue
    }

    last = notice_key(shopper, item)
    (id, text) = notice_to_send(database.state(), shopper, item, own) else panic("it stands")
    connection.send(text)
    connection.flush()
    sent.add(database.state(), shopper, id)
  }
}

fn notice_to_send(state: State, shopper: Name, item: Item, own: [(Place, Watch)]) -> (Int, Text)? {
  // **Notices.** The item is in stock, the line has its price, and the shopper has a watch that
  // accepts its size, its color and that price.
  claim if result is some((id, text)) {
    state.offers.row(item) is some(offer)
      and offer.quantity > 0
      and text == protocol.notice_line(id, item, offer.price)
      and any ticket: Int {
        state.watches.row((item.0, ticket)) is some(watch)
          and watch.shopper == shopper
          and watch.wish.accepts(item)
          and offer.price <= watch.wish.max_price
      }
  }

  // A notice that stands for one of those watches is never held back, and keeps its id.
  claim if result is not none { notices.knows(state, shopper, item) }
  claim every (place, watch) in own {
    if place.0 == item.0
        and state.watches.row(place) == watch
        and notices.stands_for(state, shopper, item, place.1) {
      result is not none
    }
  }

  claim if result is some((id, _)) {
    state.notices.row((shopper, item.0, item.1, item.2))?.id == id
  }

  notice = try notices.standing_notice(state, shopper, item, own)
  offer = try state.offers.get(item)
  (notice.id, protocol.notice_line(notice.id, item, offer.price))
}

fn respond(shopper: Name, request: [u8], pause: Pause) -> Text {
  match protocol.parse_shopper_request(request) {
    :watch(product, wish) => {
      may_grow = memory.has_room_for(:watch)
      changes.save((state, _) => {
        "OK {watches.start(edit state, shopper, product, wish, may_grow)}"
      })
    }
    :unwatch(ticket) => changes.save_even_if_full((state, _) => {
      watches.cancel(edit state, shopper, ticket)
      "OK"
    })
    :list => protocol.watch_list(watches.of_shopper(database.state(), shopper))
    :pass(id) => changes.save_even_if_full((state, tx) => {
      answers.pass(edit state, shopper, id, tx.now, pause)
      "OK"
    })
    :unpass(id) => changes.save_even_if_full((state, _) => {
      answers.unpass(edit state, shopper, id)
      "OK"
    })
    :keep(ticket) => changes.save_even_if_full((state, _) => {
      answers.keep(edit state, shopper, ticket)
      "OK"
    })
  }
}
