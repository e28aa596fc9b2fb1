// Sends a shopper's connection its news: lapses, notices and questions.
//
// There's no outbox, in which a notice could go stale. Each one is checked against the state just
// before it's written.
import server/listener
import ./catalog { Item, Name }
import ./changes
import ./lapses
import ./notices
import ./presence { Session }
import ./protocol
import ./questions
import ./sent { Sent }
import ./state { database, item_of, notice_key, NoticeKey, Place, State, Watch }
import ./watches

// When each question that one connection has been sent was opened.
type Asked = Map<Place, Moment>

// What one connection has been sent so far.
pub type Feed {
  news_count: Int? = none,  // the shopper's, when the last round of sending began
  sent: Sent = Sent(),
  asked: Asked = Asked(),
  lapsed: List<Place> = [],  // the last lapses, which stay listed if the store can't drop them
}

pub fn Feed.new() -> Feed { Feed {} }

// Sends whatever is new, and returns the shopper's count of news that this covers.
pub fn Feed.send(edit self, edit connection: listener.Connection, session: Session) -> Int {
  count = database.state().news_count(session.shopper)
  if @news_count != count {
    @send_lapses(edit connection, session)
    @send_notices_and_questions(edit connection, session.shopper)
  }

  @news_count = count
  count
}

fn Feed.send_lapses(edit self, edit connection: listener.Connection, session: Session) {
  places = lapses.unsent(database.state(), session.shopper, session.id)
  if places.is_empty() { return }
  for place in places {
    if not @lapsed.has(place) { connection.send(protocol.lapse_line(place)) }
  }

  connection.flush()
  @lapsed = places
  changes.save_even_if_full((state, _) => {
    lapses.mark_sent(edit state, session.shopper, session.id, places)
  }) catch _ {}  // The store has logged its trouble, and the next call tries again.
}

spec fn is_owed(state: State, shopper: Name, sent: Sent, item: Item) -> Bool {
  notices.has_standing_notice(state, shopper, item)
    and notices.given_id(state, shopper, item) is some(id)
    and not sent.covers(id)
}

// Returns the product's next item that the connection is owed a notice of. A list of them all would
// take memory for as long as they took to send.
fn next_unsent(
  state: State,
  shopper: Name,
  own: [(Place, Watch)],
  sent: Sent,
  product: Name,
  last: NoticeKey?,
) -> Item? {
  // **Delivery.** A connection is owed just those notices that stand and that it hasn't been sent.
  claim if result is some(item) { is_owed(state, shopper, sent, item) }
  claim if result is none and last is none and watches.are_all_of(state, shopper, own) {
    every item: Item { item.0 != product or not is_owed(state, shopper, sent, item) }
  }

  for row in state.notices.all().under((shopper, product)).after(last) {
    invariant every each: Item {
      if last is none
          and watches.are_all_of(state, shopper, own)
          and each.0 == product
          and is_owed(state, shopper, sent, each) {
        _rest.rows_left().has((shopper, each.0, each.1, each.2))
      }
    }

    if sent.has(row.value().id) { continue }
    item = item_of(row.key())
    if notices.standing_notice(state, shopper, item, own) is not none { return item }
  }

  none
}

fn unsent_questions(state: State, own: [(Place, Watch)], asked: Asked) -> List<Place> {
  own
    .map(((place, _)) => place)
    .filter(place => questions.asked_at(state, place) is some(at) and asked.get(place) != at)
}

// A watch that starts meanwhile counts as news, so this is then called again.
fn Feed.send_notices_and_questions(edit self, edit connection: listener.Connection, shopper: Name) {
  // The questions are listed first, so that none overtakes the notice that opened it.
  (own, places) = {
    state = database.state()
    current = watches.of_shopper(state, shopper)
    @asked.retain((place, at) => questions.asked_at(state, place) == at)
    unasked = unsent_questions(state, current, @asked)
    (current, unasked)
  }

  // A shopper may have notices of any number of products that they no longer watch.
  for product in Set.of(own.map(((place, _)) => place.0)) {
    send_notices(edit connection, shopper, product, own, edit @sent)
  }

  for place in places {
    connection.flush()
    at = questions.asked_at(database.state(), place) else continue
    connection.send(protocol.question_line(place))
    connection.flush()
    @asked[place] = at
  }
}

fn send_notices(
  edit connection: listener.Connection,
  shopper: Name,
  product: Name,
  own: [(Place, Watch)],
  edit sent: Sent,
) {
  // Writing may wait for a slow app, so finish with the earlier output before each check.
  connection.flush()
  var last: NoticeKey? = none
  loop {
    // A notice may have come to stand behind the last one, so look from the start before ending.
    item = next_unsent(database.state(), shopper, own, sent, product, last) else {
      if last.take() is none { return }
      continue
    }

    last = notice_key(shopper, item)
    (id, text) = notice_to_send(database.state(), shopper, item, own) else panic("it stands")
    connection.send(text)
    connection.flush()
    sent.add(database.state(), shopper, id)
  }
}

pub fn notice_to_send(
  state: State,
  shopper: Name,
  item: Item,
  own: [(Place, Watch)],
) -> (Int, Text)? {
  // **Notices.** The item is in stock, the line has its price, and the shopper has a watch that
  // accepts its size, its color and that price.
  claim if result is some((id, text)) {
    state.offers.row(item) is some(offer)
      and offer.quantity > 0
      and text == protocol.notice_line(id, item, offer.price)
      and any ticket: Int {
        state.watches.row((item.0, ticket)) is some(watch)
          and watch.shopper == shopper
          and watch.wish.accepts(item)
          and offer.price <= watch.wish.max_price
      }
  }

  // A notice that stands for one of those watches is never held back, and keeps its id.
  claim if result is not none { notices.has_standing_notice(state, shopper, item) }
  claim every (place, watch) in own {
    if place.0 == item.0
        and state.watches.row(place) == watch
        and notices.stands_for(state, shopper, item, place.1) {
      result is not none
    }
  }

  claim if result is some((id, _)) {
    state.notices.row((shopper, item.0, item.1, item.2))?.id == id
  }

  notice = try notices.standing_notice(state, shopper, item, own)
  offer = try state.offers.get(item)
  (notice.id, protocol.notice_line(notice.id, item, offer.price))
}
