// Serves a connection from a shopper's app, which gets news between its replies.
import server/listener
import ./answers
import ./catalog { Name }
import ./changes
import ./memory
import ./news
import ./presence { Session }
import ./protocol
import ./requests { RequestStream }
import ./state { database }
import ./watches
import ./waves { Pause }

pub fn serve(
  edit connection: listener.Connection,
  take stream: RequestStream,
  shopper: Name,
  pause: Pause,
) {
  // A connection acts only for the shopper who signed in on it, and is shown only what's theirs.
  claim before watches.start(shopper: who) { who == shopper }
  claim before watches.cancel(shopper: who) { who == shopper }
  claim before answers.pass(shopper: who, pause: used) { who == shopper and used == pause }
  claim before answers.unpass(shopper: who) { who == shopper }
  claim before answers.keep(shopper: who) { who == shopper }
  claim before news.notice_to_send(shopper: who) { who == shopper }
  claim before protocol.watch_list(rows) {
    every (_, watch) in rows { watch.shopper == shopper }
  }

  session = Session.new(shopper)
  if presence.sign_in(edit connection, session) is :done {
    converse(edit connection, stream, session, pause)
  }
}

// The stream ends with this call. Ending the session can take as long as the disk is bad, and the
// shopper's other connections mustn't wait for that.
fn converse(
  edit connection: listener.Connection,
  take stream: RequestStream,
  session: Session,
  pause: Pause,
) {
  shopper = session.shopper
  var feed = news.Feed()
  loop {
    count = feed.send(edit connection, session)
    more = database.watch(state => state.news_count(shopper) != count) catch _ {
      fail listener.EndReason.aborted
    }

    connection.mark_idle()
    request =
      connection.read_line_or(protocol.max_line_size, more.key, () => more.is_due()) else continue
    if stream.answer(edit connection, () => respond(shopper, request, pause)) is :fatal { return }
  }
}

fn respond(shopper: Name, request: [u8], pause: Pause) -> Text {
  match protocol.parse_shopper_request(request) {
    :watch(product, wish) => {
      may_grow = memory.has_room_for(:watch)
      changes.save((state, _) => {
        "OK {watches.start(edit state, shopper, product, wish, may_grow)}"
      })
    }
    :unwatch(ticket) => changes.save_even_if_full((state, _) => {
      watches.cancel(edit state, shopper, ticket)
      "OK"
    })
    :list => protocol.watch_list(watches.of_shopper(database.state(), shopper))
    :pass(id) => changes.save_even_if_full((state, tx) => {
      answers.pass(edit state, shopper, id, tx.now, pause)
      "OK"
    })
    :unpass(id) => changes.save_even_if_full((state, _) => {
      answers.unpass(edit state, shopper, id)
      "OK"
    })
    :keep(ticket) => changes.save_even_if_full((state, _) => {
      answers.keep(edit state, shopper, ticket)
      "OK"
    })
  }
}
