// Serves a connection from a shopper's app.
import server/listener
import server/rules
import ./catalog { Name }
import ./protocol
import ./reply
import ./state { database }
import ./watches

pub fn serve(edit connection: listener.Connection, shopper: Name) {
  connection.send("OK\n")
  loop {
    connection.mark_idle()
    line = connection.read_line(protocol.max_line_size)
    if not reply.send(edit connection, () => respond(shopper, line)) { return }
  }
}

fn respond(shopper: Name, line: [u8]) -> Text {
  match protocol.parse_shopper_request(line) {
    :watch(product, wish) => database.change(rules.no_caller(), (state, _) => {
      "OK {watches.start(edit state, shopper, product, wish)}"
    })
    :unwatch(ticket) => database.change(rules.no_caller(), (state, _) => {
      watches.cancel(edit state, shopper, ticket)
      "OK"
    })
    :list => protocol.watch_list(watches.of_shopper(database.state(), shopper))
  }
}
