// Serves a connection from the shop. A write gets its reply only once it's on disk.
import server/listener
import ./arrivals
import ./catalog { Item }
import ./changes
import ./memory
import ./protocol
import ./requests { RequestStream }
import ./state { database, State }
import ./stock
import ./waves { Pause }

pub fn serve(edit connection: listener.Connection, take stream: RequestStream, pause: Pause) {
  claim before stock.record_sale(pause: used) { used == pause }

  arrivals.wait_for_first_lines()  // The connection that this replaces may not have been read yet.
  connection.send("OK\n")
  loop {
    connection.mark_idle()
    line = connection.read_line(protocol.max_line_size)
    if stream.answer(edit connection, () => respond(line, pause)) is :fatal { return }
  }
}

fn respond(line: [u8], pause: Pause) -> Text {
  match protocol.parse_shop_request(line) {
    :stock(item, quantity, price) => {
      may_grow = memory.has_room_for(:item)
      changes.save_even_if_full((state, tx) => {
        stock.publish(edit state, item, quantity, price, tx.now, may_grow)
        "OK"
      })
    }
    :sold(shopper, item, left) => changes.save_even_if_full((state, tx) => {
      stock.record_sale(edit state, shopper, item, left, tx.now, pause)
      "OK"
    })
    :status(item) => status(database.state(), item)
  }
}

fn status(state: State, item: Item) -> Text {
  quantity = state.offers.get(item)?.quantity else 0
  notices = state.waves.get(item)?.notices else 0
  tenths = state.history(item.0).per_sale()
  "OK stock={quantity} wave={notices} per_sale={tenths / 10}.{tenths % 10}"
}
