// Tests that a shopper counts once in a restock, whatever they do, against the real main.
import server/scenarios { close, wait }
import ./scene {
  coat, connect, join, line_up, pause, publish, receive, reconnect, restart, send, send_and_listen,
  sign_in, status, warm_up, with_broker,
}

with scenarios

const first_notice = "NOTICE 1 coat M red 4500"

// Adds a watch, and returns the notices that follow.
fn watch(connection: Str, terms: Str = "coat M red 5000") -> Text {
  lines = send_and_listen(connection, "WATCH {terms}").lines().map(it => Text(it))
  expect lines[0].starts_with("OK ")
  lines[1..].join("\n")
}

fn unwatch(connection: Str, ticket: Int) { expect send(connection, "UNWATCH {ticket}") == "OK" }

test "watching five times earns one notice, and leaves room for the next shopper" {
  with_broker(() => {
    publish("STOCK {coat} 1 4500")
    for shopper in ["eve", "ann"] { expect sign_in(shopper) == "OK" }
    for ticket in 1..=5 {
      expect watch("eve") == if ticket == 1 { first_notice } else { "" }
      unwatch("eve", ticket)
    }

    expect status(coat, "wave") == "1"
    expect watch("ann") == "NOTICE 2 {coat} 4500"
    expect status(coat, "wave") == "2"
  })
}

test "one notice stands for any of a shopper's watches, and only while there is one" {
  with_broker(() => {
    expect sign_in("eve") == "OK"
    for price in 5000..=5004 { expect watch("eve", "{coat} {price}") == "" }
    publish("STOCK {coat} 1 4500")
    expect receive("eve") == first_notice
    for ticket in 1..=4 {
      unwatch("eve", ticket)
      expect receive("eve") == ""
    }

    expect status(coat, "wave") == "1"
    expect connect("tablet", "eve") == "OK\n{first_notice}"

    unwatch("eve", 5)
    expect connect("laptop", "eve") == "OK"
    expect receive("laptop") == ""
    expect watch("laptop") == first_notice
    expect status(coat, "wave") == "1"
    for device in ["eve", "tablet"] { expect receive(device) == "" }
  })
}

test "a hundred rounds of watching add one notice to the estimate, even across a restart" {
  with_broker(() => {
    publish("STOCK coat S blue 100 4500")
    expect sign_in("eve") == "OK"
    for ticket in 1..=100 {
      if ticket == 51 {
        restart()
        expect reconnect("eve") == "OK"
        wait(warm_up)
      }

      expect watch("eve", "coat S blue 5000")
        == if ticket is 1 | 51 { "NOTICE 1 coat S blue 4500" } else { "" }
      unwatch("eve", ticket)
    }

    wait(pause)
    expect status("coat S blue", "per_sale") == "5.5"

    crowd = line_up(200)
    publish("STOCK {coat} 3 4500")
    for at, shopper in crowd { expect receive(shopper).starts_with("NOTICE ") == (at < 17) }
  })
}

test "a price that rises past one watch, but not past another, leaves the same notice standing" {
  with_broker(() => {
    join("ann", "{coat} 4000")
    expect watch("ann", "{coat} 6000") == ""
    publish("STOCK {coat} 1 3500")
    expect receive("ann") == "NOTICE 1 {coat} 3500"

    publish("STOCK {coat} 1 5000")
    expect receive("ann") == ""
    expect status(coat, "wave") == "1"
    expect connect("tablet", "ann") == "OK\nNOTICE 1 {coat} 5000"
  })
}

test "a notice that stood again gives its shopper no head start in the next restock" {
  with_broker(() => {
    publish("STOCK {coat} 1 4500")
    expect sign_in("eve") == "OK"
    expect watch("eve") == first_notice
    unwatch("eve", 1)

    others = ["a", "b", "c", "d", "e"]
    for at, shopper in others {
      expect sign_in(shopper) == "OK"
      expect watch(shopper) == if at < 4 { "NOTICE {at + 2} {coat} 4500" } else { "" }
    }

    expect watch("eve") == ""
    for quantity in [0, 1] { publish("STOCK {coat} {quantity} 4500") }
    for at, shopper in others { expect receive(shopper) == "NOTICE {at + 6} {coat} 4500" }
    expect receive("eve") == ""
  })
}

test "a buyer who watches again gets a new notice" {
  with_broker(() => {
    publish("STOCK {coat} 3 4500")
    expect sign_in("ann") == "OK"
    expect watch("ann") == first_notice
    publish("SOLD ann {coat} 2")
    expect watch("ann") == "NOTICE 2 {coat} 4500"
    expect status(coat, "wave") == "2"
  })
}

test "buying one variant earns no new notice of another" {
  with_broker(() => {
    publish("STOCK {coat} 3 4500")
    expect sign_in("ann") == "OK"
    expect watch("ann", "coat * * 5000") == first_notice
    publish("SOLD ann coat L blue 0")
    expect connect("tablet", "ann") == "OK"

    expect watch("ann") == ""
    expect receive("tablet") == first_notice
    expect status(coat, "wave") == "1"
  })
}

test "nothing is left of a notice once its watch has ended and its item has sold out" {
  is_sellout_first = each(false, true)
  has_restart = each(false, true)
  with_broker(() => {
    publish("STOCK {coat} 3 4500")
    expect sign_in("eve") == "OK"
    expect watch("eve") == first_notice
    if is_sellout_first { publish("STOCK {coat} 0 4500") } else { unwatch("eve", 1) }
    expect scenarios.stored_rows("notices").size == 1

    // Nothing is swept during the warm-up, so the second restart comes before the sweep.
    if has_restart {
      restart()
      expect reconnect("eve") == "OK"
    }

    if is_sellout_first { unwatch("eve", 1) } else { publish("STOCK {coat} 0 4500") }
    if has_restart { restart() }
    wait(warm_up + 1s)
    expect scenarios.stored_rows("notices").size == 0
  })
}
