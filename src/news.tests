// Tests of how notices reach an app, against the real main.
import tasks
import server/scenarios { close, wait }
import ./scene {
  connect, heard, join, pause, publish, receive, reconnect, restart, send, sign_in, told, warm_up,
  with_broker,
}

with scenarios

test "a notice is pushed once, to each of the shopper's devices" {
  with_broker(() => {
    join("ann", "coat M * 5000")
    expect connect("tablet", "ann") == "OK"
    publish("STOCK coat L red 2 4500")
    publish("STOCK coat M red 2 4500")
    for device in ["ann", "tablet"] { expect receive(device) == "NOTICE 1 coat M red 4500" }

    publish("STOCK coat M red 3 4000")
    expect receive("ann") == ""
  })
}

test "names are compared exactly, and a price of 0 is a price" {
  with_broker(() => {
    join("ann", "coat M red 0")
    for offer in ["Coat M red 1 0", "coat m red 1 0", "coat M red 1 1"] { publish("STOCK {offer}") }
    expect receive("ann") == ""
    publish("STOCK coat M red 1 0")
    expect receive("ann") == "NOTICE 1 coat M red 0"
  })
}

test "a notice is sent again on a new connection, but only while it's true" {
  with_broker(() => {
    join("ann", "coat M * 5000")
    publish("STOCK coat M red 2 4500")
    expect receive("ann") == "NOTICE 1 coat M red 4500"

    restart()
    expect reconnect("ann") == "OK\nNOTICE 1 coat M red 4500"

    close("ann")
    publish("STOCK coat M red 2 5001")
    expect sign_in("ann") == "OK"
    publish("STOCK coat M red 2 5000")
    expect receive("ann") == "NOTICE 1 coat M red 5000"

    close("ann")
    publish("SOLD bo coat M red 0")
    expect sign_in("ann") == "OK"
  })
}

test "a shopper who has hung up doesn't use a place in a wave" {
  with_broker(() => {
    shoppers = ["a", "b", "c", "d", "e", "f", "g"]
    for shopper in shoppers { join(shopper, "coat * * 5000") }
    close("a")
    publish("STOCK coat M red 1 4500")
    expect told(shoppers[1..]) == "b c d e f"
  })
}

test "after a restart, the first wave goes by place in line and not by who reconnects first" {
  with_broker(() => {
    shoppers = ["a", "b", "c", "d", "e", "f"]
    for shopper in shoppers { join(shopper, "coat * * 5000") }

    restart()
    publish("STOCK coat M red 1 4500")
    for shopper in shoppers.reversed() { expect reconnect(shopper) == "OK" }

    wait(warm_up)
    expect told(shoppers) == "a b c d e"
  })
}

test "connections that send nothing, or half a line, don't delay the first wave" {
  with_broker(() => {
    join("ann", "coat * * 5000")
    restart()
    _ = tasks.all(
      () => wait(warm_up),
      () => {
        expect reconnect("ann") == "OK"
        publish("STOCK coat M red 3 4500")
        for n in 0..50 { _ = scenarios.write_bytes("silent-{n}", "", 0s) }
        _ = scenarios.write_bytes("halfway", "SHOPPER bo", 0s)
      },
    )

    expect receive("ann") == "NOTICE 1 coat M red 4500"
  })
}

test "an app that stops reading isn't sent what sold out meanwhile, and holds nobody up" {
  with_broker(() => {
    // The replies to LIST fill the connection.
    join("slow", "coat * * 5000")
    colors = List.filled_by(60, i => "{i}".repeat(32)).join(",")
    for price in 0..20 { _ = send("slow", "WATCH hat * {colors} {price}") }
    _ = scenarios.write_bytes("slow", "LIST\n".repeat(20), 0s)

    join("ann", "coat * * 5000")
    publish("STOCK coat M red 1 4500")
    expect receive("ann") == "NOTICE 2 coat M red 4500"
    publish("SOLD ann coat M red 0")

    backlog = receive("slow")
    expect backlog.count("OK 21") > 10 and not backlog.contains("NOTICE")
  })
}

test "shoppers who ask at the same time are told in the order of their tickets" {
  with_broker(() => {
    shoppers = ["a", "b", "c", "d", "e", "f", "g"]
    for shopper in shoppers { expect sign_in(shopper) == "OK" }

    replies = simulate(only: [], () => {
      (watched, _) = tasks.all(
        () => tasks.map(shoppers, shopper => send(shopper, "WATCH coat * * 5000")),
        () => publish("STOCK coat M red 1 4500"),
      )
      watched
    })

    heard = List.filled_by(7, i => "{replies[i]}\n{receive(shoppers[i])}").sorted()
    for at, text in heard {
      notice = if at < 5 { "\nNOTICE {at + 1} coat M red 4500" } else { "" }
      expect text.trim_end() == "OK {at + 1}{notice}"
    }
  })
}

test "a restart neither skips the pause nor loses the next wave" {
  with_broker(() => {
    shoppers = ["a", "b", "c", "d", "e", "f"]
    for shopper in shoppers { join(shopper, "coat * * 5000") }
    publish("STOCK coat M red 1 4500")
    expect told(shoppers) == "a b c d e"

    restart()
    expect reconnect("f") == "OK"
    wait(pause - 10s)
    expect receive("f") == ""
    wait(10s)
    expect receive("f") == "NOTICE 6 coat M red 4500"
  })
}
