// Tests of the real main when its memory is full.
import runtime
import server/scenarios { wait }
import ./scene {
  ask_ann, connect, give_turns, join, lapse_after, publish, receive, reconnect, send, skip, told,
  with_broker,
}

with scenarios

test "when memory is full, a new watch is refused, and the shopper can still do all else" {
  with_broker(() => {
    join("ann", "coat * * 5000")
    publish("STOCK coat M red 1 4500")
    expect told(["ann"]) == "ann"
    runtime.simulate_memory_shortage(true)
    for (request, reply) in [
      ("WATCH hat * * 900", "ERR full"),
      ("WATCH coat * * 5000", "OK 1"),
      ("UNWATCH 1", "OK"),
      ("LIST", "OK 0"),
    ] {
      expect send("ann", request) == reply
    }

    runtime.simulate_memory_shortage(false)
    expect send("ann", "WATCH hat * * 900") == "OK 2"
  })
}

test "when memory is full, a shopper can still take back a pass" {
  with_broker(() => {
    join("ann", "coat * * 5000")
    publish("STOCK coat M red 1 4500")
    expect told(["ann"]) == "ann"
    expect send("ann", "PASS 1") == "OK"
    expect connect("tablet", "ann") == "OK"
    runtime.simulate_memory_shortage(true)
    expect send("ann", "UNPASS 1") == "OK"
    expect receive("tablet") == "NOTICE 1 coat M red 4500"
  })
}

test "when memory is full, a shopper can still answer" {
  (request, greeting) = each(("PASS 4", "OK"), ("KEEP 1", "OK\nNOTICE 4 coat M red 4500"))
  with_broker(() => {
    ask_ann()
    publish("STOCK coat M red 1 4500")
    expect told(["ann"]) == "ann"
    runtime.simulate_memory_shortage(true)
    expect send("ann", request) == "OK"

    runtime.simulate_memory_shortage(false)
    expect reconnect("ann") == greeting
  })
}

test "when memory is full, a watch with many notices doesn't keep another from lapsing" {
  with_broker(() => {
    join("hoarder", "coat * * 5000")
    join("ann", "coat M red 5000")
    expect give_turns(3, ["hoarder", "ann"]).size == 2
    for color in 0..1_000 {
      publish("STOCK coat {"s".repeat(64)} {color.zero_pad(64)} 1 4500")
      if color % 100 == 99 { expect receive("hoarder").count("NOTICE") == 100 }
    }

    runtime.simulate_memory_shortage(true)
    skip(lapse_after)
    wait(3s)
    runtime.simulate_memory_shortage(false)
    expect receive("ann") == "LAPSED 2 coat"
    wait(3s)
    expect receive("hoarder") == "LAPSED 1 coat"
  })
}

test "when memory is full, a watch can be ended however many notices it has" {
  size = "s".repeat(64)
  (connection, request) =
    each(("shop", "SOLD ann coat {size} {0.zero_pad(64)} 0"), ("ann", "UNWATCH 1"))
  with_broker(() => {
    join("ann", "coat * * 5000")
    for color in 0..1_000 {
      publish("STOCK coat {size} {color.zero_pad(64)} 1 4500")
      if color % 100 == 99 { expect receive("ann").count("NOTICE") == 100 }
    }

    runtime.simulate_memory_shortage(true)
    expect send(connection, request).lines().first() == "OK"
  })
}
