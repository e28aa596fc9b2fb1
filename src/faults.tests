// Tests of the real main with shutdowns, crashes, power failures, a bad disk and little memory.
import runtime
import tasks
import server/scenarios { close, send_sigterm, set_disk_fault, wait, write_bytes }
import ./scene {
  connect, join, pause, publish, receive, reconnect, reconnect_shop, restart, send, sign_in, status,
  told, warm_up, with_broker,
}

with scenarios

const shoppers = ["a", "b", "c", "d", "e", "f"]

// Connects these shoppers, and returns those who then have a notice.
fn told_after_connecting(names: [Str]) -> Text {
  var greetings = List<Text>()
  for shopper in names.reversed() { greetings.insert(0, sign_in(shopper)) }

  wait(warm_up)
  var found = List<Text>()
  for at, shopper in names {
    if "{greetings[at]}{receive(shopper)}".contains("NOTICE") { found.push(shopper) }
  }

  found.join(" ")
}

test "whatever fails, a confirmed restock reaches the first five in line, and only them" {
  with_broker(() => {
    for shopper in shoppers { join(shopper, "coat * * 5000") }
    reply = simulate(() => {
      sent = send("shop", "STOCK coat M red 1 4500")
      wait(1s)
      sent
    })

    restart()
    was_saved = status("coat M red", "stock") == "1"
    expect was_saved or reply != "OK"
    for shopper in shoppers { close(shopper) }
    expect told_after_connecting(shoppers) == if was_saved { "a b c d e" } else { "" }
  })
}

type Cause = pause_ends | stock_rises

test "whoever holds up a shutdown, a wave that falls due meanwhile goes to the next in line" {
  slow = each("f", "k", "n")
  cause = each(Cause.all)
  lead = each(500ms, 2s)  // from the signal until the wave is due
  with_broker(() => {
    waiting = ["f", "g", "h", "i", "j", "k", "l", "m", "n"]
    for shopper in shoppers[..5] { join(shopper, "coat * * 5000") }
    for shopper in waiting { join(shopper, "coat * * 5000") }
    publish("STOCK coat M red 1 4500")
    if cause is :pause_ends { wait(pause - lead - 200ms) }

    // A shutdown waits for the rest of a line.
    _ = write_bytes(slow, "LI", 100ms)
    _ = write_bytes("shop", "STOCK coat M red 2 4500", 100ms)
    _ = tasks.all(
      () => send_sigterm(),
      () => {
        wait(100ms)
        for shopper in waiting {
          if shopper != slow { close(shopper) }
        }

        wait(lead - 100ms)
        if cause is :stock_rises { publish("") }
      },
    )

    restart()
    close(slow)
    expect told_after_connecting(waiting)
      == if cause is :pause_ends { "f g h i j k l m" } else { "f g h i j" }
  })
}

test "whatever fails, a sale changes the stock and the watch together" {
  with_broker(() => {
    join("ann", "coat * * 5000")
    publish("STOCK coat M red 2 9000")
    reply = simulate(() => send("shop", "SOLD ann coat M red 1"))

    restart()
    expect reconnect("ann") == "OK"
    was_saved = status("coat M red", "stock") == "1"
    expect was_saved or reply != "OK"
    expect send("ann", "LIST") == if was_saved { "OK 0" } else { "OK 1\nWATCH 1 coat * * 5000" }
  })
}

test "a wave that can't be saved goes out once the disk has room, to those who are still there" {
  with_broker(() => {
    for shopper in shoppers { join(shopper, "coat * * 5000") }
    restart()
    for shopper in shoppers { expect reconnect(shopper) == "OK" }

    publish("STOCK coat M red 1 4500")
    set_disk_fault(:full)
    wait(warm_up)
    expect told(shoppers) == ""
    expect send("shop", "STOCK hat M red 1 900") == "ERR down"
    close("a")
    wait(5s)

    set_disk_fault(:ok)
    wait(5s)
    expect told(shoppers[1..]) == "b c d e f"
    reconnect_shop()
    expect status("hat M red", "stock") == "0"
  })
}

test "connections that end while the disk is bad don't lock their shopper out" {
  fault = each(scenarios.DiskFault.full, :error, :slow(20s))
  with_broker(() => {
    devices = List.filled_by(32, i => "device-{i}")
    for device in devices { expect connect(device, "ann") == "OK" }
    expect sign_in("ann") == "ERR full"
    close("ann")

    set_disk_fault(fault)
    _ = send("shop", "STOCK coat M red 1 4500")
    for device in devices { close(device) }
    wait(1m)
    set_disk_fault(:ok)
    wait(1m)
    for device in devices { expect connect(device, "ann") == "OK" }
  })
}

test "when memory is full, a new watch is refused, and the shopper can still do all else" {
  with_broker(() => {
    join("ann", "coat * * 5000")
    publish("STOCK coat M red 1 4500")
    expect told(["ann"]) == "ann"
    runtime.simulate_memory_shortage(true)
    for (request, reply) in [
      ("WATCH hat * * 900", "ERR full"),
      ("WATCH coat * * 5000", "OK 1"),
      ("UNWATCH 1", "OK"),
      ("LIST", "OK 0"),
    ] {
      expect send("ann", request) == reply
    }

    runtime.simulate_memory_shortage(false)
    expect send("ann", "WATCH hat * * 900") == "OK 2"
  })
}

test "whatever fails, a sale that's repeated after its sellout joins the wave once" {
  scene.with_broker_pausing(10h, () => {
    for shopper in ["ann", "bo", "cy"] { join(shopper, "coat * * 5000") }
    publish("STOCK coat M red 1 4500")
    wait(1s)
    faulty = each(0, 1)
    for at, report in ["STOCK coat M red 0 4500", "SOLD bo coat M red 0"] {
      if at == faulty {
        _ = simulate(() => send("shop", report))
        restart()
      }

      publish(report)
    }

    expect status("coat M red", "per_sale") == "3.8"
  })
}

test "whatever fails, a pass that's repeated frees one place" {
  scene.with_broker_pausing(10h, () => {
    for shopper in shoppers[..2] { join(shopper, "coat * * 5000") }
    publish("STOCK coat M red 1 4500")
    expect told(["a"]) == "a"
    reply = simulate(() => send("a", "PASS 1"))

    restart()
    was_saved = reconnect("a") == "OK"
    expect was_saved or reply != "OK"
    expect status("coat M red", "wave") == if was_saved { "1" } else { "2" }
    expect send("a", "PASS 1") == "OK"
    expect status("coat M red", "wave") == "1"
  })
}

test "whatever fails, a pass that's taken back stays so, and the next frees no place" {
  scene.with_broker_pausing(10h, () => {
    for shopper in shoppers[..2] { join(shopper, "coat * * 5000") }
    publish("STOCK coat M red 1 4500")
    expect told(["a"]) == "a"
    expect send("a", "PASS 1") == "OK"
    reply = simulate(() => send("a", "UNPASS 1"))

    restart()
    greeting = reconnect("a")
    expect greeting == "OK\nNOTICE 1 coat M red 4500" or (greeting == "OK" and reply != "OK")
    expect send("a", "PASS 1") == "OK"
    expect status("coat M red", "wave") == "1"
  })
}

test "when memory is full, a shopper can still take back a pass" {
  with_broker(() => {
    join("ann", "coat * * 5000")
    publish("STOCK coat M red 1 4500")
    expect told(["ann"]) == "ann"
    expect send("ann", "PASS 1") == "OK"
    expect connect("tablet", "ann") == "OK"
    runtime.simulate_memory_shortage(true)
    expect send("ann", "UNPASS 1") == "OK"
    expect receive("tablet") == "NOTICE 1 coat M red 4500"
  })
}

test "when memory is full, a shopper can still answer" {
  (request, greeting) = each(("PASS 4", "OK"), ("KEEP 1", "OK\nNOTICE 4 coat M red 4500"))
  with_broker(() => {
    scene.ask_ann()
    publish("STOCK coat M red 1 4500")
    expect told(["ann"]) == "ann"
    runtime.simulate_memory_shortage(true)
    expect send("ann", request) == "OK"

    runtime.simulate_memory_shortage(false)
    expect reconnect("ann") == greeting
  })
}

test "a shopper who leaves while the disk is bad is away, and has a whole pause once back" {
  fault = each(scenarios.DiskFault.full, :error, :slow(20s))
  phase = each(0ms, 300ms, 600ms, 900ms, 1200ms, 1500ms, 1800ms)  // among the broker's retries
  is_back_at_once = each(false, true)
  with_broker(() => {
    scene.ask_ann()
    set_disk_fault(fault)
    _ = send("shop", "STOCK hat M red 1 900")
    close("ann")
    scene.skip(scene.lapse_after)
    wait(10s + phase)
    set_disk_fault(:ok)
    if not is_back_at_once { wait(1m) }

    var greeting = sign_in("ann")
    while not greeting.starts_with("OK") { greeting = reconnect("ann") }
    expect greeting == "OK\nCONFIRM 1 coat"
    wait(5s)
    expect receive("ann") == ""
    scene.skip(pause)
    expect receive("ann") == "LAPSED 1 coat"
  })
}

test "when memory is full, a watch with many notices doesn't keep another from lapsing" {
  with_broker(() => {
    join("hoarder", "coat * * 5000")
    join("ann", "coat M red 5000")
    expect scene.give_turns(3, ["hoarder", "ann"]).size == 2
    for color in 0..1_000 {
      publish("STOCK coat {"s".repeat(64)} {color.zero_pad(64)} 1 4500")
      if color % 100 == 99 { expect receive("hoarder").count("NOTICE") == 100 }
    }

    runtime.simulate_memory_shortage(true)
    scene.skip(scene.lapse_after)
    wait(3s)
    runtime.simulate_memory_shortage(false)
    expect receive("ann") == "LAPSED 2 coat"
    wait(3s)
    expect receive("hoarder") == "LAPSED 1 coat"
  })
}

test "when memory is full, a watch can be ended however many notices it has" {
  size = "s".repeat(64)
  (connection, request) =
    each(("shop", "SOLD ann coat {size} {0.zero_pad(64)} 0"), ("ann", "UNWATCH 1"))
  with_broker(() => {
    join("ann", "coat * * 5000")
    for color in 0..1_000 {
      publish("STOCK coat {size} {color.zero_pad(64)} 1 4500")
      if color % 100 == 99 { expect receive("ann").count("NOTICE") == 100 }
    }

    runtime.simulate_memory_shortage(true)
    expect send(connection, request).lines().first() == "OK"
  })
}
