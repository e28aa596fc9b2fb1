// Tests of the real main with crashes, power failures and a bad disk.
import server/scenarios { close, set_disk_fault, wait }
import ./scene {
  ask_ann, connect, join, lapse_after, pause, publish, receive, reconnect, reconnect_shop, restart,
  send, sign_in, skip, status, told, told_after_connecting, warm_up, with_broker,
  with_broker_pausing,
}

with scenarios

const shoppers = ["a", "b", "c", "d", "e", "f"]

test "whatever fails, a confirmed restock reaches the first five in line, and only them" {
  with_broker(() => {
    for shopper in shoppers { join(shopper, "coat * * 5000") }
    reply = simulate(() => {
      sent = send("shop", "STOCK coat M red 1 4500")
      wait(1s)
      sent
    })

    restart()
    was_saved = status("coat M red", "stock") == "1"
    expect was_saved or reply != "OK"
    for shopper in shoppers { close(shopper) }
    expect told_after_connecting(shoppers) == if was_saved { "a b c d e" } else { "" }
  })
}

test "whatever fails, a sale changes the stock and the watch together" {
  with_broker(() => {
    join("ann", "coat * * 5000")
    publish("STOCK coat M red 2 9000")
    reply = simulate(() => send("shop", "SOLD ann coat M red 1"))

    restart()
    expect reconnect("ann") == "OK"
    was_saved = status("coat M red", "stock") == "1"
    expect was_saved or reply != "OK"
    expect send("ann", "LIST") == if was_saved { "OK 0" } else { "OK 1\nWATCH 1 coat * * 5000" }
  })
}

test "a wave that can't be saved goes out once the disk has room, to those who are still there" {
  with_broker(() => {
    for shopper in shoppers { join(shopper, "coat * * 5000") }
    restart()
    for shopper in shoppers { expect reconnect(shopper) == "OK" }

    publish("STOCK coat M red 1 4500")
    set_disk_fault(:full)
    wait(warm_up)
    expect told(shoppers) == ""
    expect send("shop", "STOCK hat M red 1 900") == "ERR down"
    close("a")
    wait(5s)

    set_disk_fault(:ok)
    wait(5s)
    expect told(shoppers[1..]) == "b c d e f"
    reconnect_shop()
    expect status("hat M red", "stock") == "0"
  })
}

test "connections that end while the disk is bad don't lock their shopper out" {
  fault = each(scenarios.DiskFault.full, :error, :slow(20s))
  with_broker(() => {
    devices = List.filled_by(32, i => "device-{i}")
    for device in devices { expect connect(device, "ann") == "OK" }
    expect sign_in("ann") == "ERR full"
    close("ann")

    set_disk_fault(fault)
    _ = send("shop", "STOCK coat M red 1 4500")
    for device in devices { close(device) }
    wait(1m)
    set_disk_fault(:ok)
    wait(1m)
    for device in devices { expect connect(device, "ann") == "OK" }
  })
}

test "whatever fails, a sale that's repeated after its sellout joins the wave once" {
  with_broker_pausing(10h, () => {
    for shopper in ["ann", "bo", "cy"] { join(shopper, "coat * * 5000") }
    publish("STOCK coat M red 1 4500")
    wait(1s)
    faulty = each(0, 1)
    for at, report in ["STOCK coat M red 0 4500", "SOLD bo coat M red 0"] {
      if at == faulty {
        _ = simulate(() => send("shop", report))
        restart()
      }

      publish(report)
    }

    expect status("coat M red", "per_sale") == "3.8"
  })
}

test "whatever fails, a pass that's repeated frees one place" {
  with_broker_pausing(10h, () => {
    for shopper in shoppers[..2] { join(shopper, "coat * * 5000") }
    publish("STOCK coat M red 1 4500")
    expect told(["a"]) == "a"
    reply = simulate(() => send("a", "PASS 1"))

    restart()
    was_saved = reconnect("a") == "OK"
    expect was_saved or reply != "OK"
    expect status("coat M red", "wave") == if was_saved { "1" } else { "2" }
    expect send("a", "PASS 1") == "OK"
    expect status("coat M red", "wave") == "1"
  })
}

test "whatever fails, a pass that's taken back stays so, and the next frees no place" {
  with_broker_pausing(10h, () => {
    for shopper in shoppers[..2] { join(shopper, "coat * * 5000") }
    publish("STOCK coat M red 1 4500")
    expect told(["a"]) == "a"
    expect send("a", "PASS 1") == "OK"
    reply = simulate(() => send("a", "UNPASS 1"))

    restart()
    greeting = reconnect("a")
    expect greeting == "OK\nNOTICE 1 coat M red 4500" or (greeting == "OK" and reply != "OK")
    expect send("a", "PASS 1") == "OK"
    expect status("coat M red", "wave") == "1"
  })
}

test "a shopper who leaves while the disk is bad is away, and has a whole pause once back" {
  fault = each(scenarios.DiskFault.full, :error, :slow(20s))
  phase = each(0ms, 300ms, 600ms, 900ms, 1200ms, 1500ms, 1800ms)  // among the broker's retries
  is_back_at_once = each(false, true)
  with_broker(() => {
    ask_ann()
    set_disk_fault(fault)
    _ = send("shop", "STOCK hat M red 1 900")
    close("ann")
    skip(lapse_after)
    wait(10s + phase)
    set_disk_fault(:ok)
    if not is_back_at_once { wait(1m) }

    var greeting = sign_in("ann")
    while not greeting.starts_with("OK") { greeting = reconnect("ann") }
    expect greeting == "OK\nCONFIRM 1 coat"
    wait(5s)
    expect receive("ann") == ""
    skip(pause)
    expect receive("ann") == "LAPSED 1 coat"
  })
}
