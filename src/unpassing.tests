// Tests of UNPASS, against the real main.
import tasks
import server/scenarios { wait }
import ./scene {
  coat, connect, heard, join, lapse_after, line_up, pause, publish, receive, reconnect, restart,
  send, send_and_listen, sign_in, skip, status, told, with_broker,
}

with scenarios

// Sends requests that each get OK, and nothing more.
fn answer(connection: Str, requests: [Str]) {
  for request in requests { expect send(connection, request) == "OK" }
}

fn tell_ann(terms: Str = coat) {
  join("ann", "{terms} 5000")
  publish("STOCK {coat} 1 4500")
  expect receive("ann") == "NOTICE 1 {coat} 4500"
}

test "a notice whose pass is taken back stands again, and so does the one given in its place" {
  with_broker(() => {
    crowd = line_up(7)
    publish("STOCK {coat} 1 4500")
    for n in 1..=5 { expect receive("s{n}") == "NOTICE {n} {coat} 4500" }
    answer("s2", ["PASS 2"])
    expect told(crowd) == "s6"
    expect connect("tablet", "s2") == "OK"

    answer("s2", ["UNPASS 2"])
    expect heard(crowd + ["tablet"]) == ["tablet: NOTICE 2 {coat} 4500"]
    expect status(coat, "wave") == "5"
    expect connect("laptop", "s6") == "OK\nNOTICE 6 {coat} 4500"
  })
}

test "a notice whose pass is taken back waits for its price to come down" {
  with_broker(() => {
    tell_ann()
    answer("ann", ["PASS 1"])
    publish("STOCK {coat} 1 5500")
    answer("ann", ["UNPASS 1"])
    expect connect("tablet", "ann") == "OK"
    publish("STOCK {coat} 1 4800")
    expect heard(["ann", "tablet"]) == ["tablet: NOTICE 1 {coat} 4800"]
  })
}

test "a notice whose pass is taken back waits for a watch that accepts it" {
  with_broker(() => {
    tell_ann()
    answer("ann", ["PASS 1", "UNWATCH 1", "UNPASS 1"])
    expect reconnect("ann") == "OK"
    expect send_and_listen("ann", "WATCH coat * * 5000") == "OK 2\nNOTICE 1 {coat} 4500"
    expect status(coat, "wave") == "0"
  })
}

test "UNPASS is refused just as PASS is" {
  with_broker(() => {
    crowd = line_up(3)
    publish("STOCK {coat} 3 4500")
    expect told(crowd) == "s1 s2 s3"
    for n in 1..=2 { answer("s{n}", ["PASS {n}"]) }
    for request in ["UNPASS 1", "UNPASS 99"] { expect send("s3", request) == "ERR missing" }
    expect send("s3", "UNPASS x") == "ERR bad"
    answer("s3", ["UNPASS 3"])
    expect connect("tablet", "s1") == "OK"

    publish("SOLD s2 {coat} 2")
    expect send("s2", "UNPASS 2") == "ERR missing"
    publish("STOCK {coat} 0 4500")
    expect send("s1", "UNPASS 1") == "ERR missing"
    publish("STOCK {coat} 3 4500")
    expect receive("s1") == "NOTICE 4 {coat} 4500"
    expect send("s1", "UNPASS 1") == "ERR missing"
  })
}

test "a pass can be taken back after a crash, and stays so after another" {
  with_broker(() => {
    tell_ann()
    answer("ann", ["PASS 1"])
    restart()
    expect reconnect("ann") == "OK"
    expect send_and_listen("ann", "UNPASS 1") == "OK\nNOTICE 1 {coat} 4500"
    restart()
    expect reconnect("ann") == "OK\nNOTICE 1 {coat} 4500"
  })
}

test "a notice can be passed and taken back again and again" {
  delay = each(0s, pause + 1s)
  with_broker(() => {
    tell_ann()
    skip(delay)
    answer("ann", ["PASS 1", "UNPASS 1", "PASS 1"])
    expect connect("tablet", "ann") == "OK"
    answer("ann", ["UNPASS 1"])
    expect heard(["ann", "tablet"]) == ["tablet: NOTICE 1 {coat} 4500"]
  })
}

test "only a notice's first pass frees a place, even across a restart or a new watch" {
  with_broker(() => {
    crowd = line_up(9)
    publish("STOCK {coat} 1 4500")
    expect told(crowd) == "s1 s2 s3 s4 s5"
    answer("s2", ["UNPASS 2", "PASS 2"])
    expect told(crowd) == "s6"
    for _ in 0..7 { answer("s2", ["UNPASS 2", "PASS 2"]) }
    answer("s2", ["UNPASS 2", "UNWATCH 2"])
    expect send("s2", "WATCH {coat} 5000") == "OK 10"
    expect told(crowd) == ""

    restart()
    for shopper in crowd { _ = reconnect(shopper) }
    answer("s2", ["PASS 2"])
    wait(scene.warm_up)
    expect told(crowd) == ""
    expect status(coat, "wave") == "5"
  })
}

test "a pass that was taken back doesn't keep the next restock's from freeing a place" {
  with_broker(() => {
    tell_ann()
    answer("ann", ["PASS 1", "UNPASS 1"])
    for quantity in [0, 1] { publish("STOCK {coat} {quantity} 4500") }
    expect receive("ann") == "NOTICE 2 {coat} 4500"
    answer("ann", ["PASS 2"])
    expect status(coat, "wave") == "0"
  })
}

test "taking back a pass takes no room from a newcomer" {
  with_broker(() => {
    crowd = line_up(5)
    publish("STOCK {coat} 1 4500")
    expect told(crowd) == "s1 s2 s3 s4 s5"
    answer("s2", ["PASS 2", "UNPASS 2"])
    expect status(coat, "wave") == "4"
    expect sign_in("ann") == "OK"
    expect send_and_listen("ann", "WATCH {coat} 5000") == "OK 6\nNOTICE 6 {coat} 4500"
  })
}

test "shoppers who pass and take it back at the same time, on two devices, free one place each" {
  with_broker(() => {
    crowd = line_up(9)
    for n in 1..=2 { expect connect("t{n}", "s{n}") == "OK" }
    publish("STOCK {coat} 1 4500")
    expect told(crowd) == "s1 s2 s3 s4 s5" and told(["t1", "t2"]) == "t1 t2"

    _ = simulate(only: [], () => tasks.map(["s1", "t1", "s2", "t2"], device => {
      for command in ["PASS", "UNPASS", "PASS", "UNPASS"] {
        answer(device, ["{command} {device[1..]}"])
      }
    }))

    expect told(crowd) == "s6 s7"
    expect status(coat, "wave") == "5"
    for n in 1..=2 { expect reconnect("s{n}") == "OK\nNOTICE {n} {coat} 4500" }
  })
}

// Another size comes in and sells out three times, and Ann ignores it until she's asked.
fn ask_about_another_size() {
  for turn in 1..=3 {
    skip(pause)
    publish("STOCK coat L red 1 4500")
    lines = receive("ann").lines().map(line => Text(line))
    expect lines[0].ends_with(" coat L red 4500")
    expect lines[1..].join("\n") == if turn == 3 { "CONFIRM 1 coat" } else { "" }
    publish("STOCK coat L red 0 4500")
  }
}

test "taking back a pass is an answer, but UNPASS of a notice that isn't passed is none" {
  with_broker(() => {
    tell_ann("coat * red")
    answer("ann", ["PASS 1"])
    ask_about_another_size()
    answer("ann", ["UNPASS 1"])
    skip(lapse_after)
    expect send("ann", "LIST") == "OK 1\nWATCH 1 coat * red 5000"

    ask_about_another_size()
    answer("ann", ["UNPASS 1"])
    skip(lapse_after)
    expect receive("ann") == "LAPSED 1 coat"
  })
}

test "a pass that follows taking one back is an answer too" {
  with_broker(() => {
    tell_ann("coat * red")
    answer("ann", ["PASS 1", "UNPASS 1"])
    ask_about_another_size()
    answer("ann", ["PASS 1"])
    expect reconnect("ann") == "OK"
  })
}
