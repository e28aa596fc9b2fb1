// Tests of PASS, against the real main.
import tasks
import server/scenarios { close, wait }
import ./scene {
  coat, join, line_up, pause, publish, receive, reconnect, restart, send, status, told, warm_up,
  with_broker,
}

with scenarios

// In the first restock, each shopper's notice has their own number.
fn pass(number: Int) { expect send("s{number}", "PASS {number}") == "OK" }

test "a pass makes room for the next in line, and keeps its shopper's place for the next restock" {
  with_broker(() => {
    crowd = line_up(7)
    publish("STOCK {coat} 1 4500")
    for n in 1..=5 { expect receive("s{n}") == "NOTICE {n} {coat} 4500" }
    pass(2)
    expect told(crowd) == "s6"
    expect status(coat, "wave") == "5"

    restart()
    for n in 1..=7 {
      expect reconnect("s{n}") == if n is 2 | 7 { "OK" } else { "OK\nNOTICE {n} {coat} 4500" }
    }

    pass(2)
    for request in ["PASS 1", "PASS 99", "KEEP 1"] { expect send("s7", request) == "ERR missing" }
    expect send("s7", "PASS x") == "ERR bad"
    wait(warm_up)
    expect told(crowd) == ""

    publish("STOCK {coat} 0 4500")
    expect send("s1", "PASS 1") == "ERR missing"
    publish("STOCK {coat} 1 4500")
    expect told(crowd) == "s1 s2 s3 s4 s5"
    expect send("s6", "PASS 6") == "ERR missing"
  })
}

test "the estimate leaves out passes, but not those that come after their wave has ended" {
  with_broker(() => {
    crowd = line_up(20)
    publish("STOCK {coat} 1 4500")
    expect told(crowd) == "s1 s2 s3 s4 s5"
    for n in 1..=2 { pass(n) }
    expect told(crowd) == "s6 s7"

    wait(pause)
    expect told(crowd) == crowd[7..15].join(" ")
    expect send("shop", "STATUS {coat}") == "OK stock=1 wave=8 per_sale=7.5"
    pass(3)
    expect told(crowd) == ""
    expect send("shop", "STATUS {coat}") == "OK stock=1 wave=8 per_sale=7.5"
  })
}

test "a pass makes no room while the wave is enough for the stock that's left" {
  with_broker(() => {
    crowd = line_up(20)
    publish("STOCK {coat} 3 4500")
    expect told(crowd) == crowd[..15].join(" ")
    publish("SOLD s1 {coat} 2")
    expect send("s1", "PASS 1") == "ERR missing"
    for n in 2..=6 { pass(n) }
    expect told(crowd) == ""
    expect status(coat, "wave") == "10"

    pass(7)
    expect told(crowd) == "s16"
    expect status(coat, "wave") == "10"
  })
}

test "a passed notice doesn't stand for a new watch or a lower price, and the others still do" {
  with_broker(() => {
    join("ann", "coat * * 5000")
    for item in [coat, "coat S blue"] {
      publish("STOCK {item} 1 4500")
      expect told(["ann"]) == "ann"
    }

    publish("STOCK {coat} 1 9000")
    for request in ["UNWATCH 1", "PASS 1"] { expect send("ann", request) == "OK" }
    expect send("ann", "WATCH coat * * 5000") == "OK 2"
    publish("STOCK {coat} 1 4000")
    expect reconnect("ann") == "OK\nNOTICE 2 coat S blue 4500"
    expect status(coat, "wave") == "0"
    expect status("coat S blue", "wave") == "1"
    wait(pause)
    expect receive("ann") == ""
  })
}

test "shoppers who pass at the same time, each on two devices, free one place each" {
  with_broker(() => {
    crowd = line_up(9)
    for n in 1..=3 { expect scene.connect("t{n}", "s{n}") == "OK" }
    publish("STOCK {coat} 1 4500")
    expect told(crowd) == "s1 s2 s3 s4 s5" and told(["t1", "t2", "t3"]) == "t1 t2 t3"

    devices = ["s1", "t1", "s2", "t2", "s3", "t3"]
    replies = simulate(only: [], () => tasks.map(devices, it => send(it, "PASS {it[1..]}")))
    expect replies.all(reply => reply == "OK")
    expect told(crowd) == "s6 s7 s8"
    expect status(coat, "wave") == "5"
  })
}
