// Tests of turns, questions and answers, against the real main.
import server/scenarios
import ./scene {
  ask_ann, coat, connect, give_turns, join, pause, publish, receive, reconnect, restart, send,
  sign_in, skip, with_broker,
}

with scenarios

test "a delivery of six variants is one turn, and a pass starts the count again" {
  with_broker(() => {
    join("ann", "coat * * 5000")
    for delivery in 1..=6 {
      for size in 0..6 { publish("STOCK coat {size} red 1 4500") }
      text = receive("ann")
      expect text.count("NOTICE") == 6
      expect text.lines().filter(line => not line.starts_with("NOTICE")).join("\n")
        == if delivery is 3 | 6 { "CONFIRM 1 coat" } else { "" }

      if delivery == 3 { expect send("ann", "PASS 15") == "OK" }
      for size in 0..6 { publish("STOCK coat {size} red 0 4500") }
      skip(if delivery == 3 { scene.lapse_after } else { pause })
    }
  })
}

test "each connection is sent an open question once, until it's answered" {
  with_broker(() => {
    ask_ann()
    expect connect("tablet", "ann") == "OK\nCONFIRM 1 coat"
    expect give_turns(3, ["ann", "tablet"]) == []
    expect send("ann", "WATCH {coat} 5000") == "OK 1"
    expect send("ann", "LIST") == "OK 1\nWATCH 1 {coat} 5000"
    expect sign_in("bo") == "OK"
    expect send("bo", "KEEP 1") == "ERR missing"

    restart()
    expect reconnect("ann") == "OK\nCONFIRM 1 coat"
    expect send("ann", "KEEP 2") == "ERR missing"
    expect send("ann", "KEEP x") == "ERR bad"
    for _ in 0..2 { expect send("ann", "KEEP 1") == "OK" }

    restart()
    expect reconnect("ann") == "OK"
  })
}

test "an answer before the question forgets the turns too" {
  with_broker(() => {
    join("ann", "{coat} 5000")
    expect give_turns(2, ["ann"]) == []
    expect send("ann", "KEEP 1") == "OK"

    // This is the first turn again, though it comes within a pause of the last.
    expect scene.return_coat(["ann"]) == ["ann: NOTICE 3 {coat} 4500"]
    expect give_turns(2, ["ann"]) == ["ann: CONFIRM 1 coat"]
  })
}

test "a notice that's sent again, or stands again, is no turn" {
  with_broker(() => {
    join("ann", "{coat} 5000")
    publish("STOCK {coat} 1 4500")
    for _ in 0..3 {
      skip(pause)
      for price in [9000, 4500] { publish("STOCK {coat} 1 {price}") }
      expect reconnect("ann") == "OK\nNOTICE 1 {coat} 4500"
    }

    publish("STOCK {coat} 0 4500")
    expect give_turns(2, ["ann"]) == ["ann: CONFIRM 1 coat"]
  })
}

test "a pass answers for the watches that accept its size and color, whatever its price" {
  (item, is_answer) = each((coat, true), ("coat M blue", false), ("hat M red", false))
  with_broker(() => {
    ask_ann()
    expect send("ann", "WATCH {item} 9000") == "OK 2"
    publish("STOCK {item} 1 9000")
    expect receive("ann") == "NOTICE 4 {item} 9000"
    expect send("ann", "PASS 4") == "OK"
    expect reconnect("ann") == if is_answer { "OK" } else { "OK\nCONFIRM 1 coat" }
  })
}

test "a repeated pass is no answer" {
  with_broker(() => {
    join("ann", "coat * * 5000")
    publish("STOCK coat S blue 1 4500")
    expect receive("ann") == "NOTICE 1 coat S blue 4500"
    expect send("ann", "PASS 1") == "OK"
    expect give_turns(3, ["ann"]) == ["ann: CONFIRM 1 coat"]
    expect send("ann", "PASS 1") == "OK"
    expect reconnect("ann") == "OK\nCONFIRM 1 coat"
  })
}

test "ending a watch closes its question, and leaves nothing of its turns" {
  (sender, request) = each(("ann", "UNWATCH 1"), ("shop", "SOLD ann coat M red 0"))
  with_broker(() => {
    ask_ann()
    expect send(sender, request) == "OK"
    expect reconnect("ann") == "OK"
    expect send("ann", "KEEP 1") == "ERR missing"
    expect scenarios.stored_rows("unanswered").size == 0
  })
}
