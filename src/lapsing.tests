// Tests of when a watch lapses, and who is told so, against the real main.
import tasks
import server/scenarios { close, wait }
import ./scene {
  ask_ann, coat, connect, give_turns, heard, join, lapse_after, line_up, pause, publish, receive,
  reconnect, restart, return_coat, send, sign_in, skip, with_broker,
}

with scenarios

const question = "OK\nCONFIRM 1 coat"

test "those who don't answer lose their watches, and the line moves on" {
  with_broker(() => {
    crowd = line_up(6)
    expect give_turns(3, crowd[..5]) == [1, 2, 3, 4, 5].map(n => "s{n}: CONFIRM {n} coat")
    expect send("s1", "KEEP 1") == "OK"
    expect send("s2", "WATCH {coat} 5000") == "OK 2"
    expect give_turns(1, crowd[..5]) == []

    skip(lapse_after - pause - 10s)
    expect heard(crowd) == []
    wait(10s)
    expect heard(crowd) == [2, 3, 4, 5].map(n => "s{n}: LAPSED {n} coat")
    expect send("s2", "LIST") == "OK 0"
    expect send("s2", "KEEP 2") == "ERR missing"
    expect return_coat(crowd) == ["s1: NOTICE 21 {coat} 4500", "s6: NOTICE 22 {coat} 4500"]
  })
}

test "a shopper who was away has one pause to answer" {
  does_answer = each(true, false)
  with_broker(() => {
    ask_ann()
    close("ann")
    skip(lapse_after)
    restart()
    skip(lapse_after)

    expect sign_in("ann") == question
    expect send("ann", "LIST") == "OK 1\nWATCH 1 {coat} 5000"
    skip(pause - 2s)
    expect receive("ann") == ""
    if does_answer { expect send("ann", "KEEP 1") == "OK" }
    wait(1.5s)
    expect receive("ann") == if does_answer { "" } else { "LAPSED 1 coat" }
    expect send("ann", "LIST").starts_with("OK 1") == does_answer
  })
}

test "turns survive a kill, and a lapsed watch's notice stands again for a new one" {
  with_broker(() => {
    join("ann", "{coat} 5000")
    expect give_turns(2, ["ann"]) == []
    scenarios.kill()
    scenarios.start([])
    scene.reconnect_shop()
    expect reconnect("ann") == "OK"
    wait(pause)

    publish("STOCK {coat} 1 4500")
    expect receive("ann") == "NOTICE 3 {coat} 4500\nCONFIRM 1 coat"
    skip(lapse_after)
    expect receive("ann") == "LAPSED 1 coat"
    expect connect("tablet", "ann") == "OK"
    expect send("tablet", "WATCH {coat} 5000") == "OK 2\nNOTICE 3 {coat} 4500"
    expect heard(["ann", "tablet"]) == []
  })
}

test "only the watch at whose place a notice was given has a turn" {
  with_broker(() => {
    join("ann", "{coat} 5000")
    expect send("ann", "WATCH {coat} 6000") == "OK 2"
    expect give_turns(3, ["ann"]) == ["ann: CONFIRM 1 coat"]
    skip(lapse_after)
    expect receive("ann") == "LAPSED 1 coat"
    expect send("ann", "LIST") == "OK 1\nWATCH 2 {coat} 6000"
    expect give_turns(3, ["ann"]) == ["ann: CONFIRM 2 coat"]
  })
}

type Change = overlap | gap | restart

test "overlapping connections are no break, but a gap or a restart is" {
  change = each(Change.all)
  with_broker(() => {
    ask_ann()
    skip(lapse_after - pause / 2)
    match change {
      :overlap => {}
      :gap => close("ann")
      :restart => restart()
    }

    wait(10ms)
    devices = ["tablet", "laptop"]
    for device in devices { expect connect(device, "ann") == question }
    if change is :overlap { close("ann") }
    skip(pause / 2)
    if change is not :overlap {
      expect heard(devices) == []
      skip(pause / 2)
    }

    expect heard(devices) == ["tablet: LAPSED 1 coat", "laptop: LAPSED 1 coat"]
  })
}

test "a lapse doesn't wait for the warm-up" {
  scene.with_broker_pausing(2s, () => {
    ask_ann()
    restart()
    skip(lapse_after)
    expect reconnect("ann") == question
    wait(2s)
    expect receive("ann") == "LAPSED 1 coat"
  })
}

test "a clock that's set back costs nobody a watch" {
  with_broker(() => {
    ask_ann()
    skip(lapse_after * -2)
    expect receive("ann") == ""
    skip(lapse_after * 3)
    expect receive("ann") == "LAPSED 1 coat"
  })
}

test "of the shoppers who answer just as their time is up, those who get OK keep their watches" {
  delay = each(0ms, 30ms, 60ms, 90ms)
  with_broker(() => {
    crowd = line_up(4)
    expect give_turns(3, crowd).size == 4
    scenarios.move_clock(lapse_after)
    replies = simulate(only: [], () => tasks.map_index(4, at => {
      wait(delay + 10ms * at)
      send(crowd[at], "KEEP {at + 1}")
    }))

    for at, shopper in crowd {
      is_kept = send(shopper, "LIST") != "OK 0"
      expect replies[at].lines().sorted().join("\n")
        == if is_kept { "OK" } else { "ERR missing\nLAPSED {at + 1} coat" }
    }
  })
}
