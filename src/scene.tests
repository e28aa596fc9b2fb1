// Helpers for the tests that run the real main on a simulated network, disk and clock.
import codec
import sha256
import server/scenarios { close, power_loss, start, wait, write_bytes }
import ./main

pub const shop_token = "the-shop-s-secret-token"
const shopper_key = "the-key-that-signs-shoppers"

pub const warm_up = 10s      // main's default
pub const lapse_after = 24h  // main's default
pub const pause = 5m         // longer than the minute that a simulation gives the broker to recover

pub const coat = "coat M red"

pub fn with_broker(scene: fn()) { with_broker_pausing(pause, scene) }

pub fn with_broker_pausing(length: Duration, scene: fn()) {
  with_flags(["--pause", "{length}"], scene)
}

pub fn with_flags(flags: List<Text>, scene: fn()) {
  scenarios.run(
    main.main,
    settings: flags + [
      "--listen",
      "127.0.0.1:8090",
      "SHOP_TOKENS=shop:{shop_token}",
      "SHOPPER_KEY={shopper_key}",
    ],
    () => {
      connect_shop()
      wait(warm_up)
      scene()
    },
  )
}

// Sends a line on the named connection, which stays open, and returns what comes back.
pub fn send(connection: Str, line: Str) -> Text {
  write_bytes(connection, "{line}\n", 5s).bytes().utf8_lossy().trim_end()
}

pub fn receive(connection: Str) -> Text {
  write_bytes(connection, "", 300ms).bytes().utf8_lossy().trim_end()
}

// Returns the reply, and the news that follows it.
pub fn send_and_listen(connection: Str, request: Str) -> Text {
  reply = send(connection, request)
  "{reply}\n{receive(connection)}".trim_end()
}

fn connect_shop() { expect send("shop", "SHOP {shop_token}") == "OK" }

pub fn reconnect_shop() {
  close("shop")
  connect_shop()
}

// Cuts the power and starts the broker again. Only the shop reconnects.
pub fn restart() {
  power_loss()
  start([])
  reconnect_shop()
}

pub fn publish(line: Str) { expect send("shop", line) == "OK" }

// Returns one field of an item's status.
pub fn status(item: Str, field: Str) -> Text {
  reply = send("shop", "STATUS {item}")
  reply.words().filter_map(word => word.strip_prefix("{field}="))[0]
}

pub fn signature(shopper: Str) -> Text { codec.hex(sha256.hmac(shopper_key, shopper).to_send()) }

pub fn connect(connection: Str, shopper: Str) -> Text {
  send(connection, "SHOPPER {shopper} {signature(shopper)}")
}

// Opens a connection with the shopper's name, and returns what it's sent.
pub fn sign_in(shopper: Str) -> Text { connect(shopper, shopper) }

pub fn reconnect(shopper: Str) -> Text {
  close(shopper)
  sign_in(shopper)
}

pub fn join(shopper: Str, terms: Str) {
  expect sign_in(shopper) == "OK"
  expect send(shopper, "WATCH {terms}").starts_with("OK ")
}

// Lines up s1, s2 and so on, each with the terms for their position, and returns their names.
pub fn join_crowd(count: Size, terms: fn(Int) -> Text) -> List<Text> {
  crowd = List.filled_by(count, at => "s{at + 1}")
  for at, shopper in crowd { join(shopper, terms(at)) }
  crowd
}

// Has s1, s2 and so on watch the coat, so that each has their own number as a ticket.
pub fn line_up(count: Size) -> List<Text> { join_crowd(count, _ => "{coat} 5000") }

// Returns those of the shoppers who have a new notice.
pub fn told(shoppers: [Str]) -> Text {
  var found = List<Text>()
  for shopper in shoppers {
    if receive(shopper).starts_with("NOTICE ") { found.push(shopper) }
  }

  found.join(" ")
}

// Connects these shoppers, and returns those who then have a notice.
pub fn told_after_connecting(names: [Str]) -> Text {
  var greetings = List<Text>()
  for shopper in names.reversed() { greetings.insert(0, sign_in(shopper)) }

  wait(warm_up)
  var found = List<Text>()
  for at, shopper in names {
    if "{greetings[at]}{receive(shopper)}".contains("NOTICE") { found.push(shopper) }
  }

  found.join(" ")
}

// One coat comes in, and sells out as soon as its wave has gone. Returns what each connection is
// sent, as in "s1: NOTICE 1 coat M red 4500", and leaves out those that get nothing.
pub fn return_coat(connections: [Str]) -> List<Text> {
  publish("STOCK {coat} 1 4500")
  wait(300ms)
  publish("STOCK {coat} 0 4500")
  heard(connections)
}

pub fn heard(connections: [Str]) -> List<Text> {
  var lines = List<Text>()
  for name in connections {
    for line in receive(name).lines() { lines.push("{name}: {line}") }
  }

  lines
}

// Moves the date on, which is much quicker than waiting through each tick.
pub fn skip(time: Duration) {
  scenarios.move_clock(time)
  wait(300ms)
}

// Makes this many returns, each after a pause. Each must tell all of these connections, and only
// the last may bring anything else, which is returned.
pub fn give_turns(count: Int, connections: [Str]) -> List<Text> {
  var others = List<Text>()
  for _ in 0..count {
    expect others == []
    skip(pause)
    lines = return_coat(connections)
    others = lines.filter(line => not line.contains("NOTICE"))
    expect lines.size - others.size == connections.size
  }

  others
}

// Ann watches, and ignores three turns.
pub fn ask_ann() {
  join("ann", "{coat} 5000")
  expect give_turns(3, ["ann"]) == ["ann: CONFIRM 1 coat"]
}
