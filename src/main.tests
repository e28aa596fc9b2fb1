// Tests of the protocol, against the real main.
import server/scenarios { checkpoint, close, send_sigterm, wait, write_bytes }
import ./scene {
  join, publish, reconnect, restart, send, shop_token, sign_in, signature, status, with_broker,
}

with scenarios

// ## The shop

test "the shop's latest count survives a power failure" {
  with_broker(() => {
    publish("STOCK coat M red 3 5000")
    publish("STOCK coat M red 2 5000")
    publish("STOCK coat L red 1 5000")
    publish("STOCK coat L red 0 5000")

    restart()
    expect status("coat M red", "stock") == "2"
    expect status("coat L red", "stock") == "0"
  })
}

test "a stranger is cut off, and its later lines aren't run" {
  with_broker(() => {
    for (line, refusal) in [
      ("SHOP {shop_token}x", "ERR denied\n"),
      ("SHOPPER ann {signature("bo")}", "ERR denied\n"),
      ("SHOPPER ann {signature("ann")[..2]}", "ERR denied\n"),
      ("SHOPPER ann {shop_token}", "ERR denied\n"),
      ("STOCK coat M red 3 5000", "ERR unknown\n"),
      ("x".repeat(5_000), "ERR long\n"),
    ] {
      reply = write_bytes("stranger", "{line}\nSHOP {shop_token}\nSTOCK coat M red 3 5000\n", 1s)
      expect reply.bytes() == refusal.bytes and reply.is_closed()
      close("stranger")
    }

    expect status("coat M red", "stock") == "0"
  })
}

test "a bad name or number is refused, and the connection stays open" {
  with_broker(() => {
    for arguments in [
      "coat M red -1 5000",
      "coat M red 1000000001 5000",
      "coat M red 1 49.99",
      "coat M red 1 99999999999999999999",
      "coat * red 1 5000",
      "coat M red,blue 1 5000",
      "coat M {"x".repeat(65)} 1 5000",
    ] {
      expect send("shop", "STOCK {arguments}") == "ERR bad"
    }

    publish("STOCK coat M red 1000000000 1000000000000")
  })
}

test "a product may have 1,000 items in stock, and one that sells out makes room" {
  with_broker(() => {
    for color in 1..=1_000 { publish("STOCK coat M c{color} 1 4500") }
    expect send("shop", "STOCK coat L red 1 4500") == "ERR full"
    for line in ["STOCK coat L red 0 4500", "STOCK coat M c1 2 4000", "STOCK hat M red 1 900"] {
      publish(line)
    }

    publish("SOLD bob coat M c2 0")
    publish("STOCK coat L red 1 4500")
  })
}

test "the time to answer must be above zero" {
  with_broker(() => {
    ended = scenarios.run_command("--listen 127.0.0.1:8091 --lapse-after 0s")
    expect ended.exit_code == 2 and ended.stderr.contains("--lapse-after")
  })
}

// ## Watches

test "a watch that's sent again keeps its ticket, even after a power failure" {
  with_broker(() => {
    expect sign_in("ann") == "OK"
    expect send("ann", "WATCH coat M,L * 5000") == "OK 1"
    expect send("ann", "WATCH coat M,L * 6000") == "OK 2"

    restart()
    expect reconnect("ann") == "OK"
    expect send("ann", "WATCH coat L,M,L * 5000") == "OK 1"
    expect send("ann", "LIST") == "OK 2\nWATCH 1 coat L,M * 5000\nWATCH 2 coat L,M * 6000"
  })
}

test "only its owner can see or cancel a watch" {
  with_broker(() => {
    for shopper in ["ann", "bo"] { expect sign_in(shopper) == "OK" }
    expect send("ann", "WATCH coat M red 5000") == "OK 1"
    expect send("bo", "LIST") == "OK 0"
    expect send("bo", "UNWATCH 1") == "ERR missing"

    expect send("ann", "UNWATCH 1") == "OK"
    expect send("ann", "LIST") == "OK 0"
    expect send("ann", "WATCH coat M red 5000") == "OK 2"
  })
}

test "Bo gets the same replies whatever Ann is watching, and whether or not she still is" {
  terms = each("coat M red 5000", "coat * * 1", "hat M,L * 900")
  has_ended = each(false, true)
  with_broker(() => {
    join("ann", terms)
    if has_ended { expect send("ann", "UNWATCH 1") == "OK" }

    expect sign_in("bo") == "OK"
    for (request, reply) in [
      ("LIST", "OK 0"),
      ("UNWATCH 1", "ERR missing"),
      ("UNWATCH 9", "ERR missing"),
      ("WATCH coat M red 5000", "OK 2"),
      ("LIST", "OK 1\nWATCH 2 coat M red 5000"),
      ("UNWATCH 2", "OK"),
      ("STATUS coat M red", "ERR unknown"),
    ] {
      expect send("bo", request) == reply
    }
  })
}

test "a line may end in CR LF and have extra spaces, but a command is in capitals" {
  with_broker(() => {
    expect sign_in("ann") == "OK"
    expect send("ann", "WATCH hat * * 900\r") == "OK 1"
    expect send("ann", "WATCH  coat  M,L  *  5000") == "OK 2"
    expect send("ann", "LIST") == "OK 2\nWATCH 2 coat L,M * 5000\nWATCH 1 hat * * 900"

    reply = write_bytes("ann", "list\n", 1s)
    expect reply.bytes() == "ERR unknown\n".bytes and reply.is_closed()
  })
}

test "a shopper can't speak for the shop" {
  with_broker(() => {
    expect sign_in("ann") == "OK"
    expect send("ann", "STOCK coat M red 3 5000") == "ERR unknown"
    expect status("coat M red", "stock") == "0"
  })
}

test "a shopper may have 100 watches" {
  with_broker(() => {
    expect sign_in("ann") == "OK"
    for price in 1..=100 { expect send("ann", "WATCH coat * * {price}") == "OK {price}" }
    expect send("ann", "WATCH hat * * 1") == "ERR full"
    expect send("ann", "WATCH coat * * 7") == "OK 7"
  })
}

test "a watch may list 100 sizes and 100 colors, not counting repeats" {
  with_broker(() => {
    names = List.filled_by(100, i => "{i}").join(",")
    expect sign_in("ann") == "OK"
    expect send("ann", "WATCH coat {names},0 {names} 1") == "OK 1"
    expect send("ann", "WATCH coat {names},M red 1") == "ERR full"
    expect send("ann", "WATCH coat M {names},red 1") == "ERR full"
  })
}

// ## Purchases

test "a purchase ends the buyer's watches that accept it, and no others" {
  with_broker(() => {
    for shopper in ["ann", "bo"] { expect sign_in(shopper) == "OK" }
    expect send("ann", "WATCH coat M,L red,blue 5000") == "OK 1"
    expect send("ann", "WATCH coat * * 1") == "OK 2"
    expect send("ann", "WATCH coat S * 5000") == "OK 3"
    expect send("ann", "WATCH hat * * 5000") == "OK 4"
    expect send("bo", "WATCH coat * * 5000") == "OK 5"

    publish("SOLD ann coat L blue 0")
    expect send("ann", "LIST") == "OK 2\nWATCH 3 coat S * 5000\nWATCH 4 hat * * 5000"
    expect send("bo", "LIST") == "OK 1\nWATCH 5 coat * * 5000"
  })
}

test "a sale that's repeated or late doesn't change the stock" {
  with_broker(() => {
    publish("STOCK coat M red 3 5000")
    for line in ["SOLD bo coat M red 1", "SOLD bo coat M red 1", "SOLD ann coat M red 2"] {
      publish(line)
      expect status("coat M red", "stock") == "1"
    }

    for line in ["SOLD cy coat M red 0", "SOLD ann coat M red 2"] {
      publish(line)
      expect status("coat M red", "stock") == "0"
    }
  })
}

test "the shop can see the wave, and an estimate that survives a power failure" {
  with_broker(() => {
    for shopper in ["ann", "bo", "cy"] { join(shopper, "coat * * 5000") }
    publish("STOCK coat M red 1 5000")
    wait(1s)
    expect send("shop", "STATUS coat M red") == "OK stock=1 wave=3 per_sale=5.0"
    publish("SOLD bo coat M red 0")

    restart()
    expect send("shop", "STATUS coat M red") == "OK stock=0 wave=0 per_sale=3.8"
  })
}
