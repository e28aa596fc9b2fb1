// Tests of the protocol, against the real main.
import server/scenarios { checkpoint, close, send_sigterm, write_bytes }
import ./scene { publish, restart, send, shop_token, status, with_broker }

with scenarios

// ## The shop

test "the shop's latest count survives a power failure" {
  with_broker(() => {
    publish("STOCK coat M red 3 5000")
    publish("STOCK coat M red 2 5000")
    publish("STOCK coat L red 1 5000")
    publish("STOCK coat L red 0 5000")

    restart()
    expect status("coat M red", "stock") == "2"
    expect status("coat L red", "stock") == "0"
  })
}

test "a stranger is cut off, and its later lines aren't run" {
  with_broker(() => {
    for (line, refusal) in [
      ("SHOP {shop_token}x", "ERR denied\n"),
      ("STOCK coat M red 3 5000", "ERR unknown\n"),
      ("x".repeat(5_000), "ERR long\n"),
    ] {
      reply = write_bytes("stranger", "{line}\nSHOP {shop_token}\nSTOCK coat M red 3 5000\n", 1s)
      expect reply.bytes() == refusal.bytes and reply.is_closed()
      close("stranger")
    }

    expect status("coat M red", "stock") == "0"
  })
}

test "a bad name or number is refused, and the connection stays open" {
  with_broker(() => {
    for arguments in [
      "coat M red -1 5000",
      "coat M red 1000000001 5000",
      "coat M red 1 49.99",
      "coat M red 1 99999999999999999999",
      "coat * red 1 5000",
      "coat M red,blue 1 5000",
      "coat M {"x".repeat(65)} 1 5000",
    ] {
      expect send("shop", "STOCK {arguments}") == "ERR bad"
    }

    publish("STOCK coat M red 1000000000 1000000000000")
  })
}

test "a shutdown doesn't wait for an idle client" {
  with_broker(() => {
    since = checkpoint()
    send_sigterm()
    expect since.exit_codes() == [0]
    elapsed_ms = checkpoint().at - since.at
    expect elapsed_ms < 1000
  })
}
