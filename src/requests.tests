// Tests of the order of requests across connections. test/reconnects.py has more ways to close one.
import server/scenarios { close, set_disk_fault, wait, write_bytes }
import ./scene { coat, send, shop_token, status, with_broker }

with scenarios

test "however tasks are ordered, a closed connection's stock doesn't undo a sellout" {
  with_broker(() => {
    expect send("old", "SHOP {shop_token}") == "OK"
    set_disk_fault(:slow(200ms))
    simulate(only: [], () => {
      _ = write_bytes("old", "STOCK {coat} 1 4500\n".repeat(4), 0s)
      close("old")
      scene.publish("SOLD bob {coat} 0")
    })

    wait(5s)
    expect status(coat, "stock") == "0"
  })
}

test "a request doesn't wait for a batch on a connection that's still open" {
  with_broker(() => {
    expect send("feed", "SHOP {shop_token}") == "OK"
    set_disk_fault(:slow(1s))
    _ = write_bytes("feed", "STOCK hat M red 1 900\n".repeat(500), 0s)
    scene.publish("STOCK {coat} 1 4500")
  })
}

test "only the whole lines that were read before a wait share it" {
  var input = Input { was_drained: true }
  expect input.next_line("LIST\nLI") is :after_silence

  input.was_drained = false
  expect input.next_line("LIST\nLIST\n") is :before_last_wait
  expect input.next_line("LIST\n") is :mid_burst
  expect input.next_line("") is :before_last_wait
}
