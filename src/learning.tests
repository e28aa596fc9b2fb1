// Tests of what the estimate learns from the shop's reports, against the real main.
import server/scenarios { wait }
import ./scene { join_crowd, pause, publish, status, with_broker }

with scenarios

test "a delivery of fifty variants doesn't inflate the estimate" {
  with_broker(() => {
    crowd = join_crowd(250, at => "coat {at % 50} red 5000")
    for size in 0..50 { publish("STOCK coat {size} red 1 4500") }
    wait(1s)
    for size in 0..50 { expect status("coat {size} red", "wave") == "5" }
    for size in 0..33 { publish("SOLD {crowd[size]} coat {size} red 0") }

    wait(pause)
    expect status("coat 0 red", "per_sale") == "5.9"
  })
}
