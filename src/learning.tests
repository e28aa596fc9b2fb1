// Tests of what the estimate learns from the shop's reports, against the real main.
import server/scenarios { wait }
import ./scene { coat, join_crowd, line_up, pause, publish, restart, status, with_broker }

with scenarios

test "a delivery of fifty variants doesn't inflate the estimate" {
  with_broker(() => {
    crowd = join_crowd(250, at => "coat {at % 50} red 5000")
    for size in 0..50 { publish("STOCK coat {size} red 1 4500") }
    wait(1s)
    for size in 0..50 { expect status("coat {size} red", "wave") == "5" }
    for size in 0..33 { publish("SOLD {crowd[size]} coat {size} red 0") }

    wait(pause)
    expect status("coat 0 red", "per_sale") == "5.9"
  })
}

// Three coats come in, and the first 15 shoppers are told.
fn send_wave(watchers: Size) {
  _ = line_up(watchers)
  publish("STOCK {coat} 3 4500")
  wait(1s)
  expect status(coat, "wave") == "15"
}

type Order = sales_first | sellout_first | sellout_and_restart_first

test "the estimate is the same whether the sales or the sellout are reported first" {
  order = each(Order.all)
  with_broker(() => {
    send_wave(100)
    if order is not :sales_first { publish("STOCK {coat} 0 4500") }
    if order is :sellout_and_restart_first { restart() }
    for at in 0..3 {
      publish("SOLD s{at + 1} {coat} {if order is :sales_first { 2 - at } else { 0 }}")
    }

    expect status(coat, "per_sale") == "3.5"

    publish("SOLD s3 {coat} 0")
    expect status(coat, "per_sale") == "3.5"
    expect status(coat, "wave") == "0"
  })
}

test "a sold-out wave takes sales for one pause from the sellout, even if that's repeated" {
  is_in_time = each(true, false)
  with_broker(() => {
    send_wave(15)
    for _ in 0..2 {
      wait(pause / 2)
      publish("STOCK {coat} 0 4500")
    }

    wait(pause / 2 + if is_in_time { -2s } else { 0s })
    publish("SOLD s1 {coat} 0")
    expect status(coat, "per_sale") == if is_in_time { "4.2" } else { "3.3" }

    wait(3s)
    expect scenarios.stored_rows("sellouts").size == 0
  })
}

test "a sold-out wave takes no sales once its item has been back" {
  is_gone_again = each(false, true)
  with_broker(() => {
    send_wave(15)
    for quantity in [0, 1] { publish("STOCK {coat} {quantity} 9000") }
    if is_gone_again { publish("STOCK {coat} 0 9000") }
    publish("SOLD s1 {coat} 0")
    expect status(coat, "per_sale") == "3.3"
  })
}
