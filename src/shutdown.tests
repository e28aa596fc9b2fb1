// Tests of the real main as it shuts down.
import tasks
import server/scenarios { checkpoint, close, send_sigterm, wait, write_bytes }
import ./scene { heard, join, pause, publish, restart, told_after_connecting, with_broker }

with scenarios

test "a shutdown doesn't wait for an idle client" {
  with_broker(() => {
    join("ann", "coat * * 5000")
    since = checkpoint()
    send_sigterm()
    expect since.exit_codes() == [0]
    elapsed_ms = checkpoint().at - since.at
    expect elapsed_ms < 1000
  })
}

test "an app that holds up a shutdown isn't told ahead of those who were hung up on" {
  with_broker(() => {
    shoppers = ["a", "b", "c", "d", "e", "f", "g"]
    for shopper in shoppers { join(shopper, "coat * * 5000") }
    publish("STOCK coat M red 1 4500")
    wait(pause - 2s)

    // The broker waits for the rest of this line, and the pause ends meanwhile.
    _ = write_bytes("g", "LI", 100ms)
    (_, heard) = tasks.all(
      () => send_sigterm(),
      () => {
        wait(500ms)
        close("f")
        write_bytes("g", "", 5s).bytes().utf8_lossy()
      },
    )

    expect heard == ""
  })
}

type Cause = pause_ends | stock_rises

test "whoever holds up a shutdown, a wave that falls due meanwhile goes to the next in line" {
  slow = each("f", "k", "n")
  cause = each(Cause.all)
  lead = each(500ms, 2s)  // from the signal until the wave is due
  with_broker(() => {
    waiting = ["f", "g", "h", "i", "j", "k", "l", "m", "n"]
    for shopper in ["a", "b", "c", "d", "e"] { join(shopper, "coat * * 5000") }
    for shopper in waiting { join(shopper, "coat * * 5000") }
    publish("STOCK coat M red 1 4500")
    if cause is :pause_ends { wait(pause - lead - 200ms) }

    // A shutdown waits for the rest of a line.
    _ = write_bytes(slow, "LI", 100ms)
    _ = write_bytes("shop", "STOCK coat M red 2 4500", 100ms)
    _ = tasks.all(
      () => send_sigterm(),
      () => {
        wait(100ms)
        for shopper in waiting {
          if shopper != slow { close(shopper) }
        }

        wait(lead - 100ms)
        if cause is :stock_rises { publish("") }
      },
    )

    restart()
    close(slow)
    expect told_after_connecting(waiting)
      == if cause is :pause_ends { "f g h i j k l m" } else { "f g h i j" }
  })
}
