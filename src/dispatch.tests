// Tests of the background task, without the listener.
import system { FakeDisk }
import server/saved_state
import ./sessions
import ./stock
import ./watches
import ./wish { Wish }

with Fs, Disk, FileInfo, FileControl = FakeDisk.new()

fn set_stock(colors: [Text], quantity: Int) {
  changes.save((state, tx) => {
    for color in colors {
      stock.publish(edit state, ("coat", "M", color), quantity, 100, tx.now)
    }
  })
}

// Connects a shopper who wants any coat, and returns the watch's ticket.
fn join(shopper: Text) -> Int {
  changes.save((state, tx) => {
    sessions.open(edit state, shopper, 1, tx.now)
    wish = Wish { sizes: :anything, colors: :anything, max_price: 100 }
    watches.start(edit state, shopper, "coat", wish)
  })
}

fn notices_after(time: Duration) -> Int {
  _ = tasks.sleep(time)
  database.state().notices.size()
}

// Runs the background task with a warm-up of 10 s, and a sign-in that goes unanswered for a while.
fn run_with_slow_sign_in(from: Duration, until: Duration) {
  _ = tasks.all(
    () => run(10s, 10m, 24h),
    () => {
      _ = tasks.sleep(from)
      arrivals.answer_sign_in(() => tasks.sleep(until - from) is :woke)
    },
  )
}

test "only the first wave waits for a sign-in that's backed up, and only for a minute" {
  (from, until, told_at) = each((1s, 9s, 10s), (1s, 30s, 30s), (1s, 1h, 70s), (10.2s, 1h, 10s))
  with saved_state.Store = database.open_in("data"), arrivals.Desks = arrivals.new_desks() {
    set_stock(["red"], 1)
    _ = join("ann")
    tasks.cancel_when(
      () => {
        expect notices_after(told_at - 300ms) == 0
        expect notices_after(600ms) == 1
        set_stock(["blue"], 1)
        expect notices_after(300ms) == 2
      },
      () => run_with_slow_sign_in(from, until),
    )
  }
}

test "a sweep reaches the strays behind more notices than it reads in a tick, and takes no others" {
  with saved_state.Store = database.open_in("data"), arrivals.Desks = arrivals.new_desks() {
    colors = List.filled_by(1_000, n => "{n}")
    set_stock(colors, 2)
    for shopper in ["a", "b", "c", "d", "e"] { _ = join(shopper) }
    ticket = join("zoe")
    tasks.cancel_when(
      () => {
        expect notices_after(1s) == 6_000
        changes.save((state, _) => watches.cancel(edit state, "zoe", ticket))
        set_stock(colors[1..], 0)
        expect notices_after(1s) == 5_001
        expect database.state().notices.count_under("zoe") == 1
      },
      () => run(0s, 10m, 24h),
    )
  }
}
