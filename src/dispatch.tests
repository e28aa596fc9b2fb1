// Tests of the background task, without the listener.
import system { FakeDisk }
import server/saved_state
import ./sessions
import ./stock
import ./watches
import ./wish { Wish }

with Fs, Disk, FileInfo, FileControl = FakeDisk.new()

fn restock(color: Text) {
  changes.save((state, tx) => stock.publish(edit state, ("coat", "M", color), 1, 100, tx.now))
}

fn notices_after(time: Duration) -> Int {
  _ = tasks.sleep(time)
  database.state().notices.size()
}

// Runs the background task with a warm-up of 10 s, and a sign-in that goes unanswered for a while.
fn run_with_slow_sign_in(from: Duration, until: Duration) {
  _ = tasks.all(
    () => run(10s, 10m, 24h),
    () => {
      _ = tasks.sleep(from)
      arrivals.answer_sign_in(() => tasks.sleep(until - from) is :woke)
    },
  )
}

test "only the first wave waits for a sign-in that's backed up, and only for a minute" {
  (from, until, told_at) = each((1s, 9s, 10s), (1s, 30s, 30s), (1s, 1h, 70s), (10.2s, 1h, 10s))
  with saved_state.Store = database.open_in("data"), arrivals.Desks = arrivals.new_desks() {
    restock("red")
    changes.save((state, tx) => {
      sessions.open(edit state, "ann", 1, tx.now)
      wish = Wish { sizes: :anything, colors: :anything, max_price: 100 }
      _ = watches.start(edit state, "ann", "coat", wish)
    })

    tasks.cancel_when(
      () => {
        expect notices_after(told_at - 300ms) == 0
        expect notices_after(600ms) == 1
        restock("blue")
        expect notices_after(300ms) == 2
      },
      () => run_with_slow_sign_in(from, until),
    )
  }
}
