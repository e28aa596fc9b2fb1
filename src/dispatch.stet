// The background task that sends waves, ends the watches that lapse and clears up after sellouts.
// No other code gives out a notice.
import tasks
import server/listener
import ./arrivals
import ./changes
import ./lapses { LapseAfter }
import ./presence
import ./review_queue { ReviewQueue }
import ./state { database }
import ./strays { Sweep }
import ./waves { Pause }

// Whatever asks for a review within one tick shares a single pass over the item's line.
const tick = 100ms
const retry_delay = 2s
const max_extra_warm_up = 1m
const sweeps_per_tick = 20

// After a restart, apps get `warm_up` to reconnect, or the waves would go to the quickest.
// Lapses don't wait for that.
pub fn run(warm_up: Duration, pause: Pause, lapse_after: LapseAfter) {
  claim before waves.review_batch(pause: used) { used == pause }
  claim before waves.due_items(pause: used) { used == pause }
  claim before waves.remove_old_sellouts(pause: used) { used == pause }
  claim before lapses.check_batch(pause: used, lapse_after: time) {
    used == pause and time == lapse_after
  }

  var start = WarmUp { end: Clock.monotonic() + warm_up }
  var removals = Removals {}, reviews = Reviews {}
  while tasks.sleep(if reviews.queue.is_empty() { tick } else { 0s }) is :woke {
    is_warm = start.is_over()
    removals.step(is_warm, pause, lapse_after)
    if is_warm { reviews.step(pause) }
  }
}

// ## Waiting

type WarmUp { end: MonotonicTime, has_ended: Bool = false }

// The warm-up goes on while sign-ins are backed up, or it would pass over apps that were in time.
fn WarmUp.is_over(edit self) -> Bool {
  if not @has_ended and Clock.monotonic() >= @end {
    time_left = @end + max_extra_warm_up - Clock.monotonic()
    @has_ended = time_left <= tick or not arrivals.are_backed_up(time_left)
  }

  @has_ended
}

// Rests a job that couldn't be done. Each job has its own, so that neither holds up the other.
type Backoff { until: MonotonicTime? = none }

fn Backoff.allows_work(self) -> Bool {
  not tasks.is_canceled() and not (@until is some(time) and Clock.monotonic() < time)
}

fn Backoff.begin(edit self, reason: LogLine) {
  if not tasks.is_canceled() { Log.line(reason) }
  @until = Clock.monotonic() + retry_delay
}

// ## Waves

type Reviews { queue: ReviewQueue = ReviewQueue(), backoff: Backoff = Backoff {} }

fn Reviews.step(edit self, pause: Pause) {
  if not @backoff.allows_work() { return }
  progress = @queue.review_for(tick, pause) catch e {
    return @backoff.begin("can't save a wave: {e}")
  }

  if progress is :no_room { @backoff.begin("can't save a wave: memory is short") }
}

// ## Lapses and sweeps

type Removals { sweep: Sweep = Sweep(), backoff: Backoff = Backoff {} }

fn Removals.step(edit self, is_warm: Bool, pause: Pause, lapse_after: LapseAfter) {
  if not @backoff.allows_work() { return }
  {
    lapse(pause, lapse_after)
    if is_warm { clear_up(edit @sweep, pause) }
  } catch e {
    @backoff.begin("can't save a lapse or a sweep: {e}")
  }
}

// This comes before the waves, so that they don't spend a place on a watch whose time is up.
fn lapse(pause: Pause, lapse_after: LapseAfter) {
  rows = changes.rows_that_fit_now()
  for _ in 0..changes.max_rows / rows {
    now = Clock.now()
    places = lapses.due_places(database.state(), now, rows)
    if places.is_empty() or listener.is_stopping() { return }
    for place in places {
      shopper = database.state().watches.get(place)?.shopper else continue
      presence.close_stale_sessions(shopper)
    }

    changes.save_even_if_full((state, _) => {
      lapses.check_batch(edit state, places, now, pause, lapse_after, rows)
    })
  }
}

// This comes before the waves, which may be waiting for the memory that it frees.
fn clear_up(edit sweep: Sweep, pause: Pause) {
  for _ in 0..sweeps_per_tick {
    var next = sweep
    found = next.advance(database.state())
    sellouts = waves.old_sellouts(database.state(), Clock.now(), pause)
    if not found.is_empty() or not sellouts.is_empty() {
      changes.save_even_if_full((state, tx) => {
        strays.remove(edit state, found)
        waves.remove_old_sellouts(edit state, tx.now, pause)
      })
    }

    sweep = next  // After a failure, the same notices are tried again.
  }
}
