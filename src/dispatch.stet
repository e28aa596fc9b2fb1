// The background task that sends waves, ends the watches that lapse and clears up after sellouts.
// No other code gives out a notice.
import tasks
import server/listener
import server/rules
import ./lapses { LapseAfter }
import ./notices
import ./presence
import ./state { database }
import ./waves

// Whatever asks for a review within one tick shares a single pass over the item's line.
const tick = 100ms
const retry_delay = 2s
const sweeps_per_tick = 20

// After a restart, apps get `warm_up` to reconnect, or the waves would go to the quickest.
// Lapses don't wait for that.
pub fn run(warm_up: Duration, pause: waves.Pause, lapse_after: LapseAfter) {
  claim before waves.review_batch(pause: used) { used == pause }
  claim before waves.due_items(pause: used) { used == pause }
  claim before waves.remove_old_sellouts(pause: used) { used == pause }
  claim before lapses.check_batch(pause: used, lapse_after: time) {
    used == pause and time == lapse_after
  }

  started = Clock.monotonic()
  var delay = min(warm_up, tick)
  while tasks.sleep(delay) is :woke {
    delay = tick
    is_warm = Clock.monotonic() - started >= warm_up
    {
      if is_warm { sweep(pause) }
      lapse(pause, lapse_after)
      if is_warm { review_all(pause) }
    } catch e {
      if tasks.is_canceled() { return }
      Log.line("can't save a wave or a lapse: {e}")
      delay = retry_delay
    }
  }
}

fn has_leftovers(pause: waves.Pause) -> Bool {
  state = database.state()
  state.to_sweep.size() > 0 or not waves.old_sellouts(state, Clock.now(), pause).is_empty()
}

// This comes before the waves, which may be waiting for the memory that it frees.
fn sweep(pause: waves.Pause) {
  for _ in 0..sweeps_per_tick {
    if not has_leftovers(pause) { return }
    database.change(rules.no_caller(), (state, tx) => {
      tx.allow_when_full()
      notices.sweep(edit state)
      waves.remove_old_sellouts(edit state, tx.now, pause)
    })
  }
}

// This comes before the waves, so that they don't spend a place on a watch whose time is up.
fn lapse(pause: waves.Pause, lapse_after: LapseAfter) {
  for _ in 0..sweeps_per_tick {
    now = Clock.now()
    places = lapses.due_places(database.state(), now)
    if places.is_empty() or listener.is_stopping() { return }
    for place in places {
      shopper = database.state().watches.get(place)?.shopper else continue
      presence.catch_up(shopper)
    }

    database.change(rules.no_caller(), (state, tx) => {
      tx.allow_when_full()
      lapses.check_batch(edit state, places, now, pause, lapse_after)
    })
  }
}

// Goes through a fixed list, so that items which keep asking for a review can't starve the rest.
fn review_all(pause: waves.Pause) {
  items = waves.due_items(database.state(), Clock.now(), pause)
  var done = 0

  // A shutdown hangs up on idle apps first, so a wave would go to the slowest.
  while done < items.size and not listener.is_stopping() {
    rest = items[done..]
    done += database.change(rules.no_caller(), (state, tx) => {
      waves.review_batch(edit state, rest, tx.now, pause)
    })
  }
}
