// Lets a task wait for what has reached this machine, but hasn't been looked at yet.
import tasks

// The listener's queue holds no more connections than this, and each arrives in two steps.
const max_steps = 2 * 4_096
const max_wait = 1s
const retry_delay = 10ms

pub shared port Arrivals = Counts { add_step, steps }
default Arrivals = Counts {}

// A step is a connection that's been accepted, or a first line that's been read.
pub type Counts { step_count: Int = 0 }

fn Counts.add_step(edit self) { @step_count += 1 }

fn Counts.steps(self) -> Int { @step_count }

// Waits until the broker has read each sign-in that was here at the start of the call. While there
// are any, it gets on with them whenever other tasks have a chance to run.
pub fn catch_up() {
  (first, deadline) = (Arrivals.steps(), Clock.monotonic() + max_wait)
  loop {
    steps = Arrivals.steps()
    poll()
    if Arrivals.steps() == steps { return }
    if steps - first >= max_steps or Clock.monotonic() >= deadline { return }
    if tasks.sleep(retry_delay) is not :woke { return }
  }
}

// Lets the tasks whose sockets are ready run. With a sleep of 0s, the sockets may not be looked at.
pub fn poll() { _ = tasks.sleep(1us) }
