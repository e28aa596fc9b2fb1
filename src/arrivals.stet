// Keeps track of what has reached this machine, but hasn't been looked at or answered yet.
import semaphore
import tasks
import server/listener

// The listener's queue holds no more connections than this, and each arrives in two steps.
const max_steps = 2 * 4_096
const retry_delay = 1ms

pub shared port Arrivals = Counts { add_step, steps, add_sign_ins, sign_ins }
default Arrivals = Counts {}

// A step is a connection that's been accepted, or a first line that's been read.
pub type Counts { step_count: Int = 0, unanswered: Int = 0 }

fn Counts.add_step(edit self) { @step_count += 1 }

fn Counts.steps(self) -> Int { @step_count }

fn Counts.add_sign_ins(edit self, count: Int) { @unanswered += count }

fn Counts.sign_ins(self) -> Int { @unanswered }

// A crowd's sign-ins go a few at a time, so that other clients are served meanwhile.
pub shared port Desks = semaphore.Semaphore

pub fn new_desks() -> semaphore.Semaphore { semaphore.Semaphore.new(32) }

unique type Unanswered {} cleanup Arrivals.add_sign_ins(-1)

// Runs `answer` when it's a shopper's turn to sign in. Accepting connections comes first, since one
// that doesn't fit in the listener's queue is out of sight for seconds.
pub fn answer_sign_in<R>(answer: fn() -> R fails listener.EndReason) -> R {
  _unanswered = Unanswered {}
  Arrivals.add_sign_ins(1)
  semaphore.with_permit(Desks, () => {
    wait_for_first_lines()
    answer()
  }) catch tasks.CancelReason(_) {
    fail listener.EndReason.aborted
  }
}

// Whether any shopper's sign-in is waiting for its answer. Finding out may take `max_wait`.
pub fn are_backed_up(max_wait: Duration) -> Bool {
  wait_for_first_lines(max_wait)
  Arrivals.sign_ins() > 0
}

// Waits until the broker has read each sign-in that was here at the start of the call. While there
// are any, it takes a step whenever other tasks have a chance to run.
pub fn wait_for_first_lines(max_wait: Duration = 1s) {
  (first, deadline) = (Arrivals.steps(), Clock.monotonic() + max_wait)
  loop {
    steps = Arrivals.steps()
    poll()
    if Arrivals.steps() == steps { return }
    if steps - first >= max_steps or Clock.monotonic() >= deadline { return }
    if tasks.sleep(retry_delay) is not :woke { return }
  }
}

// Lets the tasks whose sockets are ready run. With a sleep of 0s, the sockets may not be looked at.
pub fn poll() { _ = tasks.sleep(1us) }
