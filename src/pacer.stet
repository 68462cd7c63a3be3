// Moves the simulated clock along with the real one.
import shared_state
import tasks
import ./state { Shared }

// Simulated seconds for each real one. At 0, only ADVANCE moves the clock.
pub type Speed = Int where 0 <= it <= 10_000

const interval = 50ms
const max_batch = 86_400  // After a long pause, clients get their turns while the clock catches up.

// Runs until it's canceled. What's due is counted from the start, so late wakeups don't add up.
pub fn run(speed: Speed) {
  if speed == 0 { return }
  start = Clock.monotonic()
  var seconds_run = 0
  while tasks.sleep(interval) is :woke {
    seconds_due = (Clock.monotonic() - start).ms() * speed / 1000
    batch = min(seconds_due - seconds_run, max_batch)
    if batch == 0 { continue }
    shared_state.change(Shared, (state, _) => state.advance(batch))
    seconds_run += batch
  }
}
