// A clock for testing a loop of timers. A test gets one by saying `with timers`, and steers it with
// calls such as `FakeClock.jump(5s)`, from the test itself, a handler or another task.
//
// It runs with the test's simulated time until it's told otherwise. Sleeps and deadlines keep to
// the simulated time whatever the clock shows, so `tasks.within` can end a loop whose clock has
// stalled. Both `Clock.monotonic` and `Clock.now` are affected.

pub port FakeClock {
  // Moves the clock forward at once, or back if `by` is negative.
  jump(by: Duration)

  // Holds the clock still until `resume`.
  stall()

  // Has the clock go back a second for each second that passes, until `resume`.
  run_backward()

  // Has the clock run forward from what it now shows. It doesn't make up the time that it lost.
  resume()
}

with Clock, FakeClock = SkewedClock.new()

// A count of monotonic microseconds can't be negative, so the clock starts a century in, which
// leaves it room to run backward.
const head_start = 36_525 * 24h

// In this type's methods, Clock is the simulated clock that it wraps.
pub shared type SkewedClock {
  // Seconds shown for each simulated second: 1, 0 or -1.
  rate: Int = 1,
  // The simulated time at which the rate last changed, and how far ahead of it the clock was.
  changed_at: MonotonicTime = MonotonicTime.distant_past(),
  lead: Duration = 0s,
}

pub fn SkewedClock.new() -> SkewedClock { SkewedClock {} }

pub SkewedClock is FakeClock {
  fn jump(edit self, by: Duration) { @lead += by }
  fn stall(edit self) { @set_rate(0) }
  fn run_backward(edit self) { @set_rate(-1) }
  fn resume(edit self) { @set_rate(1) }
}

pub SkewedClock is Clock {
  fn now(self) -> Moment { Clock.now() + @current_lead() }
  fn monotonic(self) -> MonotonicTime { Clock.monotonic() + head_start + @current_lead() }

  fn monotonic_micros(self) -> Int {
    Clock.monotonic_micros() + (head_start + @current_lead()).micros()
  }
}

fn SkewedClock.set_rate(edit self, rate: Int) {
  @lead = @current_lead()
  @changed_at = Clock.monotonic()
  @rate = rate
}

fn SkewedClock.current_lead(self) -> Duration {
  @lead + (Clock.monotonic() - @changed_at) * (@rate - 1)
}
