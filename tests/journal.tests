// Helpers for tests whose times are from when they called `start_clock`.
import clock
import timers { FakeClock, Signal, TimerId }

// Handlers record here when they ran, and with what signal.
pub port Heard {
  note(signal: Signal)
}

pub shared type Journal {
  pub start: MonotonicTime = MonotonicTime.distant_past(),
  pub calls: List<(Duration, Signal)> = [],
}

pub Journal is Heard {
  fn note(edit self, signal: Signal) { @calls.push((clock.since(@start), signal)) }
}

with timers, Heard = Journal {}

pub fn start_clock() { Heard.start = Clock.monotonic() }

pub fn jump_to(time: Duration) { FakeClock.jump(time - clock.since(Heard.start)) }

pub fn signal_of(
  timer: TimerId,
  overrun: Int,
  earliest: Duration,
  latest: Duration,
  is_last: Bool = false,
) -> Signal {
  Signal {
    timer,
    overrun,
    earliest_due: Heard.start + earliest,
    latest_due: Heard.start + latest,
    is_last,
  }
}
