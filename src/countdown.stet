// Counts the expiries of one armed timer. Nothing happens at an expiry: they're worked out from the
// time when someone asks, so a jump of a year costs no more than one tick.

// The largest overrun that a signal reports.
pub const max_overrun = 2_147_483_647

pub type Overrun = Int where 0 <= it <= max_overrun

// Times and intervals are in microseconds, and have a Duration's limit. They aren't Durations since
// those clamp at that limit, which would bring a far-off expiry forward.
pub type Time = Int where 0 <= it <= 1 << 60
pub type Period = Int where 1 <= it <= 1 << 60

pub type Countdown {
  pub readonly armed_at: Time,
  pub readonly interval: Period,
  // The time of the last delivery or arming, whichever is later.
  pub readonly counted_to: Time,
  // The signal that was pending when the timer was last rearmed, until it's delivered.
  carried: Carried? = none,
}
  claim @armed_at <= @counted_to

type Carried { posted_at: Time, expiries: Int }

pub fn Countdown.new(now: Time, interval: Period) -> Countdown {
  Countdown { armed_at: now, interval, counted_to: now }
}

// The time of the first expiry that hasn't been reported. The signal is pending from then on.
pub fn Countdown.signal_at(self) -> Int {
  if @carried is some(carried) { return carried.posted_at }
  @counted_to - (@counted_to - @armed_at) % @interval + @interval
}

// Returns the pending signal's overrun, and starts the count again.
pub fn Countdown.deliver(edit self, now: Time) -> Overrun {
  require @counted_to <= now and @signal_at() <= now

  overrun = min(@count_unreported(now) - 1, max_overrun)
  @counted_to = now
  @carried = none
  overrun
}

// Returns a countdown that starts now, and takes over any pending signal.
pub fn Countdown.rearmed(self, now: Time, interval: Period) -> Countdown {
  require @counted_to <= now

  if @signal_at() > now { return Countdown(now, interval) }
  carried = Carried { posted_at: @signal_at(), expiries: @count_unreported(now) }
  Countdown { armed_at: now, interval, counted_to: now, carried }
}

fn Countdown.count_unreported(self, now: Time) -> Int {
  fresh = (now - @armed_at) / @interval - (@counted_to - @armed_at) / @interval
  fresh + (@carried?.expiries else 0)
}
