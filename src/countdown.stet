// Counts the expiries of one armed timer. Nothing happens at an expiry: they're worked out from the
// time when someone asks, so a jump of a year costs no more than one tick.

must not panic

// The largest overrun that a signal reports.
pub const max_overrun = 2_147_483_647

pub type Overrun = Int where 0 <= it <= max_overrun

// Times and intervals are in microseconds, and have a Duration's limit. They aren't Durations since
// those clamp at that limit, which would bring a far-off expiry forward.
pub type Time = Int where 0 <= it <= 1 << 60
pub type Period = Int where 1 <= it <= 1 << 60

pub type Countdown {
  pub readonly armed_at: Time,
  pub readonly interval: Period,
  // The time of the last delivery or arming, whichever is later.
  pub readonly counted_to: Time,
  // The signal that was pending when the timer was last rearmed, until it's delivered.
  carried: Carried? = none,
}
  claim @armed_at <= @counted_to

  // At most one expiry falls in each microsecond, which is why the exact count can't overflow.
  claim if @carried is some(carried) {
    1 <= carried.expiries <= @armed_at and carried.posted_at <= @armed_at
  }

type Carried { posted_at: Time, latest_due: Time, expiries: Int }

// What a signal says of its expiries.
pub data Report { overrun: Overrun, earliest_due: Time, latest_due: Time }

pub fn Countdown.new(now: Time, interval: Period) -> Countdown {
  claim result.starts_at(now, interval) and result.unreported(now) == 0

  Countdown { armed_at: now, interval, counted_to: now }
}

// The time of the first expiry that hasn't been reported. The signal is pending from then on.
pub fn Countdown.signal_at(self) -> Int {
  claim every now: Int {
    if now >= @counted_to { (result <= now) == (@unreported(now) > 0) }
  }

  if @carried is some(carried) { return carried.posted_at }
  @counted_to - (@counted_to - @armed_at) % @interval + @interval
}

// Reports on the pending signal, and starts the count again.
pub fn Countdown.deliver(edit self, now: Time) -> Report {
  require @counted_to <= now and @signal_at() <= now

  claim result.overrun == min((old self).unreported(now) - 1, 2_147_483_647)
  claim @counted_to == now and @unreported(now) == 0 and @signal_at() > now
  claim @armed_at == old @armed_at and @interval == old @interval

  report = Report {
    overrun: min(@count_unreported(now) - 1, max_overrun),
    earliest_due: @signal_at(),
    latest_due: @latest_due(now),
  }

  @counted_to = now
  @carried = none
  report
}

// Returns a countdown that starts now, and takes over any pending signal.
pub fn Countdown.rearmed(self, now: Time, interval: Period) -> Countdown {
  require @counted_to <= now

  claim result.starts_at(now, interval) and result.unreported(now) == @unreported(now)
  claim if @unreported(now) > 0 { result.signal_at() == @signal_at() }

  if @signal_at() > now { return Countdown(now, interval) }
  carried = Carried {
    posted_at: @signal_at(),
    latest_due: @latest_due(now),
    expiries: @count_unreported(now),
  }

  Countdown { armed_at: now, interval, counted_to: now, carried }
}

fn Countdown.count_unreported(self, now: Time) -> Int {
  require @counted_to <= now

  fresh = (now - @armed_at) / @interval - (@counted_to - @armed_at) / @interval
  fresh + (@carried?.expiries else 0)
}

// When the latest of the pending signal's expiries was due.
fn Countdown.latest_due(self, now: Time) -> Time {
  due = now - (now - @armed_at) % @interval
  if @carried is some(carried) and due <= @counted_to { carried.latest_due } else { due }
}

// The claims are written in these terms.

// A timer expires at each whole interval after it was armed.
pub spec fn Countdown.expiries_between(self, after: Int, through: Int) -> Int {
  (through - @armed_at) / @interval - (after - @armed_at) / @interval
}

// The expiries since the last delivery.
pub spec fn Countdown.unreported(self, now: Int) -> Int {
  (if @carried is some(carried) { carried.expiries } else { 0 })
    + @expiries_between(@counted_to, now)
}

pub spec fn Countdown.starts_at(self, now: Int, interval: Int) -> Bool {
  @armed_at == now and @counted_to == now and @interval == interval
}
