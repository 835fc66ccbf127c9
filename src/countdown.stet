// Counts the expiries of one armed timer. Nothing happens at an expiry: they're worked out from the
// time when someone asks, so a jump of a year costs no more than one tick.

must not panic

// The largest overrun that a signal reports.
pub const max_overrun = 2_147_483_647

pub type Overrun = Int where 0 <= it <= max_overrun

// Times and intervals are in microseconds, and have a Duration's limit. They aren't Durations since
// those clamp at that limit, which would bring a far-off expiry forward.
pub type Time = Int where 0 <= it <= 1 << 60
pub type Period = Int where 1 <= it <= 1 << 60

// How many times a timer expires.
pub type Count = Int where it >= 1

// What a timer was armed with. Without a count, it repeats forever.
pub data Plan { interval: Period, first_delay: Time, count: Count? }

pub fn Plan.new(interval: Period, first_delay: Time? = none, count: Count? = none) -> Plan {
  Plan { interval, first_delay: first_delay else interval, count }
}

pub type Countdown {
  pub readonly armed_at: Time,
  pub readonly plan: Plan,
  // The time of the last delivery, arming or trigger, whichever is latest.
  pub readonly counted_to: Time,
  // The signal that was pending just after the last arming or trigger, until it's delivered.
  stored: StoredSignal? = none,
}
  claim @armed_at <= @counted_to
  claim if @stored is some(stored) {
    stored.report.overrun == min(stored.expiries.value - 1, max_overrun)
      and stored.report.earliest_due <= stored.report.latest_due <= @counted_to
  }

  // It always has a signal to give, now or later.
  claim @stored is not none or not @has_run_out(@counted_to)

// A pending signal is stored when a call posts it, adds to it or changes its timer's plan, since
// the plan alone no longer says what it holds.
//
// Each trigger or first delay of zero adds an expiry, so their exact number has no limit. Only
// claims need it.
type StoredSignal { report: Report, turn: Int, expiries: ProofOnly<Total> }

spec data Total { value: Int }

// What a signal says of its expiries.
pub data Report { overrun: Overrun, earliest_due: Time, latest_due: Time }

// A first delay of zero posts a signal at once, which is given `turn`.
pub fn Countdown.new(now: Time, plan: Plan, turn: Int) -> Countdown {
  claim result.starts_at(now, plan) and result.unreported(now) == plan.expiries_at_once()
  claim result.turn() == if plan.first_delay == 0 { turn } else { 0 }
  claim result.signal_at() == now + plan.first_delay
  claim if plan.first_delay == 0 { result.latest_expiry(now) == now }

  if plan.first_delay > 0 { return Countdown { armed_at: now, plan, counted_to: now } }
  Countdown { armed_at: now, plan, counted_to: now, stored: posted_at(now, turn) }
}

// The time of the first expiry that hasn't been reported. The signal is pending from then on.
pub fn Countdown.signal_at(self) -> Int {
  claim every now: Int {
    if now >= @counted_to { (result <= now) == (@unreported(now) > 0) }
  }

  if @stored is some(stored) { return stored.report.earliest_due }
  @due_after(@count_due(@counted_to))
}

// Orders the signals of one instant. It's 0 for those that the clock posts.
pub fn Countdown.turn(self) -> Int { @stored?.turn else 0 }

// Returns what's left once the pending signal is taken, or none if no expiry is to come.
pub fn Countdown.delivered(self, now: Time) -> Countdown? {
  require @counted_to <= now

  claim (result is none) == @has_run_out(now)
  claim if result is some(rest) {
    rest.counted_to == now
      and rest.unreported(now) == 0
      and rest.signal_at() > now
      and keeps_beat(rest, self)
  }

  if @expiries_to_come(now) == 0 { return none }
  Countdown { ..self, counted_to: now, stored: none }
}

// Returns a countdown that starts now, and takes over any pending signal.
pub fn Countdown.rearmed(self, now: Time, plan: Plan, turn: Int) -> Countdown {
  require @counted_to <= now

  claim result.starts_at(now, plan)
  claim result.unreported(now) == @unreported(now) + plan.expiries_at_once()
  claim if @unreported(now) > 0 {
    result.signal_at() == @signal_at() and result.turn() == @turn()
  }

  claim if result.unreported(now) > 0 {
    result.latest_expiry(now) == if plan.first_delay == 0 { now } else { @latest_expiry(now) }
  }

  if @signal_at() > now { return Countdown(now, plan, turn) }
  stored = if plan.first_delay == 0 {
    @signal_to_store(now).with_expiry(now)
  } else {
    @signal_to_store(now)
  }

  Countdown { armed_at: now, plan, counted_to: now, stored }
}

// Returns a countdown on the same beat that has had one more expiry, due now. If that posts a
// signal, it's given `turn`.
pub fn Countdown.triggered(self, now: Time, turn: Int) -> Countdown {
  require @counted_to <= now

  claim keeps_beat(result, self) and result.counted_to == now
  claim result.unreported(now) == @unreported(now) + 1 and result.latest_expiry(now) == now
  claim (result.signal_at(), result.turn())
    == if @unreported(now) > 0 { (@signal_at(), @turn()) } else { (now, turn) }

  stored = if @signal_at() > now {
    posted_at(now, turn)
  } else {
    @signal_to_store(now).with_expiry(now)
  }

  Countdown { ..self, counted_to: now, stored }
}

// What the pending signal would say if it were taken now.
pub fn Countdown.report(self, now: Time) -> Report {
  require @counted_to <= now and @signal_at() <= now

  claim result.overrun == min(@unreported(now) - 1, max_overrun)
  claim result.earliest_due == @signal_at() and result.latest_due == @latest_expiry(now)
  claim result.earliest_due <= result.latest_due <= now

  (counted, due) = (@count_due(@counted_to), @count_due(now))
  if @stored is some(stored) {
    if due == counted { return stored.report }
    return stored.report.with_more(due - counted, @due_after(due - 1))
  }

  Report {
    overrun: min(due - counted - 1, max_overrun),
    earliest_due: @due_after(counted),
    latest_due: @due_after(due - 1),
  }
}

// This is none if there's no limit.
pub fn Countdown.expiries_to_come(self, now: Time) -> Int? {
  claim result == @plan.count.map(count => count - @plan.expiries_within(now - @armed_at))

  (try @plan.count) - @count_due(now)
}

// The time to the first expiry after `now`, or none if the timer has run out.
pub fn Countdown.time_to_expiry(self, now: Time) -> Int? {
  require @counted_to <= now

  claim (result is none) == @has_run_out(now)
  claim if result is some(delay) { 1 <= delay <= 1 << 60 and @next_expires_at(now, now + delay) }

  if @expiries_to_come(now) == 0 { none } else { @due_after(@count_due(now)) - now }
}

// The signal of a single expiry that a call causes.
fn posted_at(now: Time, turn: Int) -> StoredSignal {
  report = Report { overrun: 0, earliest_due: now, latest_due: now }
  StoredSignal { report, turn, expiries: proof_only(Total { value: 1 }) }
}

// The pending signal, with all of its expiries up to `now`.
fn Countdown.signal_to_store(self, now: Time) -> StoredSignal {
  proved require @counted_to <= now and @signal_at() <= now

  spec total = Total { value: @unreported(now) }
  StoredSignal { report: @report(now), turn: @turn(), expiries: proof_only(total) }
}

fn StoredSignal.with_expiry(self, now: Time) -> StoredSignal {
  spec total = Total { value: @expiries.value + 1 }
  StoredSignal { ..self, report: @report.with_more(1, now), expiries: proof_only(total) }
}

fn Report.with_more(self, expiries: Int, latest_due: Time) -> Report {
  proved require 1 <= expiries <= 1 << 61

  Report { ..self, overrun: min(@overrun + expiries, max_overrun), latest_due }
}

// How many of this arming's expiries are due by `time`.
fn Countdown.count_due(self, time: Time) -> Int {
  first_due = @armed_at + @plan.first_delay
  if time < first_due { return 0 }
  due = (time - first_due) / @plan.interval + 1
  if @plan.count is some(count) { min(due, count) } else { due }
}

// The due time of the expiry that follows this many of this arming's.
fn Countdown.due_after(self, expiries: Int) -> Int {
  proved require 0 <= expiries * @plan.interval <= 1 << 61

  @armed_at + @plan.first_delay + expiries * @plan.interval
}

// The claims are written in these terms.

// A timer expires after its first delay, and then at each whole interval, up to its count.
pub spec fn Plan.expiries_within(self, elapsed: Int) -> Int {
  beats = if elapsed < @first_delay { 0 } else { 1 + (elapsed - @first_delay) / @interval }
  if @count is some(count) and beats > count { count } else { beats }
}

// A first delay of zero is an expiry during the call that arms the timer.
pub spec fn Plan.expiries_at_once(self) -> Int {
  if @first_delay == 0 { 1 } else { 0 }
}

pub spec fn Countdown.expiries_between(self, after: Int, through: Int) -> Int {
  @plan.expiries_within(through - @armed_at) - @plan.expiries_within(after - @armed_at)
}

// No expiry is to come after `now`.
pub spec fn Countdown.has_run_out(self, now: Int) -> Bool {
  @plan.count is some(count) and @plan.expiries_within(now - @armed_at) == count
}

// Just one expiry falls after `now` and by `time`, and it's at `time`.
pub spec fn Countdown.next_expires_at(self, now: Int, time: Int) -> Bool {
  @expiries_between(now, time - 1) == 0 and @expiries_between(now, time) == 1
}

// When the latest of the unreported expiries was due, if there are any.
pub spec fn Countdown.latest_expiry(self, now: Int) -> Int {
  if @stored is some(stored) and @expiries_between(@counted_to, now) == 0 {
    return stored.report.latest_due
  }

  @armed_at + @plan.first_delay + (@plan.expiries_within(now - @armed_at) - 1) * @plan.interval
}

// The expiries since the last delivery.
pub spec fn Countdown.unreported(self, now: Int) -> Int {
  (if @stored is some(stored) { stored.expiries.value } else { 0 })
    + @expiries_between(@counted_to, now)
}

pub spec fn Countdown.starts_at(self, now: Int, plan: Plan) -> Bool {
  @armed_at == now and @counted_to == now and @plan == plan
}

// The timer was armed and still is, and its regular expiries haven't moved.
pub spec fn keeps_beat(after: Countdown?, before: Countdown?) -> Bool {
  before is some(earlier)
    and after is some(later)
    and later.armed_at == earlier.armed_at
    and later.plan == earlier.plan
}

pub spec fn Countdown.stores_due_time(self, time: Int) -> Bool {
  @stored is some(stored)
    and (stored.report.earliest_due == time or stored.report.latest_due == time)
}
