// Repeating timers that report how many ticks were missed while the program was busy.
//
// A timer that expires posts a signal into a pending queue. If it expires again before the signal
// is delivered, that's counted as an overrun. Handlers run only when the program asks.
//
// After the types come the calls, in these groups:
// - Making a set: `scope`
// - Changing timers: `add`, `rearm`, `trigger`, `disarm` and `remove`
// - Delivering signals: `deliver`, `wait` and `run`
// - Asking: `time_to_signal`, `has`, `is_armed`, `is_pending` and `status`
//
// Each starts with what's proved of it, in terms that terms.stet defines. To read just the code,
// run `stet doc timers.stet --code`.

pub module

part terms

must only panic explicitly

import error
import runs
import tasks

import ./src/countdown { Countdown, Plan, keeps_beat }
import ./src/schedule { Schedule }

// The largest overrun that a signal reports. Any more expiries than that are dropped.
pub const max_overrun = countdown.max_overrun

// The other claims go by the constant, so this one checks that it's the cap that README.md states.
claim max_overrun == 2_147_483_647

pub type Overrun = countdown.Overrun

// The time between expiries. Check one that comes from outside with `Interval.of`.
pub type Interval = Duration where it > 0s

// The time from arming to the first expiry. Check one that comes from outside with `FirstDelay.of`.
pub type FirstDelay = Duration where it >= 0s

// How many times a timer expires. Check one that comes from outside with `Count.of`, and deal with
// its none before you arm the timer, since a count of none means forever.
pub type Count = countdown.Count

// Names a timer. It's never reused, and no other set has it.
pub type TimerId { set_key: tasks.Notify, number: Int }

pub TimerId is Equal

pub data Signal {
  timer: TimerId,
  // The number of expiries since the timer's last delivery, minus one.
  overrun: Overrun,
  // When the earliest and the latest of those were due, counting any beyond the cap.
  earliest_due: MonotonicTime,
  latest_due: MonotonicTime,
  // The timer had no expiry to come when this was taken, so taking it disarmed the timer.
  is_last: Bool,
}

// What's ahead for an armed timer. The expiries that its pending signal holds are behind it.
pub data Status {
  interval: Interval,
  // This is none if no expiry is to come.
  time_to_expiry: Duration?,
  // This is none if there's no limit.
  expiries_to_come: Int?,
}

// A handler may do I/O and wait. It's given the set, so it can change any timer, even its own.
pub type Handler = later fn(Signal, edit TimerSet) fails error.Error

// `interrupted` means that the sleep was cut short, as by a cancel or the task's deadline.
pub type WaitEnd = pending | none_armed | interrupted

pub unique type TimerSet {
  // Nothing waits on this. It's here because no two are equal.
  key: tasks.Notify,
  started_at: MonotonicTime,
  schedule: Schedule = Schedule(),
  handlers: Map<Int, Handler> = Map(),
  next_number: Int = 0,
}
  // Every armed timer has a handler.
  claim every number: Int {
    if @schedule.is_armed(number) { @handlers.has(number) }
  }
  claim every number, _ in @handlers { number < @next_number }

  // The set's time is one that the clock can show, so a due time is never clamped.
  claim @now() <= @time_of(MonotonicTime.distant_future())

  // Time never goes back, and an id stays used. `deliver` and `run` are left out because they hand
  // the set to a handler, which a proof can't see into.
  claim every method except [deliver, run] {
    @key == old @key
      and @started_at == old @started_at
      and @now() >= (old self).now()
      and @next_number >= old @next_number
  }

// Making a set

// Calls `body` with an empty set of timers, which lasts until it returns. Handlers use the
// providers that surround this call.
pub fn scope<R: Owned, E>(body: scope fn(edit TimerSet) -> R fails E) -> R fails E
    uses Clock, tasks {
  runs.keeping(() => {
    var set = TimerSet { key: tasks.Notify.new(), started_at: Clock.monotonic() }
    body(edit set)
  })
}

// Changing timers

// Adds an armed timer, which expires after `first_delay`, and then at each whole interval. Without
// a first delay, that's the interval. With one of 0s, its signal is now last in the pending queue.
//
// With a count, it expires only that many times, and is armed until its last signal is taken.
pub fn TimerSet.add(
  edit self,
  interval: Interval,
  take handler: Handler,
  first_delay: FirstDelay? = none,
  count: Count? = none,
) -> ignorable TimerId uses Clock {
  spec plan = plan_of(interval, first_delay, count)

  claim @has_read_clock(old self) and @schedule.starts_now(result.number, plan)
  claim @schedule.gains_expiries(old @schedule, result.number, plan.expiries_at_once())
  claim @unreported(result) == plan.expiries_at_once()
  claim @has(result) and identical(@handler(result), handler)
  claim not (old self).has_issued(result) and @has_issued(result)
  claim @differs_only_at(old self, result)

  timer = TimerId { set_key: @key, number: @next_number }
  @next_number += 1
  @handlers[timer.number] = handler
  @rearm(timer, interval, first_delay, count)
  timer
}

// Restarts a timer, armed or not, as `add` starts one. A signal that's pending keeps its place and
// its overruns, and a first delay of 0s adds one to those. To drop it, disarm the timer first.
//
// Nothing else is kept, so without a count it repeats forever. The expiries that a pending signal
// already holds don't use up the new count.
pub fn TimerSet.rearm(
  edit self,
  timer: TimerId,
  interval: Interval,
  first_delay: FirstDelay? = none,
  count: Count? = none,
) uses Clock {
  require @has(timer)

  spec plan = plan_of(interval, first_delay, count)

  claim @has_read_clock(old self) and @schedule.starts_now(timer.number, plan)
  claim @schedule.gains_expiries(old @schedule, timer.number, plan.expiries_at_once())
  claim @differs_only_at(old self, timer) and @keeps_handler(old self, timer)

  @read_clock()
  @schedule.arm(timer.number, Plan(interval.micros(), first_delay?.micros(), count))
}

// Makes an armed timer expire once more, now, and returns whether it did. Its regular expiries
// don't move. If it already has a signal, that gains an overrun. Otherwise its signal is now last
// in the pending queue.
//
// Nothing happens if the timer isn't armed, isn't in the set or has a count, which an extra expiry
// would exceed.
pub fn TimerSet.trigger(edit self, timer: TimerId) -> ignorable Bool uses Clock {
  claim result == ((old self).countdown(timer) is some(countdown) and countdown.plan.count is none)
  claim if result { @has_read_clock(old self) } else { identical(self, old self) }
  claim if result {
    keeps_beat(@countdown(timer), (old self).countdown(timer))
      and @schedule.gains_expiries(old @schedule, timer.number, 1)
      and @schedule.stays_one_ahead(old @schedule, timer.number)
  }

  claim @differs_only_at(old self, timer) and @keeps_handler(old self, timer)

  if not @has(timer) or not @schedule.can_trigger(timer.number) { return false }
  @read_clock()
  @schedule.trigger(timer.number)
  true
}

// Stops a timer until it's rearmed, and withdraws its pending signal, overruns and all.
pub fn TimerSet.disarm(edit self, timer: TimerId) {
  require @has(timer)

  claim not @is_armed(timer)
    and every time: Int { @schedule.unreported_at(timer.number, time) == 0 }
  claim @differs_only_at(old self, timer) and @keeps_handler(old self, timer)
  claim @now() == (old self).now()

  @schedule.disarm(timer.number)
}

// Disarms a timer for good, and frees its handler.
pub fn TimerSet.remove(edit self, timer: TimerId) {
  require @has(timer)

  claim not @has(timer) and @has_issued(timer)
  claim @differs_only_at(old self, timer) and @now() == (old self).now()

  @disarm(timer)
  _ = @handlers.swap_remove(timer.number)
}

// Delivering signals

// Takes the oldest pending signal, runs its timer's handler and returns the signal. Returns none at
// once if nothing is pending. If the handler fails, so does this, and the signal counts as
// delivered.
pub fn TimerSet.deliver(edit self) -> ignorable Signal? fails error.Error uses Clock, tasks {
  // The handler may change any timer, so what this does to them is claimed of `take_signal`.
  claim TimerSet.take_signal.calls.size == 1 except [self]
  claim if succeeds { TimerSet.take_signal returned result }

  claim if succeeds {
    any Clock.monotonic() returned reading {
      (old self).is_next_signal(result, (old self).time_after(reading))
    }
  }

  signal = try @take_signal()

  // This is a copy, since the handler may remove its own timer.
  handler = copy (@handlers.get(signal.timer.number) else panic("an armed timer has a handler"))
  handler(signal, edit self)
  signal
}

// Sleeps until a signal is pending. Other tasks get a turn even if one already is, so that a loop
// which has fallen behind can still be canceled.
pub fn TimerSet.wait(edit self) -> WaitEnd uses Clock, Timer {
  claim @has_read_clock(old self) and @keeps_timers(old self)
  claim if result is :pending { @has_any_pending() }
  claim (result is :none_armed) == @has_none_armed()

  // It notices a cancel, even if a signal is already pending.
  claim (result is :interrupted) == was_interrupted()
  claim if result is :pending { Timer.sleep called }
  claim before Timer.sleep(_) { not was_interrupted() }

  // Every sleep has an end, and that's no later than the next signal.
  claim before Timer.sleep(time) {
    last TimerSet.time_to_signal returned some(due_in) and time <= due_in and time < forever
  }

  loop {
    invariant @now() == (old self).now() or @has_read_clock(old self)

    delay = @time_to_signal() else return :none_armed
    if Timer.sleep(min(delay, longest_sleep)) is not :woke { return :interrupted }

    // The clock decides, and not the sleep, since it may have stalled or gone back meanwhile.
    if @time_to_signal() == 0s { return :pending }
  }
}

// Delivers signals as they're posted, until no timer is armed, a handler fails, or the task is
// canceled or reaches its deadline. It can be called again afterward.
pub fn TimerSet.run(edit self) fails error.Error uses Clock, Timer {
  claim if succeeds { @has_none_armed() or was_interrupted() }

  // Each delivery has a wait of its own, so no handler starts without a check for a cancel.
  claim before TimerSet.deliver(_) {
    last TimerSet.wait returned :pending
      and after TimerSet.deliver(_) returned _ { TimerSet.wait called }
  } except [self]

  while @wait() is :pending { @deliver() }
}

// Asking

// How long a program that does its own waiting can sleep before it next calls `deliver`. It's 0s if
// a signal is pending, and none if no timer is armed.
pub fn TimerSet.time_to_signal(edit self) -> Duration? uses Clock {
  claim @has_read_clock(old self) and @keeps_timers(old self)
  claim (result is none) == @has_none_armed()
  claim if result is some(delay) { @schedule.is_time_to_signal(delay) }

  @read_clock()

  // Each number in the schedule is a timer of this set.
  prove every number: Int {
    identical(@schedule.countdown(number), @countdown(TimerId { set_key: @key, number }))
  }

  @schedule.time_to_signal()
}

// Whether the timer was added to this set, and hasn't been removed.
pub fn TimerSet.has(self, timer: TimerId) -> Bool {
  claim result == (@handler(timer) is not none)

  timer.set_key == @key and @handlers.has(timer.number)
}

// A timer that has used up its count is armed until its last signal is taken.
pub fn TimerSet.is_armed(self, timer: TimerId) -> Bool {
  claim result == (@countdown(timer) is not none)

  @has(timer) and @schedule.is_armed(timer.number)
}

// Whether the timer has a signal that's waiting to be delivered.
pub fn TimerSet.is_pending(edit self, timer: TimerId) -> Bool uses Clock {
  claim @has_read_clock(old self) and @keeps_timers(old self)
  claim result == (@unreported(timer) > 0)

  @read_clock()
  @has(timer) and @schedule.is_pending(timer.number)
}

// Returns none if the timer isn't armed, or isn't in the set.
pub fn TimerSet.status(edit self, timer: TimerId) -> Status? uses Clock {
  claim @has_read_clock(old self) and @keeps_timers(old self)
  claim (result is not none) == @is_armed(timer)
  claim if result is some(status) { @has_status(timer, status) }

  @read_clock()
  if not @has(timer) { return none }
  countdown = try @schedule.get(timer.number)
  Status {
    interval: countdown.plan.interval * 1us,
    time_to_expiry: countdown.time_to_expiry(@schedule.now).map(micros => micros * 1us),
    expiries_to_come: countdown.expiries_to_come(@schedule.now),
  }
}

// Helpers

// A sleep of `forever` or more never ends, so a longer wait takes several sleeps.
const longest_sleep = forever - 1s

// All that `deliver` does before it runs the handler.
internal fn TimerSet.take_signal(edit self) -> Signal? uses Clock {
  claim @has_read_clock(old self) and (old self).is_next_signal(result, @now())
  claim if result is none { @keeps_timers(old self) }

  // No signal comes before it's due.
  claim if result is some(signal) {
    signal.earliest_due <= signal.latest_due and @time_of(signal.latest_due) <= @now()
  }

  claim if result is some(signal) {
    @has(signal.timer)
      and @schedule.has_given_signal(old @schedule, signal.timer.number, signal.is_last)
      and @keeps_handler(old self, signal.timer)
      and @differs_only_at(old self, signal.timer)
  }

  @read_clock()
  taken = try @schedule.take_signal()
  Signal {
    timer: TimerId { set_key: @key, number: taken.number },
    overrun: taken.report.overrun,
    earliest_due: @started_at + taken.report.earliest_due * 1us,
    latest_due: @started_at + taken.report.latest_due * 1us,
    is_last: taken.is_last,
  }
}

fn TimerSet.read_clock(edit self) { @schedule.advance(Clock.monotonic() - @started_at) }
