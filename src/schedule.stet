// The armed timers and their pending queue. It knows a timer only by a number, and is told the
// time.
import sorted { SortedMap }

import ./countdown { Countdown, Plan, Report, Time, keeps_beat, max_overrun }

must only panic explicitly

pub type Schedule {
  // The latest reading that `advance` has been given.
  pub readonly now: Time = 0,
  countdowns: Map<Int, Countdown> = Map(),
  // Each armed timer's (signal_at, turn, number). The entries up to `now` are the pending queue, so
  // posting a signal takes no work, however far the program falls behind.
  queue: SortedMap<(Int, Int, Int), ()> = SortedMap.new(),
  // Each arming or trigger has a higher turn than the last, so a signal that it posts goes behind
  // all others.
  last_turn: Int = 0,
}
  claim @last_turn >= 0
  claim every _, countdown in @countdowns {
    countdown.counted_to <= @now and countdown.turn() <= @last_turn
  }

  // The queue has exactly one entry for each armed timer.
  claim @queue.is_valid()
  claim every number, countdown in @countdowns { @queue.has(queue_key(number, countdown)) }
  claim every entry in @queue.entries() {
    @countdowns.get(entry.key.2) is some(countdown)
      and queue_key(entry.key.2, countdown) == entry.key
  }

pub data Delivery { number: Int, report: Report, is_last: Bool }

pub fn Schedule.new() -> Schedule {
  claim result.now == 0 and every number: Int { not result.is_armed(number) }

  Schedule {}
}

// Takes a reading of the clock. If it's behind an earlier one, time stands still.
pub fn Schedule.advance(edit self, reading: Duration) {
  claim @now == max(old @now, reading.micros()) and identical(@countdowns, old @countdowns)
  claim every number, countdown in @countdowns {
    @unreported(number)
      == (old self).unreported(number) + countdown.expiries_between(old @now, @now)
  }

  // A clock that stalls or runs backward changes nothing.
  claim if reading.micros() <= old @now { identical(self, old self) }

  @now = max(@now, reading.micros())
}

// Starts a timer on a plan, from now. A signal that's pending stays so.
pub fn Schedule.arm(edit self, number: Int, plan: Plan) {
  claim @starts_now(number, plan) and @gains_expiries(old self, number, plan.expiries_at_once())
  claim @differs_only_at(old self, number)

  @last_turn += 1
  countdown =
    @take_countdown(number)?.rearmed(@now, plan, @last_turn) else Countdown(@now, plan, @last_turn)
  @put_countdown(number, countdown)
}

// A trigger's expiry comes on top of all the regular ones, so a timer with a count can't take one
// without going over that count.
pub fn Schedule.can_trigger(self, number: Int) -> Bool {
  @countdowns.get(number) is some(countdown) and countdown.plan.count is none
}

// Makes a timer expire once more, now. Its regular expiries don't move.
pub fn Schedule.trigger(edit self, number: Int) {
  proved require @can_trigger(number)

  claim keeps_beat(@countdown(number), (old self).countdown(number))
  claim @gains_expiries(old self, number, 1) and @differs_only_at(old self, number)

  @last_turn += 1
  countdown = @take_countdown(number) else panic("a timer that can be triggered is armed")
  @put_countdown(number, countdown.triggered(@now, @last_turn))
}

// Stops a timer, and withdraws its signal.
pub fn Schedule.disarm(edit self, number: Int) {
  claim not @is_armed(number) and not @is_pending(number) and @unreported(number) == 0
  claim @differs_only_at(old self, number)

  _ = @take_countdown(number)
}

// Takes the signal that was posted first, if any is pending. A tie goes to the lower turn, and
// then to the lower number. A timer is disarmed when its last signal is taken.
pub fn Schedule.take_signal(edit self) -> Delivery? {
  claim if result is none { identical(self, old self) and @is_quiet_at(@now) }
  claim if result is some(signal) {
    (old self).is_next_signal(signal.number, signal.report.overrun, signal.is_last, @now)
      and (old self).due_times_at(signal.number, @now)
        == (signal.report.earliest_due, signal.report.latest_due)
      and signal.report.earliest_due <= signal.report.latest_due <= @now
  }

  claim if result is some(signal) {
    @has_given_signal(old self, signal.number, signal.is_last)
      and @differs_only_at(old self, signal.number)
  }

  (signal_at, _, number) = (try @queue.first()).key
  if signal_at > @now { return none }

  taken = @take_countdown(number) else panic("a timer in the queue is armed")
  rest = taken.delivered(@now)
  if rest is some(countdown) { @put_countdown(number, countdown) }
  Delivery { number, report: taken.report(@now), is_last: rest is none }
}

pub fn Schedule.get(self, number: Int) -> Countdown? { @countdowns.get(number) }

pub fn Schedule.is_armed(self, number: Int) -> Bool { @countdowns.has(number) }

pub fn Schedule.is_pending(self, number: Int) -> Bool {
  claim result == (@unreported(number) > 0)

  @countdowns.get(number) is some(countdown) and countdown.signal_at() <= @now
}

// How much further time has to advance until a signal is pending, or none if no timer is armed.
pub fn Schedule.time_to_signal(self) -> Duration? {
  claim (result is none) == every number: Int { not @is_armed(number) }
  claim if result is some(delay) { @is_time_to_signal(delay) }

  (signal_at, ..) = (try @queue.first()).key
  max(signal_at - @now, 0) * 1us
}

fn Schedule.put_countdown(edit self, number: Int, countdown: Countdown) {
  proved require not @is_armed(number)
    and countdown.counted_to <= @now
    and countdown.turn() <= @last_turn

  @countdowns[number] = countdown
  _ = @queue.put(queue_key(number, countdown), ())
}

fn Schedule.take_countdown(edit self, number: Int) -> Countdown? {
  countdown = try @countdowns.swap_remove(number)
  _ = @queue.remove(queue_key(number, countdown))
  countdown
}

fn queue_key(number: Int, countdown: Countdown) -> (Int, Int, Int) {
  (countdown.signal_at(), countdown.turn(), number)
}

// The claims are written in these terms, and so are a TimerSet's. Where a term compares two
// schedules, it goes by the later one's time, since a TimerSet's call first reads the clock.

pub spec fn Schedule.countdown(self, number: Int) -> Countdown? { @countdowns.get(number) }

// A timer's expiries since its last delivery.
pub spec fn Schedule.unreported(self, number: Int) -> Int { @unreported_at(number, @now) }

// What that will be at a later time, if nothing else changes.
pub spec fn Schedule.unreported_at(self, number: Int, time: Int) -> Int {
  if @countdown(number) is some(countdown) { countdown.unreported(time) } else { 0 }
}

// When a timer's signal was posted, and its turn in that instant, or none if it isn't pending by
// `time`.
pub spec fn Schedule.place_at(self, number: Int, time: Int) -> (Int, Int)? {
  if @countdown(number) is some(countdown) and countdown.unreported(time) > 0 {
    (countdown.signal_at(), countdown.turn())
  } else {
    none
  }
}

// When the earliest and the latest expiries of a timer's signal were due, or none if it isn't
// pending by `time`.
pub spec fn Schedule.due_times_at(self, number: Int, time: Int) -> (Int, Int)? {
  if @countdown(number) is some(countdown) and countdown.unreported(time) > 0 {
    (countdown.signal_at(), countdown.latest_expiry(time))
  } else {
    none
  }
}

// No signal is pending by `time`.
pub spec fn Schedule.is_quiet_at(self, time: Int) -> Bool {
  every number: Int { @unreported_at(number, time) == 0 }
}

// A signal is pending after that long, and none is any sooner.
pub spec fn Schedule.is_time_to_signal(self, delay: Duration) -> Bool {
  due = @now + delay.micros()
  delay >= 0s
    and (any number: Int { @unreported_at(number, due) > 0 })
    and every time in @now..due { @is_quiet_at(time) }
}

// Whether this is what a delivery at `time` has to give. It's the oldest signal, its overrun is its
// timer's expiries minus one, up to the cap, and it's the last if no expiry is to come.
pub spec fn Schedule.is_next_signal(
  self,
  number: Int,
  overrun: Int,
  is_last: Bool,
  time: Int,
) -> Bool {
  own = @place_at(number, time) else return false
  overrun == min(@unreported_at(number, time) - 1, max_overrun)
    and @countdown(number)?.has_run_out(time) == is_last
    and every other: Int {
      if @place_at(other, time) is some(place) { (own, number) <= (place, other) }
    }
}

// The timer has no expiry left to report. After its last signal it's disarmed, and after any other
// it keeps its beat and has no turn.
pub spec fn Schedule.has_given_signal(self, before: Schedule, number: Int, is_last: Bool) -> Bool {
  @unreported(number) == 0
    and if is_last {
      @countdown(number) is none
    } else {
      keeps_beat(@countdown(number), before.countdown(number)) and @countdown(number)?.turn() == 0
    }
}

pub spec fn Schedule.starts_now(self, number: Int, plan: Plan) -> Bool {
  @countdown(number) is some(countdown) and countdown.starts_at(@now, plan)
}

// The timer has the expiries that it had, and `extra` more that are due now, and its signal's due
// times cover them all.
pub spec fn Schedule.gains_expiries(self, before: Schedule, number: Int, extra: Int) -> Bool {
  had = before.due_times_at(number, @now)
  @unreported(number) == before.unreported_at(number, @now) + extra
    and @due_times_at(number, @now) == (if extra == 0 { had } else { (had?.0 else @now, @now) })
    and @keeps_place_or_queues_last(before, number)
}

// A signal that was pending keeps its place. A new one is behind all that were, even those of the
// same instant. If there's none, the clock will post it, and it takes no turn, so a tie goes by the
// timers' numbers.
spec fn Schedule.keeps_place_or_queues_last(self, before: Schedule, number: Int) -> Bool {
  if before.place_at(number, @now) is some(kept) { return @place_at(number, @now) == kept }
  own = @place_at(number, @now) else return @countdown(number)?.turn() == 0
  every other: Int {
    if before.place_at(other, @now) is some(place) { place < own }
  }
}

// The timer is one expiry ahead of where it would have been, now and at every later time.
pub spec fn Schedule.stays_one_ahead(self, before: Schedule, number: Int) -> Bool {
  @countdown(number)?.counted_to == @now and every time: Int {
    if time >= @now {
      @unreported_at(number, time) == before.unreported_at(number, time) + 1
    }
  }
}

pub spec fn Schedule.differs_only_at(self, before: Schedule, number: Int) -> Bool {
  @now == before.now and every other: Int {
    other == number or identical(@countdown(other), before.countdown(other))
  }
}
