// The armed timers and their pending queue. It knows a timer only by a number, and is told the
// time.
import sorted { SortedMap }

import ./countdown { Countdown, Plan, Report, Time, max_overrun }

must only panic explicitly

pub type Schedule {
  // The latest reading that `advance` has been given.
  pub readonly now: Time = 0,
  countdowns: Map<Int, Countdown> = Map(),
  // Each armed timer's (signal_at, turn, number). The entries up to `now` are the pending queue, so
  // posting a signal takes no work, however far the program falls behind.
  queue: SortedMap<(Int, Int, Int), ()> = SortedMap.new(),
  // Each arming or trigger has a higher turn than the last, so a signal that it posts goes behind
  // all others.
  last_turn: Int = 0,
}
  claim @last_turn >= 0
  claim every _, countdown in @countdowns {
    countdown.counted_to <= @now and countdown.turn() <= @last_turn
  }

  // The queue has exactly one entry for each armed timer.
  claim @queue.is_valid()
  claim every number, countdown in @countdowns { @queue.has(queue_key(number, countdown)) }
  claim every entry in @queue.entries() {
    @countdowns.get(entry.key.2) is some(countdown)
      and queue_key(entry.key.2, countdown) == entry.key
  }

pub data Delivery { number: Int, report: Report, is_last: Bool }

pub fn Schedule.new() -> Schedule {
  claim result.now == 0 and every number: Int { not result.is_armed(number) }

  Schedule {}
}

// Takes a reading of the clock. If it's behind an earlier one, time stands still.
pub fn Schedule.advance(edit self, reading: Duration) {
  claim @now == max(old @now, reading.micros()) and identical(@countdowns, old @countdowns)
  claim every number, countdown in @countdowns {
    @unreported(number)
      == (old self).unreported(number) + countdown.expiries_between(old @now, @now)
  }

  // A clock that stalls or runs backward changes nothing.
  claim if reading.micros() <= old @now { identical(self, old self) }

  @now = max(@now, reading.micros())
}

// Starts a timer on a plan, from now. A signal that's pending stays so.
pub fn Schedule.arm(edit self, number: Int, plan: Plan) {
  claim @countdown(number) is some(countdown) and countdown.starts_at(@now, plan)
  claim @unreported(number) == (old self).unreported(number) + plan.expiries_at_once()
  claim if (old self).is_pending(number) { @place(number) == (old self).place(number) }

  // A signal that this posts goes behind all that are pending.
  claim if not (old self).is_pending(number) and @place(number) is some(own) {
    every other: Int {
      if (old self).place(other) is some(place) { place < own }
    }
  }

  claim @differs_only_at(old self, number)

  @last_turn += 1
  countdown =
    @take_countdown(number)?.rearmed(@now, plan, @last_turn) else Countdown(@now, plan, @last_turn)
  @put_countdown(number, countdown)
}

// A trigger's expiry comes on top of all the regular ones, so a timer with a count can't take one
// without going over that count.
pub fn Schedule.can_trigger(self, number: Int) -> Bool {
  @countdowns.get(number) is some(countdown) and countdown.plan.count is none
}

// Makes a timer expire once more, now. Its regular expiries don't move.
pub fn Schedule.trigger(edit self, number: Int) {
  proved require @can_trigger(number)

  claim (old self).countdown(number) is some(before)
    and @countdown(number) is some(after)
    and after.armed_at == before.armed_at
    and after.plan == before.plan
  claim @unreported(number) == (old self).unreported(number) + 1
    and @differs_only_at(old self, number)

  @last_turn += 1
  countdown = @take_countdown(number) else panic("a timer that can be triggered is armed")
  @put_countdown(number, countdown.triggered(@now, @last_turn))
}

// Stops a timer, and withdraws its signal.
pub fn Schedule.disarm(edit self, number: Int) {
  claim not @is_armed(number) and not @is_pending(number) and @unreported(number) == 0
  claim @differs_only_at(old self, number)

  _ = @take_countdown(number)
}

// Takes the signal that was posted first, if any is pending. A tie goes to the lower turn, and
// then to the lower number. A timer is disarmed when its last signal is taken.
pub fn Schedule.take_signal(edit self) -> Delivery? {
  claim if result is none {
    identical(self, old self) and every number: Int { @unreported(number) == 0 }
  }

  claim if result is some(signal) {
    signal.report.overrun == min((old self).unreported(signal.number) - 1, max_overrun)
      and @unreported(signal.number) == 0
      and @differs_only_at(old self, signal.number)
  }

  claim if result is some(signal) {
    (old self).countdown(signal.number) is some(before)
      and signal.is_last == before.has_run_out(@now)
      and signal.is_last != @is_armed(signal.number)
      and signal.report.earliest_due == before.signal_at()
      and signal.report.latest_due == before.latest_expiry(@now)
      and signal.report.earliest_due <= signal.report.latest_due <= @now
  }

  // The timer's later expiries don't move.
  claim if result is some(signal) and not signal.is_last {
    (old self).countdown(signal.number) is some(before)
      and @countdown(signal.number) is some(after)
      and after.armed_at == before.armed_at
      and after.plan == before.plan
  }

  // No signal that's pending was posted earlier.
  claim if result is some(signal) {
    (old self).place(signal.number) is some(taken) and every number: Int {
      if (old self).place(number) is some(other) { (taken, signal.number) <= (other, number) }
    }
  }

  (signal_at, _, number) = (try @queue.first()).key
  if signal_at > @now { return none }

  taken = @take_countdown(number) else panic("a timer in the queue is armed")
  rest = taken.delivered(@now)
  if rest is some(countdown) { @put_countdown(number, countdown) }
  Delivery { number, report: taken.report(@now), is_last: rest is none }
}

pub fn Schedule.get(self, number: Int) -> Countdown? { @countdowns.get(number) }

pub fn Schedule.is_armed(self, number: Int) -> Bool { @countdowns.has(number) }

pub fn Schedule.is_pending(self, number: Int) -> Bool {
  claim result == (@unreported(number) > 0)

  @countdowns.get(number) is some(countdown) and countdown.signal_at() <= @now
}

// How much further time has to advance until a signal is pending, or none if no timer is armed.
pub fn Schedule.time_to_signal(self) -> Duration? {
  claim (result is none) == every number: Int { not @is_armed(number) }

  // A signal is pending after that long, and none is any sooner.
  claim if result is some(delay) {
    delay >= 0s and any number: Int { @unreported_at(number, @now + delay.micros()) > 0 }
  }

  claim if result is some(delay) {
    every time in @now..@now + delay.micros() {
      every number: Int { @unreported_at(number, time) == 0 }
    }
  }

  (signal_at, ..) = (try @queue.first()).key
  max(signal_at - @now, 0) * 1us
}

fn Schedule.put_countdown(edit self, number: Int, countdown: Countdown) {
  proved require not @is_armed(number)
    and countdown.counted_to <= @now
    and countdown.turn() <= @last_turn

  @countdowns[number] = countdown
  _ = @queue.put(queue_key(number, countdown), ())
}

fn Schedule.take_countdown(edit self, number: Int) -> Countdown? {
  countdown = try @countdowns.swap_remove(number)
  _ = @queue.remove(queue_key(number, countdown))
  countdown
}

fn queue_key(number: Int, countdown: Countdown) -> (Int, Int, Int) {
  (countdown.signal_at(), countdown.turn(), number)
}

// The claims are written in these terms.

pub spec fn Schedule.countdown(self, number: Int) -> Countdown? { @countdowns.get(number) }

// A timer's expiries since its last delivery.
pub spec fn Schedule.unreported(self, number: Int) -> Int { @unreported_at(number, @now) }

// What that will be at a later time, if nothing else changes.
pub spec fn Schedule.unreported_at(self, number: Int, time: Int) -> Int {
  if @countdown(number) is some(countdown) { countdown.unreported(time) } else { 0 }
}

// When a timer's signal was posted, and its turn in that instant, or none if it isn't pending.
pub spec fn Schedule.place(self, number: Int) -> (Int, Int)? {
  if @countdown(number) is some(countdown) and @is_pending(number) {
    (countdown.signal_at(), countdown.turn())
  } else {
    none
  }
}

pub spec fn Schedule.differs_only_at(self, before: Schedule, number: Int) -> Bool {
  @now == before.now and every other: Int {
    other == number or identical(@countdown(other), before.countdown(other))
  }
}
