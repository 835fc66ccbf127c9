part of timers

// The terms that a TimerSet's claims are written in. None of this is ever run. Times are in
// microseconds from when the set was made.
//
// The terms about expiries and the queue are defined in src/schedule.stet. One here that has the
// same name as one there is the same idea, for a TimerId in place of a number.

// The clock

// The set's time, which is the latest that it has read from the clock.
internal spec fn TimerSet.now(self) -> Int { @schedule.now }

// The time is now a new reading of the monotonic clock, unless that's behind an earlier one.
internal spec fn TimerSet.has_read_clock(self, before: TimerSet) -> Bool {
  any Clock.monotonic() returned reading { @now() == before.time_after(reading) }
}

internal spec fn TimerSet.time_after(self, reading: MonotonicTime) -> Int {
  max(@now(), @time_of(reading))
}

internal spec fn TimerSet.time_of(self, reading: MonotonicTime) -> Int {
  (reading - @started_at).micros()
}

// What a set holds

// Whether `add` has returned this id, even if the timer has since been removed.
internal spec fn TimerSet.has_issued(self, timer: TimerId) -> Bool {
  timer.set_key == @key and timer.number < @next_number
}

internal spec fn TimerSet.countdown(self, timer: TimerId) -> Countdown? {
  if timer.set_key == @key { @schedule.countdown(timer.number) } else { none }
}

spec fn TimerSet.handler(self, timer: TimerId) -> Handler? {
  if timer.set_key == @key { @handlers.get(timer.number) } else { none }
}

// A timer's expiries since its last delivery.
internal spec fn TimerSet.unreported(self, timer: TimerId) -> Int {
  if timer.set_key == @key { @schedule.unreported(timer.number) } else { 0 }
}

// Where a timer's signal is in the queue, or none if it isn't pending.
internal spec fn TimerSet.place(self, timer: TimerId) -> (Int, Int)? {
  if timer.set_key == @key { @schedule.place_at(timer.number, @now()) } else { none }
}

spec fn TimerSet.has_none_armed(self) -> Bool {
  every timer: TimerId { not @is_armed(timer) }
}

spec fn TimerSet.has_any_pending(self) -> Bool {
  any number: Int { @schedule.unreported(number) > 0 }
}

// What a call does

// The status has an armed timer's interval, what's left of its count and the time to its next
// expiry.
spec fn TimerSet.has_status(self, timer: TimerId, status: Status) -> Bool {
  countdown = @countdown(timer) else return false
  so_far = countdown.plan.expiries_within(@now() - countdown.armed_at)
  status.interval.micros() == countdown.plan.interval
    and status.expiries_to_come == countdown.plan.count.map(count => count - so_far)
    and match status.time_to_expiry {
      some(delay) => countdown.next_expires_at(@now(), @now() + delay.micros())
      none => status.expiries_to_come == 0
    }
}

// Whether this is what a delivery at `time` has to give. It's none only if nothing has expired.
spec fn TimerSet.is_next_signal(self, next: Signal?, time: Int) -> Bool {
  signal = next else return @schedule.is_quiet_at(time)
  signal.timer.set_key == @key
    and @schedule.is_next_signal(signal.timer.number, signal.overrun, signal.is_last, time)
    and @schedule.due_times_at(signal.timer.number, time)
      == (@time_of(signal.earliest_due), @time_of(signal.latest_due))
}

// This is kept apart from `Plan.new`, which it checks.
internal spec fn plan_of(interval: Interval, first_delay: FirstDelay?, count: Count?) -> Plan {
  Plan { interval: interval.micros(), first_delay: (first_delay else interval).micros(), count }
}

// One of the call's sleeps was cut short.
spec fn was_interrupted() -> Bool {
  any Timer.sleep(_) returned end { end is not :woke }
}

// What a call leaves alone

spec fn TimerSet.keeps_handler(self, before: TimerSet, timer: TimerId) -> Bool {
  identical(@handler(timer), before.handler(timer))
}

spec fn TimerSet.keeps_timer(self, before: TimerSet, timer: TimerId) -> Bool {
  identical(@countdown(timer), before.countdown(timer)) and @keeps_handler(before, timer)
}

spec fn TimerSet.keeps_timers(self, before: TimerSet) -> Bool {
  every timer: TimerId { @keeps_timer(before, timer) }
}

spec fn TimerSet.differs_only_at(self, before: TimerSet, timer: TimerId) -> Bool {
  every other: TimerId { other == timer or @keeps_timer(before, other) }
}
