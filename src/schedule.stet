// The armed timers and their pending queue. It knows a timer only by a number, and is told the
// time.
import sorted { SortedMap }

import ./countdown { Countdown, Overrun, Period, Time }

pub type Schedule {
  // The latest time that the clock has shown.
  pub readonly now: Time = 0,
  countdowns: Map<Int, Countdown> = Map(),
  // Each armed timer's (signal_at, id). The entries up to `now` are the pending queue, so posting a
  // signal takes no work, however far the program falls behind.
  queue: SortedMap<(Int, Int), ()> = SortedMap.new(),
}

pub data Delivery { id: Int, overrun: Overrun }

pub fn Schedule.new() -> Schedule { Schedule {} }

// Takes a reading of the clock. If it's behind an earlier one, time stands still.
pub fn Schedule.advance(edit self, reading: Duration) { @now = max(@now, reading.micros()) }

// Has a timer expire at each whole interval from now. A signal that's pending stays so.
pub fn Schedule.arm(edit self, id: Int, interval: Period) {
  countdown = @remove(id)?.rearmed(@now, interval) else Countdown(@now, interval)
  @insert(id, countdown)
}

// Stops a timer, and withdraws its signal.
pub fn Schedule.disarm(edit self, id: Int) { _ = @remove(id) }

// Takes the signal that was posted first, if any is pending. A tie goes to the lower id.
pub fn Schedule.take_signal(edit self) -> Delivery? {
  (signal_at, id) = (try @queue.first()).key
  if signal_at > @now { return none }

  var countdown = @remove(id) else panic("a timer in the queue is armed")
  overrun = countdown.deliver(@now)
  @insert(id, countdown)
  Delivery { id, overrun }
}

pub fn Schedule.is_armed(self, id: Int) -> Bool { @countdowns.has(id) }

pub fn Schedule.is_pending(self, id: Int) -> Bool {
  @countdowns.get(id) is some(countdown) and countdown.signal_at() <= @now
}

// How much further time has to advance until a signal is pending, or none if no timer is armed.
pub fn Schedule.time_to_signal(self) -> Duration? {
  (signal_at, _) = (try @queue.first()).key
  max(signal_at - @now, 0) * 1us
}

fn Schedule.insert(edit self, id: Int, countdown: Countdown) {
  @countdowns[id] = countdown
  _ = @queue.put((countdown.signal_at(), id), ())
}

fn Schedule.remove(edit self, id: Int) -> Countdown? {
  countdown = try @countdowns.swap_remove(id)
  _ = @queue.remove((countdown.signal_at(), id))
  countdown
}
