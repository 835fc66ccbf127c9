// Laws about whole histories of a schedule. This file is only here for its proofs.
import ./src/countdown { Period }
import ./src/schedule { Delivery, Schedule }

pub type Step = read_clock(Duration) | arm(Int, Period) | disarm(Int) | take_signal

// A disarmed timer is never heard from, whatever else happens, until it's armed again.
pub fn is_heard_after_disarming(edit schedule: Schedule, id: Int, steps: [Step]) -> Bool {
  claim not result

  schedule.disarm(id)
  for step in steps {
    invariant not schedule.is_armed(id)

    if step is :arm(armed, _) and armed == id { break }
    if apply(edit schedule, step)?.id == id { return true }
  }

  false
}

// Until the clock passes the latest time that it has shown, a timer gives one signal at most, and
// only if that was already pending. Arming and disarming make no difference.
pub fn count_signals_without_progress(edit schedule: Schedule, id: Int, steps: [Step]) -> Int {
  claim result <= Int((old schedule).is_pending(id))

  var count = 0
  for step in steps {
    invariant count + Int(schedule.is_pending(id)) <= Int((old schedule).is_pending(id))

    if step is :read_clock(reading) and reading.micros() > schedule.now { break }
    if apply(edit schedule, step)?.id == id { count += 1 }
  }

  count
}

// The ticks that a timer reports, with those still pending, are the whole intervals since it was
// armed, whatever the clock and the other timers do. Only a signal that's at the cap leaves any
// out, so there this gives none.
pub fn count_ticks(edit schedule: Schedule, id: Int, interval: Period, steps: [Step]) -> Int? {
  claim if result is some(ticks) {
    ticks + schedule.unreported(id) == (schedule.now - (old schedule).now) / interval
  }

  schedule.disarm(id)
  schedule.arm(id, interval)
  var ticks = 0
  for step in steps {
    invariant schedule.countdown(id) is some(countdown)
      and countdown.armed_at == (old schedule).now
      and countdown.interval == interval

    invariant ticks + schedule.unreported(id) == (schedule.now - (old schedule).now) / interval

    if step is :arm(changed, _) | :disarm(changed) and changed == id { break }
    if apply(edit schedule, step) is some(signal) and signal.id == id {
      if signal.overrun == 2_147_483_647 { return none }
      ticks += signal.overrun + 1
    }
  }

  ticks
}

fn apply(edit schedule: Schedule, step: Step) -> Delivery? {
  match step {
    :read_clock(reading) => schedule.advance(reading)
    :arm(id, interval) => schedule.arm(id, interval)
    :disarm(id) => schedule.disarm(id)
    :take_signal => return schedule.take_signal()
  }

  none
}
