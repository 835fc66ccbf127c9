// What `status` says of a timer.
import timers { FakeClock, Status }

import ./journal { Entries, Journal, jump_to, signal_of }

with timers, Journal = Entries.new()

test "a timer says what's to come, until its last signal is taken" {
  timers.scope(set => {
    timer = set.add(100ms, (_, _) => {}, first_delay: 30ms, count: 5)
    jump_to(250ms)
    expect set.status(timer)
      == Status { interval: 100ms, time_to_expiry: 80ms, expiries_to_come: 2 }
    expect set.deliver() == signal_of(timer, 2, 30ms, 230ms)
    jump_to(10s)
    expect set.status(timer)
      == Status { interval: 100ms, time_to_expiry: none, expiries_to_come: 0 }
    expect set.is_armed(timer)
    expect set.deliver() == signal_of(timer, 1, 330ms, 430ms, is_last: true)
    expect set.has(timer) and not set.is_armed(timer) and set.status(timer) is none
    expect not set.is_pending(timer) and set.deliver() is none
  })
}

test "the time to the next expiry stands still while the clock is behind" {
  timers.scope(set => {
    timer = set.add(100ms, (_, _) => {})
    for time in [230ms, -1h, 229ms] {
      jump_to(time)
      expect set.status(timer)
        == Status { interval: 100ms, time_to_expiry: 70ms, expiries_to_come: none }
    }
  })
}

test "the longest first delay and interval, and the largest count, are given back exactly" {
  (longest, count) = ((1 << 60) * 1us, Int.max_value())
  timers.scope(set => {
    FakeClock.jump(1h)
    timer = set.add(longest, (_, _) => {}, first_delay: longest, count: count)
    expect set.status(timer)
      == Status { interval: longest, time_to_expiry: longest, expiries_to_come: count }
    expect set.time_to_signal() == longest and set.deliver() is none
  })
}

test "a disarmed or removed timer, or another set's, answers nothing" {
  stranger = timers.scope(set => set.add(1s, (_, _) => {}))
  timers.scope(set => {
    timer = set.add(1s, (_, _) => {})
    expect set.status(stranger) is none and set.status(timer) is not none
    if each(false, true) { set.remove(timer) } else { set.disarm(timer) }
    expect set.status(timer) is none
  })
}
