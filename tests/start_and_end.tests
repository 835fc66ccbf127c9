// First delays and counts.
import tasks
import timers { Count, FakeClock, FirstDelay, Signal, Status, TimerSet }

import ./journal { Entries, Journal, add_noted, heard, heard_signals, jump_to, note, signal_of }

with timers, Journal = Entries.new()

test "first delays stagger two timers, and one of zero polls at once" {
  timers.scope(set => {
    a = add_noted(edit set, "a", 1s, first_delay: 0s)
    b = add_noted(edit set, "b", 1s, first_delay: 500ms)
    expect set.is_pending(a) and heard() == []
    _ = tasks.within(2200ms, () => set.run())
    expected = [(0s, a), (500ms, b), (1s, a), (1500ms, b), (2s, a)]
    expect heard_signals()
      == expected.map(((time, timer)) => (time, signal_of(timer, 0, time, time)))
  })
}

test "a handler that always rearms with no delay doesn't starve another timer" {
  timers.scope(set => {
    a = set.add(100ms, (signal, own_set) => own_set.rearm(signal.timer, 100ms, first_delay: 0s))
    b = set.add(100ms, (_, _) => {})
    jump_to(100ms)
    FakeClock.stall()
    for timer in [a, b, a, a] { expect set.deliver() == signal_of(timer, 0, 100ms, 100ms) }
  })
}

test "a loop of handlers that arm with no delay still gives a repeating timer every tick" {
  is_new_timer = each(false, true)
  timers.scope(set => {
    set.add(
      1h,
      first_delay: 0s,
      (signal, own_set) => work_again(edit own_set, signal, is_new_timer),
    )
    add_noted(edit set, "gauge", 100ms)
    _ = tasks.within(550ms, () => set.run())
  })

  expect heard().size == 5 and Journal.entries().all(entry => entry.signal.overrun == 0)
}

fn work_again(edit set: TimerSet, signal: Signal, is_new_timer: Bool) {
  _ = tasks.sleep(7ms)
  if is_new_timer {
    set.remove(signal.timer)
    set.add(1h, first_delay: 0s, (next, own_set) => work_again(edit own_set, next, true))
  } else {
    set.rearm(signal.timer, 1h, first_delay: 0s)
  }
}

test "ten staggered sensors don't cost a gauge any redraws" {
  timers.scope(set => {
    for index in 0..10 {
      set.add(1s, (_, _) => _ = tasks.sleep(30ms), first_delay: index * 100ms)
    }

    add_noted(edit set, "gauge", 100ms)
    _ = tasks.within(5050ms, () => set.run())
  })

  expect heard().size == 50 and Journal.entries().all(entry => entry.signal.overrun == 0)
}

test "a late one-shot has no overrun, and the loop ends once it's delivered" {
  timers.scope(set => {
    timer = set.add(750ms, count: 1, (signal, own_set) => {
      expect own_set.has(signal.timer) and not own_set.is_armed(signal.timer)
      note("once", signal)
    })

    jump_to(5s)
    set.run()
    expect heard_signals() == [(5s, signal_of(timer, 0, 750ms, 750ms, is_last: true))]
  })
}

test "the expiries that a signal holds at a rearm don't use up the new count" {
  timers.scope(set => {
    timer = set.add(100ms, (_, _) => {}, count: 3)
    jump_to(350ms)
    set.rearm(timer, 1s, first_delay: 0s, count: 2)
    expect set.deliver() == signal_of(timer, 3, 100ms, 350ms)
    expect set.deliver() is none
    jump_to(1350ms)
    expect set.deliver() == signal_of(timer, 0, 1350ms, 1350ms, is_last: true)
  })
}

test "a rearm keeps neither the count nor the first delay, even after the last signal" {
  timers.scope(set => {
    timer = set.add(100ms, (_, _) => {}, first_delay: 0s, count: 1)
    is_taken = each(false, true)
    if is_taken { expect set.deliver()?.is_last == true }
    set.rearm(timer, 1s)
    if not is_taken { expect set.deliver() == signal_of(timer, 0, 0s, 0s) }
    jump_to(1m)
    expect set.deliver() == signal_of(timer, 59, 1s, 1m)
  })
}

test "while the clock is behind, a first delay of zero is due at the latest time that was read" {
  timers.scope(set => {
    jump_to(1s)
    expect set.deliver() is none
    jump_to(400ms)
    timer = set.add(100ms, (_, _) => {}, first_delay: 0s, count: 2)
    expect set.is_pending(timer) and set.deliver() == signal_of(timer, 0, 1s, 1s)
    jump_to(1099ms)
    expect not set.is_pending(timer) and set.deliver() is none
    jump_to(1100ms)
    expect set.deliver() == signal_of(timer, 0, 1100ms, 1100ms, is_last: true)
  })
}

test "expiries beyond the cap use up the count, and the due times cover them" {
  timers.scope(set => {
    timer = set.add(1us, (_, _) => {}, first_delay: 0s, count: 3_000_000_000)
    jump_to(1h)
    expect set.deliver() == signal_of(timer, 2_147_483_647, 0s, 3000s - 1us, is_last: true)
    expect set.deliver() is none
  })
}

test "disarming withdraws a last signal" {
  timers.scope(set => {
    timer = add_noted(edit set, "sensor", 100ms, count: 1)
    jump_to(200ms)
    expect set.is_pending(timer) and set.is_armed(timer)
    set.disarm(timer)
    expect set.deliver() is none and set.wait() == :none_armed and heard() == []
  })
}

test "a timer says what's to come, until its last signal is taken" {
  timers.scope(set => {
    timer = set.add(100ms, (_, _) => {}, first_delay: 30ms, count: 5)
    jump_to(250ms)
    expect set.status(timer)
      == Status { interval: 100ms, time_to_expiry: 80ms, expiries_to_come: 2 }
    expect set.deliver() == signal_of(timer, 2, 30ms, 230ms)
    jump_to(10s)
    expect set.status(timer)
      == Status { interval: 100ms, time_to_expiry: none, expiries_to_come: 0 }
    expect set.is_armed(timer)
    expect set.deliver() == signal_of(timer, 1, 330ms, 430ms, is_last: true)
    expect set.has(timer) and not set.is_armed(timer) and set.status(timer) is none
    expect not set.is_pending(timer) and set.deliver() is none
  })
}

test "the time to the next expiry stands still while the clock is behind" {
  timers.scope(set => {
    timer = set.add(100ms, (_, _) => {})
    for time in [230ms, -1h, 229ms] {
      jump_to(time)
      expect set.status(timer)
        == Status { interval: 100ms, time_to_expiry: 70ms, expiries_to_come: none }
    }
  })
}

test "the longest first delay and interval, and the largest count, are given back exactly" {
  (longest, count) = ((1 << 60) * 1us, Int.max_value())
  timers.scope(set => {
    FakeClock.jump(1h)
    timer = set.add(longest, (_, _) => {}, first_delay: longest, count: count)
    expect set.status(timer)
      == Status { interval: longest, time_to_expiry: longest, expiries_to_come: count }
    expect set.time_to_signal() == longest and set.deliver() is none
  })
}

test "a disarmed or removed timer, or another set's, answers nothing" {
  stranger = timers.scope(set => set.add(1s, (_, _) => {}))
  timers.scope(set => {
    timer = set.add(1s, (_, _) => {})
    expect set.status(stranger) is none and set.status(timer) is not none
    if each(false, true) { set.remove(timer) } else { set.disarm(timer) }
    expect set.status(timer) is none
  })
}

expect FirstDelay.of(-1us) is none and FirstDelay.of(0s) == 0s
expect Count.of(0) is none and Count.of(1) == 1
