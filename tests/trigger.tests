// Triggering a timer.
import tasks
import timers { FakeClock, Status }

import ./journal { Entries, Journal, add_noted, heard, heard_signals, jump_to, signal_of }

with timers, Journal = Entries.new()

test "a trigger posts a signal at once, and the next expiry doesn't move" {
  timers.scope(set => {
    timer = add_noted(edit set, "sensor", 1s)
    jump_to(300ms)
    expect set.trigger(timer) and heard() == []
    expect set.deliver() == signal_of(timer, 0, 300ms, 300ms)
    expect heard_signals() == [(300ms, signal_of(timer, 0, 300ms, 300ms))]
    expect set.status(timer)
      == Status { interval: 1s, time_to_expiry: 700ms, expiries_to_come: none }
    jump_to(1s)
    expect set.deliver() == signal_of(timer, 0, 1s, 1s)
  })
}

test "each trigger adds an overrun to a pending signal" {
  timers.scope(set => {
    timer = set.add(100ms, (_, _) => {})
    jump_to(250ms)
    expect set.trigger(timer) and set.trigger(timer)
    expect set.deliver() == signal_of(timer, 3, 100ms, 250ms)
    expect set.deliver() is none
    jump_to(300ms)
    expect set.deliver() == signal_of(timer, 0, 300ms, 300ms)
  })
}

test "a trigger doesn't replace a regular expiry of the same instant" {
  timers.scope(set => {
    timer = set.add(100ms, (_, _) => {})
    jump_to(40ms)
    expect set.trigger(timer)
    jump_to(200ms)
    expect set.trigger(timer)
    expect set.deliver() == signal_of(timer, 3, 40ms, 200ms)
    expect set.deliver() is none
  })
}

test "a handler that always triggers its own timer doesn't starve another" {
  timers.scope(set => {
    a = set.add(100ms, (signal, own_set) => own_set.trigger(signal.timer))
    b = set.add(100ms, (_, _) => {})
    jump_to(100ms)
    FakeClock.stall()
    for timer in [a, b, a, a] { expect set.deliver() == signal_of(timer, 0, 100ms, 100ms) }
  })
}

test "while the clock is behind, a trigger is due at the latest time that was read" {
  timers.scope(set => {
    timer = set.add(400ms, (_, _) => {})
    jump_to(1s)
    expect set.deliver() == signal_of(timer, 1, 400ms, 800ms)
    jump_to(500ms)
    expect set.trigger(timer) and set.is_pending(timer)
    expect set.deliver() == signal_of(timer, 0, 1s, 1s)
    jump_to(1199ms)
    expect not set.is_pending(timer) and set.deliver() is none
    jump_to(1200ms)
    expect set.deliver() == signal_of(timer, 0, 1200ms, 1200ms)
  })
}

test "a trigger during the first delay doesn't shorten it" {
  timers.scope(set => {
    timer = set.add(1s, (_, _) => {}, first_delay: 5s)
    jump_to(2s)
    expect set.trigger(timer)
    expect set.deliver() == signal_of(timer, 0, 2s, 2s)
    jump_to(4999ms)
    expect not set.is_pending(timer) and set.deliver() is none
    jump_to(5s)
    expect set.deliver() == signal_of(timer, 0, 5s, 5s)
  })
}

test "a disarmed or removed timer refuses a trigger" {
  timers.scope(set => {
    a = add_noted(edit set, "a", 100ms)
    b = add_noted(edit set, "b", 100ms)
    set.disarm(a)
    set.remove(b)
    expect not set.trigger(a) and not set.trigger(b)
    expect set.deliver() is none and set.wait() == :none_armed and heard() == []
  })
}

// Each is its set's first timer, so only the set tells them apart.
test "another set's timer is refused, and the set doesn't read the clock for it" {
  stranger = timers.scope(set => set.add(1s, (_, _) => {}))
  timers.scope(set => {
    set.add(1s, (_, _) => {})
    jump_to(1h)
    expect not set.trigger(stranger)
    jump_to(0s)
    expect set.deliver() is none
  })
}

test "a timer with a count refuses a trigger, and gives just that count, on its beat" {
  count = each(1, 3)
  timers.scope(set => {
    timer = set.add(100ms, (_, _) => {}, count: count)
    jump_to(each(0s, 50ms, 100ms, 250ms, 1s))
    expect not set.trigger(timer)
    jump_to(1s)
    expect set.deliver() == signal_of(timer, count - 1, 100ms, count * 100ms, is_last: true)
    expect not set.trigger(timer) and set.deliver() is none
  })
}

test "the latest arming decides whether a trigger is refused for a count" {
  timers.scope(set => {
    timer = set.add(100ms, (_, _) => {}, count: 1)
    set.rearm(timer, 100ms)
    jump_to(40ms)
    expect set.trigger(timer)

    // The triggered expiry stays, and doesn't use up the new count.
    set.rearm(timer, 100ms, count: 1)
    expect not set.trigger(timer)
    jump_to(1s)
    expect set.deliver() == signal_of(timer, 1, 40ms, 140ms, is_last: true)
  })
}

test "disarming withdraws a triggered signal" {
  timers.scope(set => {
    timer = set.add(100ms, (_, _) => {})
    expect set.trigger(timer)
    set.disarm(timer)
    set.rearm(timer, 100ms)
    expect set.deliver() is none
  })
}

test "presses of Refresh leave two sensors staggered" {
  timers.scope(set => {
    a = add_noted(edit set, "a", 1s)
    b = add_noted(edit set, "b", 1s, first_delay: 500ms)
    set.add(130ms, first_delay: 600ms, count: 2, (_, own_set) => {
      expect own_set.trigger(b) and own_set.trigger(a)
    })

    _ = tasks.within(2200ms, () => set.run())
    refreshed = [(600ms, b), (600ms, a), (730ms, b), (730ms, a)]
    expected = [(500ms, b)].list() + refreshed + [(1s, a), (1500ms, b), (2s, a)]
    expect heard_signals()
      == expected.map(((time, timer)) => (time, signal_of(timer, 0, time, time)))
  })
}

test "a busy handler that always triggers itself still leaves another timer every tick" {
  timers.scope(set => {
    set.add(1h, first_delay: 0s, (signal, own_set) => {
      _ = tasks.sleep(7ms)
      expect own_set.trigger(signal.timer)
    })

    add_noted(edit set, "gauge", 100ms)
    _ = tasks.within(550ms, () => set.run())
  })

  expect heard().size == 5 and Journal.entries().all(entry => entry.signal.overrun == 0)
}
