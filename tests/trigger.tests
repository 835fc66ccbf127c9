// Triggering a timer. Times are from when the test began.
import tasks
import timers { FakeClock, Status }

import ./journal { Heard, Journal, jump_to, signal_of, start_clock }

with timers, Heard = Journal {}

test "a trigger posts a signal at once, and the next expiry doesn't move" {
  start_clock()
  timers.scope(set => {
    timer = set.add(1s, (signal, _) => Heard.note(signal))
    jump_to(300ms)
    expect set.trigger(timer) and Heard.calls == []
    expect set.deliver() == signal_of(timer, 0, 300ms, 300ms)
    expect Heard.calls == [(300ms, signal_of(timer, 0, 300ms, 300ms))]
    expect set.status(timer)
      == Status { interval: 1s, time_to_expiry: 700ms, expiries_to_come: none }
    jump_to(1s)
    expect set.deliver() == signal_of(timer, 0, 1s, 1s)
  })
}

test "each trigger adds an overrun to a pending signal" {
  start_clock()
  timers.scope(set => {
    timer = set.add(100ms, (_, _) => {})
    jump_to(250ms)
    expect set.trigger(timer) and set.trigger(timer)
    expect set.deliver() == signal_of(timer, 3, 100ms, 250ms)
    expect set.deliver() is none
    jump_to(300ms)
    expect set.deliver() == signal_of(timer, 0, 300ms, 300ms)
  })
}

test "a trigger doesn't replace a regular expiry of the same instant" {
  start_clock()
  timers.scope(set => {
    timer = set.add(100ms, (_, _) => {})
    jump_to(40ms)
    expect set.trigger(timer)
    jump_to(200ms)
    expect set.trigger(timer)
    expect set.deliver() == signal_of(timer, 3, 40ms, 200ms)
    expect set.deliver() is none
  })
}

test "a handler that always triggers its own timer doesn't starve another" {
  start_clock()
  timers.scope(set => {
    a = set.add(100ms, (signal, own_set) => own_set.trigger(signal.timer))
    b = set.add(100ms, (_, _) => {})
    jump_to(100ms)
    FakeClock.stall()
    for timer in [a, b, a, a] { expect set.deliver() == signal_of(timer, 0, 100ms, 100ms) }
  })
}

test "while the clock is behind, a trigger is due at the latest time that was read" {
  start_clock()
  timers.scope(set => {
    timer = set.add(400ms, (_, _) => {})
    jump_to(1s)
    expect set.deliver() == signal_of(timer, 1, 400ms, 800ms)
    jump_to(500ms)
    expect set.trigger(timer) and set.is_pending(timer)
    expect set.deliver() == signal_of(timer, 0, 1s, 1s)
    jump_to(1199ms)
    expect not set.is_pending(timer) and set.deliver() is none
    jump_to(1200ms)
    expect set.deliver() == signal_of(timer, 0, 1200ms, 1200ms)
  })
}

test "a trigger during the first delay doesn't shorten it" {
  start_clock()
  timers.scope(set => {
    timer = set.add(1s, (_, _) => {}, first_delay: 5s)
    jump_to(2s)
    expect set.trigger(timer)
    expect set.deliver() == signal_of(timer, 0, 2s, 2s)
    jump_to(4999ms)
    expect not set.is_pending(timer) and set.deliver() is none
    jump_to(5s)
    expect set.deliver() == signal_of(timer, 0, 5s, 5s)
  })
}

test "a disarmed or removed timer refuses a trigger" {
  timers.scope(set => {
    a = set.add(100ms, (signal, _) => Heard.note(signal))
    b = set.add(100ms, (signal, _) => Heard.note(signal))
    set.disarm(a)
    set.remove(b)
    expect not set.trigger(a) and not set.trigger(b)
    expect set.deliver() is none and set.wait() == :none_armed and Heard.calls == []
  })
}

// Each is its set's first timer, so only the set tells them apart.
test "another set's timer is refused, and the set doesn't read the clock for it" {
  stranger = timers.scope(set => set.add(1s, (_, _) => {}))
  start_clock()
  timers.scope(set => {
    set.add(1s, (_, _) => {})
    jump_to(1h)
    expect not set.trigger(stranger)
    jump_to(0s)
    expect set.deliver() is none
  })
}

test "a timer with a count refuses a trigger, and gives just that count, on its beat" {
  count = each(1, 3)
  start_clock()
  timers.scope(set => {
    timer = set.add(100ms, (_, _) => {}, count: count)
    jump_to(each(0s, 50ms, 100ms, 250ms, 1s))
    expect not set.trigger(timer)
    jump_to(1s)
    expect set.deliver() == signal_of(timer, count - 1, 100ms, count * 100ms, is_last: true)
    expect not set.trigger(timer) and set.deliver() is none
  })
}

test "the latest arming decides whether a trigger is refused for a count" {
  start_clock()
  timers.scope(set => {
    timer = set.add(100ms, (_, _) => {}, count: 1)
    set.rearm(timer, 100ms)
    jump_to(40ms)
    expect set.trigger(timer)

    // The triggered expiry stays, and doesn't use up the new count.
    set.rearm(timer, 100ms, count: 1)
    expect not set.trigger(timer)
    jump_to(1s)
    expect set.deliver() == signal_of(timer, 1, 40ms, 140ms, is_last: true)
  })
}

test "disarming withdraws a triggered signal" {
  timers.scope(set => {
    timer = set.add(100ms, (_, _) => {})
    expect set.trigger(timer)
    set.disarm(timer)
    set.rearm(timer, 100ms)
    expect set.deliver() is none
  })
}

test "presses of Refresh leave two sensors staggered" {
  start_clock()
  timers.scope(set => {
    a = set.add(1s, (signal, _) => Heard.note(signal))
    b = set.add(1s, (signal, _) => Heard.note(signal), first_delay: 500ms)
    set.add(130ms, first_delay: 600ms, count: 2, (_, own_set) => {
      expect own_set.trigger(b) and own_set.trigger(a)
    })

    _ = tasks.within(2200ms, () => set.run())
    refreshed = [(600ms, b), (600ms, a), (730ms, b), (730ms, a)]
    expected = [(500ms, b)].list() + refreshed + [(1s, a), (1500ms, b), (2s, a)]
    expect Heard.calls == expected.map(((time, timer)) => (time, signal_of(timer, 0, time, time)))
  })
}

test "a busy handler that always triggers itself still leaves another timer every tick" {
  start_clock()
  timers.scope(set => {
    set.add(1h, first_delay: 0s, (signal, own_set) => {
      _ = tasks.sleep(7ms)
      expect own_set.trigger(signal.timer)
    })

    set.add(100ms, (signal, _) => Heard.note(signal))
    _ = tasks.within(550ms, () => set.run())
  })

  expect Heard.calls.size == 5 and Heard.calls.all(call => call.1.overrun == 0)
}
