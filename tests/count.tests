// Timers with a count.
import error
import timers { Count }

import ./journal {
  Entries, Journal, add_noted, elapsed, heard, heard_signals, jump_to, note, signal_of,
}

with timers, Journal = Entries.new()

test "a late one-shot has no overrun, and the loop ends once it's delivered" {
  timers.scope(set => {
    timer = set.add(750ms, count: 1, (signal, own_set) => {
      expect own_set.has(signal.timer) and not own_set.is_armed(signal.timer)
      note("once", signal)
    })

    jump_to(5s)
    set.run()
    expect heard_signals() == [(5s, signal_of(timer, 0, 750ms, 750ms, is_last: true))]
  })
}

test "a one-shot whose handler fails is spent, and stays in the set" {
  timers.scope(set => {
    timer = set.add(100ms, count: 1, (signal, _) => {
      note("once", signal)
      fail error.unavailable()
    })

    expect set.run() fails error.Error { status: 503, .. }
    expect elapsed() == 100ms
    expect set.has(timer) and not set.is_armed(timer) and not set.is_pending(timer)
    set.run()
    expect elapsed() == 100ms and heard() == ["once at 100ms"]
  })
}

test "the expiries that a signal holds at a rearm don't use up the new count" {
  timers.scope(set => {
    timer = set.add(100ms, (_, _) => {}, count: 3)
    jump_to(350ms)
    set.rearm(timer, 1s, first_delay: 0s, count: 2)
    expect set.deliver() == signal_of(timer, 3, 100ms, 350ms)
    expect set.deliver() is none
    jump_to(1350ms)
    expect set.deliver() == signal_of(timer, 0, 1350ms, 1350ms, is_last: true)
  })
}

test "a rearm keeps neither the count nor the first delay, even after the last signal" {
  timers.scope(set => {
    timer = set.add(100ms, (_, _) => {}, first_delay: 0s, count: 1)
    is_taken = each(false, true)
    if is_taken { expect set.deliver()?.is_last == true }
    set.rearm(timer, 1s)
    if not is_taken { expect set.deliver() == signal_of(timer, 0, 0s, 0s) }
    jump_to(1m)
    expect set.deliver() == signal_of(timer, 59, 1s, 1m)
  })
}

test "expiries beyond the cap use up the count, and the due times cover them" {
  timers.scope(set => {
    timer = set.add(1us, (_, _) => {}, first_delay: 0s, count: 3_000_000_000)
    jump_to(1h)
    expect set.deliver() == signal_of(timer, 2_147_483_647, 0s, 3000s - 1us, is_last: true)
    expect set.deliver() is none
  })
}

test "disarming withdraws a last signal" {
  timers.scope(set => {
    timer = add_noted(edit set, "sensor", 100ms, count: 1)
    jump_to(200ms)
    expect set.is_pending(timer) and set.is_armed(timer)
    set.disarm(timer)
    expect set.deliver() is none and set.wait() == :none_armed and heard() == []
  })
}

expect Count.of(0) is none and Count.of(1) == 1
