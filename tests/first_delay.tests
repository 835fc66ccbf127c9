// Timers with a first delay.
import tasks
import timers { FakeClock, FirstDelay, Signal, TimerSet }

import ./journal { Entries, Journal, add_noted, heard, heard_signals, jump_to, signal_of }

with timers, Journal = Entries.new()

test "first delays stagger two timers, and one of zero polls at once" {
  timers.scope(set => {
    a = add_noted(edit set, "a", 1s, first_delay: 0s)
    b = add_noted(edit set, "b", 1s, first_delay: 500ms)
    expect set.is_pending(a) and heard() == []
    _ = tasks.within(2200ms, () => set.run())
    expected = [(0s, a), (500ms, b), (1s, a), (1500ms, b), (2s, a)]
    expect heard_signals()
      == expected.map(((time, timer)) => (time, signal_of(timer, 0, time, time)))
  })
}

test "a handler that always rearms with no delay doesn't starve another timer" {
  timers.scope(set => {
    a = set.add(100ms, (signal, own_set) => own_set.rearm(signal.timer, 100ms, first_delay: 0s))
    b = set.add(100ms, (_, _) => {})
    jump_to(100ms)
    FakeClock.stall()
    for timer in [a, b, a, a] { expect set.deliver() == signal_of(timer, 0, 100ms, 100ms) }
  })
}

test "a loop of handlers that arm with no delay still gives a repeating timer every tick" {
  is_new_timer = each(false, true)
  timers.scope(set => {
    set.add(
      1h,
      first_delay: 0s,
      (signal, own_set) => work_again(edit own_set, signal, is_new_timer),
    )
    add_noted(edit set, "gauge", 100ms)
    _ = tasks.within(550ms, () => set.run())
  })

  expect heard().size == 5 and Journal.entries().all(entry => entry.signal.overrun == 0)
}

fn work_again(edit set: TimerSet, signal: Signal, is_new_timer: Bool) {
  _ = tasks.sleep(7ms)
  if is_new_timer {
    set.remove(signal.timer)
    set.add(1h, first_delay: 0s, (next, own_set) => work_again(edit own_set, next, true))
  } else {
    set.rearm(signal.timer, 1h, first_delay: 0s)
  }
}

test "ten staggered sensors don't cost a gauge any redraws" {
  timers.scope(set => {
    for index in 0..10 {
      set.add(1s, (_, _) => _ = tasks.sleep(30ms), first_delay: index * 100ms)
    }

    add_noted(edit set, "gauge", 100ms)
    _ = tasks.within(5050ms, () => set.run())
  })

  expect heard().size == 50 and Journal.entries().all(entry => entry.signal.overrun == 0)
}

test "while the clock is behind, a first delay of zero is due at the latest time that was read" {
  timers.scope(set => {
    jump_to(1s)
    expect set.deliver() is none
    jump_to(400ms)
    timer = set.add(100ms, (_, _) => {}, first_delay: 0s, count: 2)
    expect set.is_pending(timer) and set.deliver() == signal_of(timer, 0, 1s, 1s)
    jump_to(1099ms)
    expect not set.is_pending(timer) and set.deliver() is none
    jump_to(1100ms)
    expect set.deliver() == signal_of(timer, 0, 1100ms, 1100ms, is_last: true)
  })
}

expect FirstDelay.of(-1us) is none and FirstDelay.of(0s) == 0s
