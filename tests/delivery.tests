// Overruns, and what handlers can do, one delivery at a time.
import error
import io
import sim
import system { FakeDisk }
import timers { FakeClock, Interval, TimerSet }

import ./journal { Entries, Journal, add_noted, heard, heard_signals, note, signal_of }

with timers, Journal = Entries.new()

fn deliver_all(edit set: TimerSet) {
  while set.deliver() is not none {}
}

test "an overrun is reported once, to the timer's own handler" {
  timers.scope(set => {
    add_noted(edit set, "gauge", 250ms)
    sensor = add_noted(edit set, "sensor", 100ms)
    FakeClock.jump(99_999us)
    expect not set.is_pending(sensor) and set.deliver() is none
    FakeClock.jump(450ms)
    expect set.is_pending(sensor) and heard() == []
    expect set.deliver() == signal_of(sensor, 4, 100ms, 500ms)
    deliver_all(edit set)
    FakeClock.jump(50_001us)
    deliver_all(edit set)
  })

  expect heard()
    == ["sensor at 549.999ms, overrun 4", "gauge at 549.999ms, overrun 1", "sensor at 600ms"]
}

test "a jump of a thousand years reports the cap" {
  timers.scope(set => {
    add_noted(edit set, "fast", 1us)
    add_noted(edit set, "slow", 1001 * 365 * 24h)
    FakeClock.jump(1000 * 365 * 24h)
    deliver_all(edit set)
  })

  expect heard() == ["fast at {1000 * 365 * 24h}, overrun 2147483647"]
  expect timers.max_overrun == 2_147_483_647
}

test "a timer counts from when it's added" {
  timers.scope(set => {
    FakeClock.jump(1h + 30ms)
    timer = add_noted(edit set, "late", 100ms)
    FakeClock.jump(99ms)
    expect not set.is_pending(timer)
    FakeClock.jump(1ms)
    expect set.deliver()?.overrun == 0
  })
}

test "disarming withdraws only that timer's signal" {
  timers.scope(set => {
    sensor = add_noted(edit set, "sensor", 100ms)
    add_noted(edit set, "gauge", 1s)
    FakeClock.jump(1s)
    expect set.is_pending(sensor)
    set.disarm(sensor)
    set.disarm(sensor)
    expect set.has(sensor) and not set.is_armed(sensor) and not set.is_pending(sensor)
    FakeClock.jump(1s)
    deliver_all(edit set)
    set.rearm(sensor, 10ms)
    FakeClock.jump(10ms)
    deliver_all(edit set)
  })

  expect heard() == ["gauge at 2s, overrun 1", "sensor at 2.01s"]
}

test "rearming keeps the expiries that nobody has looked at yet" {
  timers.scope(set => {
    sensor = add_noted(edit set, "sensor", 100ms)
    FakeClock.jump(350ms)
    set.rearm(sensor, 1s)
    FakeClock.jump(1s)
    deliver_all(edit set)
  })

  expect heard() == ["sensor at 1.35s, overrun 3"]
}

test "a clock that swings back and forth doesn't repeat an expiry" {
  timers.scope(set => {
    add_noted(edit set, "sensor", 100ms)
    for by in [100ms, -1h, 1h, -1us, 1us, -150ms, 249ms] {
      FakeClock.jump(by)
      deliver_all(edit set)
    }

    expect heard() == ["sensor at 100ms"]
    FakeClock.jump(1ms)
    expect set.deliver()?.overrun == 0
  })
}

test "a time that the clock showed only between two readings doesn't count" {
  timers.scope(set => {
    add_noted(edit set, "sensor", 100ms)
    FakeClock.jump(1s)
    FakeClock.jump(-950ms)
    expect set.deliver() is none and set.time_to_signal() == 50ms
  })
}

test "a pending signal outlasts a jump back" {
  timers.scope(set => {
    sensor = add_noted(edit set, "sensor", 100ms)
    FakeClock.jump(300ms)
    expect set.is_pending(sensor)
    FakeClock.jump(-1h)
    expect set.deliver()?.overrun == 2
  })
}

test "a handler can withdraw another's signal, add a timer and remove its own" {
  timers.scope(set => {
    victim = add_noted(edit set, "victim", 200ms)
    once = set.add(100ms, (signal, own_set) => {
      own_set.disarm(victim)
      own_set.remove(signal.timer)
      add_noted(edit own_set, "heir", 1s)
    })

    FakeClock.jump(1s)
    deliver_all(edit set)
    expect not set.has(once) and not set.is_armed(once)
    FakeClock.jump(1s)
    deliver_all(edit set)
  })

  expect heard() == ["heir at 2s"]
}

test "expiries during a handler go to the next signal" {
  timers.scope(set => {
    set.add(100ms, (_, _) => FakeClock.jump(320ms))
    FakeClock.jump(100ms)
    expect set.deliver()?.overrun == 0
    expect set.deliver()?.overrun == 2
  })
}

test "a handler that delivers can run again inside itself" {
  timers.scope(set => {
    timer = set.add(100ms, (signal, own_set) => {
      note("start", signal)
      if heard().size == 1 {
        FakeClock.jump(250ms)
        expect own_set.deliver() == signal_of(signal.timer, 1, 200ms, 300ms)
      }

      note("end", signal)
    })

    FakeClock.jump(100ms)
    (outer, inner) = (signal_of(timer, 0, 100ms, 100ms), signal_of(timer, 1, 200ms, 300ms))
    expect set.deliver() == outer
    expect heard_signals() == [(100ms, outer), (350ms, inner), (350ms, inner), (350ms, outer)]
    expect not set.is_pending(timer) and set.time_to_signal() == 50ms
  })
}

test "a handler's failure reaches the caller, and the timers carry on"
    with Fs, Disk, FileInfo, FileControl = FakeDisk.new() {
  sim.set_max_delay(0s)  // Otherwise each call of the fake disk takes 2ms.
  timers.scope(set => {
    set.add(100ms, (signal, _) => {
      reading = io.read("sensor") catch e { fail e.error() }
      note(reading.utf8_lossy(), signal)
    })

    add_noted(edit set, "gauge", 300ms)
    FakeClock.jump(300ms)
    expect set.deliver() fails error.Error { cause: :missing, .. }
    deliver_all(edit set)
    io.save("sensor", "21C")
    FakeClock.jump(100ms)
    deliver_all(edit set)
  })

  expect heard() == ["gauge at 300ms", "21C at 400ms"]
}

test "an id never names another timer" {
  stranger = timers.scope(set => add_noted(edit set, "stranger", 1s))
  timers.scope(set => {
    first = add_noted(edit set, "first", 1s)
    FakeClock.jump(1s)
    expect not set.has(stranger) and not set.is_armed(stranger) and not set.is_pending(stranger)
    set.remove(first)
    second = add_noted(edit set, "second", 1s)
    expect Set.of([stranger, first, second]).size == 3
    expect not set.has(first) and set.deliver() is none
  })
}

expect Interval.of(0s) is none and Interval.of(-1s) is none and Interval.of(1us) is not none
