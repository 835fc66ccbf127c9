import error
import io
import system { FakeDisk }
import timers { FakeClock, Interval, Signal, TimerSet }

// Handlers record their calls here.
port Heard {
  signal(name: Text, overrun: Int)
}

shared type Journal { lines: List<Text> = [] }

Journal is Heard {
  fn signal(edit self, name: Text, overrun: Int) { @lines.push("{name} {overrun}") }
}

with timers, Heard = Journal {}

fn add_named(edit set: TimerSet, name: Text, interval: Interval) -> ignorable timers.TimerId {
  set.add(interval, (signal, _) => Heard.signal(name, signal.overrun))
}

fn deliver_all(edit set: TimerSet) {
  while set.deliver() is not none {}
}

test "an overrun is reported once, to the timer's own handler" {
  start = Clock.monotonic()
  timers.scope(set => {
    add_named(edit set, "gauge", 250ms)
    sensor = add_named(edit set, "sensor", 100ms)
    FakeClock.jump(99_999us)
    expect not set.is_pending(sensor) and set.deliver() is none
    FakeClock.jump(450ms)
    expect set.is_pending(sensor) and Heard.lines == []
    expect set.deliver() == Signal {
      timer: sensor,
      overrun: 4,
      earliest_due: start + 100ms,
      latest_due: start + 500ms,
      is_last: false,
    }

    deliver_all(edit set)
    FakeClock.jump(50_001us)
    deliver_all(edit set)
  })

  expect Heard.lines == ["sensor 4", "gauge 1", "sensor 0"]
}

test "a jump of a thousand years reports the cap" {
  timers.scope(set => {
    add_named(edit set, "fast", 1us)
    add_named(edit set, "slow", 1001 * 365 * 24h)
    FakeClock.jump(1000 * 365 * 24h)
    deliver_all(edit set)
  })

  expect Heard.lines == ["fast 2147483647"] and timers.max_overrun == 2_147_483_647
}

test "a timer counts from when it's added" {
  timers.scope(set => {
    FakeClock.jump(1h + 30ms)
    timer = add_named(edit set, "late", 100ms)
    FakeClock.jump(99ms)
    expect not set.is_pending(timer)
    FakeClock.jump(1ms)
    expect set.deliver()?.overrun == 0
  })
}

test "disarming withdraws only that timer's signal" {
  timers.scope(set => {
    sensor = add_named(edit set, "sensor", 100ms)
    add_named(edit set, "gauge", 1s)
    FakeClock.jump(1s)
    expect set.is_pending(sensor)
    set.disarm(sensor)
    set.disarm(sensor)
    expect set.has(sensor) and not set.is_armed(sensor) and not set.is_pending(sensor)
    FakeClock.jump(1s)
    deliver_all(edit set)
    set.rearm(sensor, 10ms)
    FakeClock.jump(10ms)
    deliver_all(edit set)
  })

  expect Heard.lines == ["gauge 1", "sensor 0"]
}

test "rearming keeps the expiries that nobody has looked at yet" {
  timers.scope(set => {
    sensor = add_named(edit set, "sensor", 100ms)
    FakeClock.jump(350ms)
    set.rearm(sensor, 1s)
    FakeClock.jump(1s)
    deliver_all(edit set)
  })

  expect Heard.lines == ["sensor 3"]
}

test "a clock that swings back and forth doesn't repeat an expiry" {
  timers.scope(set => {
    add_named(edit set, "sensor", 100ms)
    for by in [100ms, -1h, 1h, -1us, 1us, -150ms, 249ms] {
      FakeClock.jump(by)
      deliver_all(edit set)
    }

    expect Heard.lines == ["sensor 0"]
    FakeClock.jump(1ms)
    expect set.deliver()?.overrun == 0
  })
}

test "a pending signal outlasts a jump back" {
  timers.scope(set => {
    sensor = add_named(edit set, "sensor", 100ms)
    FakeClock.jump(300ms)
    expect set.is_pending(sensor)
    FakeClock.jump(-1h)
    expect set.deliver()?.overrun == 2
  })
}

test "a handler can withdraw another's signal, add a timer and remove its own" {
  timers.scope(set => {
    victim = add_named(edit set, "victim", 200ms)
    once = set.add(100ms, (signal, own_set) => {
      own_set.disarm(victim)
      own_set.remove(signal.timer)
      add_named(edit own_set, "heir", 1s)
    })

    FakeClock.jump(1s)
    deliver_all(edit set)
    expect not set.has(once) and not set.is_armed(once)
    FakeClock.jump(1s)
    deliver_all(edit set)
  })

  expect Heard.lines == ["heir 0"]
}

test "expiries during a handler go to the next signal" {
  timers.scope(set => {
    set.add(100ms, (_, _) => FakeClock.jump(320ms))
    FakeClock.jump(100ms)
    expect set.deliver()?.overrun == 0
    expect set.deliver()?.overrun == 2
  })
}

test "a handler's failure reaches the caller, and the timers carry on"
    with Fs, Disk, FileInfo, FileControl = FakeDisk.new() {
  timers.scope(set => {
    set.add(100ms, (signal, _) => {
      reading = io.read("sensor") catch e { fail e.error() }
      Heard.signal(reading.utf8_lossy(), signal.overrun)
    })

    add_named(edit set, "gauge", 300ms)
    FakeClock.jump(300ms)
    expect set.deliver() fails error.Error { cause: :missing, .. }
    deliver_all(edit set)
    io.save("sensor", "21C")
    FakeClock.jump(100ms)
    deliver_all(edit set)
  })

  expect Heard.lines == ["gauge 0", "21C 0"]
}

test "an id never names another timer" {
  stranger = timers.scope(set => add_named(edit set, "stranger", 1s))
  timers.scope(set => {
    first = add_named(edit set, "first", 1s)
    FakeClock.jump(1s)
    expect not set.has(stranger) and not set.is_armed(stranger) and not set.is_pending(stranger)
    set.remove(first)
    second = add_named(edit set, "second", 1s)
    expect Set.of([stranger, first, second]).size == 3
    expect not set.has(first) and set.deliver() is none
  })
}

expect Interval.of(0s) is none and Interval.of(-1s) is none and Interval.of(1us) is not none
