// `wait` and `run`, and what the clock and other tasks can do to them.
import error
import tasks
import timers { FakeClock }

import ./journal { Entries, Journal, elapsed, heard, note, signal_of, sleep_until }

with timers, Journal = Entries.new()

// Runs one timer of 100ms for `length` of simulated time. Its handler ends by calling `finish`.
fn run_for(length: Duration, finish: fn()) {
  timers.scope(set => {
    set.add(100ms, (signal, _) => {
      note("tick", signal)
      finish()
    })

    _ = tasks.within(length, () => set.run())
  })
}

test "a handler's own time doesn't make its timer drift" {
  run_for(350ms, () => _ = tasks.sleep(30ms))
  expect heard() == ["tick at 100ms", "tick at 200ms", "tick at 300ms"]
}

test "a handler that's slower than its timer hears what it missed" {
  run_for(900ms, () => _ = tasks.sleep(250ms))
  expect heard() == [
    "tick at 100ms",
    "tick at 350ms, overrun 1",
    "tick at 600ms, overrun 2",
    "tick at 850ms, overrun 1",
  ]
}

test "a loop is silent while another task stalls the clock or runs it backward" {
  is_backward = each(false, true)
  _ = tasks.all(
    () => run_for(1330ms, () => {}),
    () => {
      _ = tasks.sleep(150ms)
      if is_backward { FakeClock.run_backward() } else { FakeClock.stall() }

      // Either way, the clock loses a second.
      _ = tasks.sleep(if is_backward { 500ms } else { 1s })
      FakeClock.resume()
    },
  )

  expect heard() == ["tick at 100ms", "tick at 200ms", "tick at 300ms"]
}

test "a jump forward during a sleep is reported when the loop wakes" {
  _ = tasks.all(
    () => run_for(350ms, () => {}),
    () => {
      _ = tasks.sleep(150ms)
      FakeClock.jump(1s)
    },
  )

  expect heard() == ["tick at 100ms", "tick at 1.2s, overrun 10", "tick at 1.3s"]
}

test "a loop that never catches up can still be canceled" {
  _ = tasks.race(
    () => run_for(1h, () => FakeClock.jump(1s)),
    () => {
      while heard().size < 3 and tasks.yield_now() {}
    },
  )

  expect heard().size >= 3
}

test "run starts no handler after its deadline, however many signals are pending" {
  timers.scope(set => {
    for _ in 0..5 {
      set.add(100ms, (signal, _) => {
        note("tick", signal)
        _ = tasks.sleep(10ms)
      })
    }

    // The deadline comes during the last of these handlers.
    started = each(1..=4)
    _ = tasks.within(95ms + started * 10ms, () => set.run())
    expect heard().size == started

    // The other signals are still there.
    while set.deliver() is not none {}
    expect heard().size == 5
  })
}

test "wait says why it ended" {
  timers.scope(set => {
    expect set.time_to_signal() is none and set.wait() == :none_armed
    set.add(1s, (_, _) => {})
    expect tasks.within(400ms, () => set.wait()) is :cut_short(:interrupted)
    expect set.time_to_signal() == 600ms
    expect set.wait() == :pending and set.time_to_signal() == 0s
    expect set.wait() == :pending and set.deliver()?.overrun == 0
  })
}

test "wait announces nothing while the clock stalls or runs backward" {
  timers.scope(set => {
    timer = set.add(1s, (_, _) => {})
    if each(false, true) { FakeClock.run_backward() } else { FakeClock.stall() }
    expect tasks.within(10s, () => set.wait()) is :cut_short(:interrupted)
    expect not set.is_pending(timer)
  })
}

test "wait sleeps again until the clock has made up the time that it lost" {
  lost = each(1us, 400ms, 1s, 2500ms)
  timers.scope(set => {
    timer = set.add(1s, (_, _) => {})
    FakeClock.jump(-lost)
    expect set.wait() == :pending and set.is_pending(timer)
    expect 1s <= elapsed() < 2s
  })
}

test "a timer that's added while the clock is behind starts from the set's time" {
  timers.scope(set => {
    FakeClock.jump(-1m)
    timer = set.add(100ms, (_, _) => {})
    expect set.status(timer)?.time_to_expiry == 100ms
    expect tasks.within(60s, () => set.wait()) is :cut_short(:interrupted)
    expect set.wait() == :pending and elapsed() == 100ms
    expect set.deliver() == signal_of(timer, 0, 100ms, 100ms)
  })
}

test "a jump forward doesn't cut a wait's sleep short" {
  timers.scope(set => {
    timer = set.add(1h, (_, _) => {})
    _ = tasks.all(
      () => { expect set.wait() == :pending and elapsed() == 3h },
      () => {
        sleep_until(1s)
        FakeClock.jump(2h)
      },
    )

    expect set.deliver() == signal_of(timer, 2, 1h, 3h)
  })
}

test "past a deadline, wait is interrupted but deliver still takes the pending signal" {
  timers.scope(set => {
    timer = set.add(100ms, (_, _) => {})
    _ = tasks.within(250ms, () => {
      expect tasks.sleep(1s) is :timed_out
      expect set.wait() == :interrupted and set.is_pending(timer)
      expect set.deliver()?.overrun == 1
    })
  })
}

// Counts the turns that another task gets.
shared port Turns = Counter

port type Counter { so_far: Int = 0 }

pub fn Counter.add_one(edit self) { @so_far += 1 }

pub fn Counter.total(self) -> Int { @so_far }

test "wait gives other tasks a turn when a signal is already pending, and deliver doesn't"
    with Turns = Counter {} {
  _ = tasks.all(
    () => timers.scope(set => {
      set.add(100ms, (_, _) => {})
      turns = Turns.total()
      FakeClock.jump(100ms)
      expect set.deliver() is not none and Turns.total() == turns
      FakeClock.jump(100ms)
      expect set.wait() == :pending and Turns.total() > turns
    }),
    () => for _ in 0..10 {
      Turns.add_one()
      _ = tasks.yield_now()
    },
  )
}

test "a timer with the longest interval stays quiet, and doesn't hold up another" {
  interval = each(forever, (1 << 60) * 1us)
  timers.scope(set => {
    FakeClock.jump(1s)
    set.add(interval, (_, _) => {})
    expect set.time_to_signal() == interval
    expect tasks.within(1h, () => set.wait()) is :cut_short(:interrupted)
    quick = set.add(1s, (_, _) => {})
    expect set.wait() == :pending and set.deliver()?.timer == quick and set.deliver() is none
  })
}

// `forever` is only about 31 years, and an interval can be longer.
test "wait wakes on time for a signal that's decades away" {
  interval = each(forever - 1ms, forever, forever + 1ms, 100 * 365 * 24h)
  timers.scope(set => {
    set.add(interval, (_, _) => {})
    expect set.wait() == :pending and elapsed() == interval
    expect set.deliver()?.overrun == 0
  })
}

test "run ends when a handler fails or disarms the last timer" {
  timers.scope(set => {
    set.add(1s, (signal, own_set) => {
      if elapsed() == 2s { fail error.unavailable() }
      if elapsed() == 3s { own_set.rearm(signal.timer, 10s) }
      if elapsed() == 23s { own_set.disarm(signal.timer) }
    })

    expect set.run() fails error.Error { status: 503, .. }
    expect elapsed() == 2s
    set.run()
    expect elapsed() == 23s
  })
}

type Millis = Int where -300 <= it <= 300
type Fault = jump(Millis) | stall | run_backward | resume
type Faults = List<Fault> where it.size <= 20

test "whatever the clock does, a loop reports exactly the intervals that it has covered" (
  faults: Faults,
) {
  (added_at, _) = simulate(only: [], () => {
    tasks.all(
      () => {
        start = elapsed()  // A simulation may start this task late.
        run_for(2s, () => {})
        start
      },
      () => {
        for fault in faults {
          _ = tasks.sleep(50ms)
          match fault {
            :jump(ms) => FakeClock.jump(ms * 1ms)
            :stall => FakeClock.stall()
            :run_backward => FakeClock.run_backward()
            :resume => FakeClock.resume()
          }
        }
      },
    )
  })

  var reported = 0
  for entry in Journal.entries() {
    reported += entry.signal.overrun + 1
    expect reported == (entry.at - added_at) / 100ms
  }
}
