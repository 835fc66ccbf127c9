// First delays and counts. Times are from when the test began.
import clock
import tasks
import timers { FakeClock, FirstDelay, Signal, TimerId }

// Handlers record here when they ran, and with what signal.
port Heard {
  note(signal: Signal)
}

shared type Journal {
  start: MonotonicTime = MonotonicTime.distant_past(),
  calls: List<(Duration, Signal)> = [],
}

Journal is Heard {
  fn note(edit self, signal: Signal) { @calls.push((clock.since(@start), signal)) }
}

with timers, Heard = Journal {}

fn start_clock() { Heard.start = Clock.monotonic() }

fn jump_to(time: Duration) { FakeClock.jump(time - clock.since(Heard.start)) }

fn signal_of(timer: TimerId, overrun: Int, earliest: Duration, latest: Duration) -> Signal {
  Signal { timer, overrun, earliest_due: Heard.start + earliest, latest_due: Heard.start + latest }
}

test "first delays stagger two timers, and one of zero polls at once" {
  start_clock()
  timers.scope(set => {
    a = set.add(1s, (signal, _) => Heard.note(signal), first_delay: 0s)
    b = set.add(1s, (signal, _) => Heard.note(signal), first_delay: 500ms)
    expect set.is_pending(a) and Heard.calls == []
    _ = tasks.within(2200ms, () => set.run())
    expected = [(0s, a), (500ms, b), (1s, a), (1500ms, b), (2s, a)]
    expect Heard.calls == expected.map(((time, timer)) => (time, signal_of(timer, 0, time, time)))
  })
}

test "a handler that always rearms with no delay doesn't starve another timer" {
  start_clock()
  timers.scope(set => {
    a = set.add(100ms, (signal, own_set) => own_set.rearm(signal.timer, 100ms, first_delay: 0s))
    b = set.add(100ms, (_, _) => {})
    jump_to(100ms)
    FakeClock.stall()
    for timer in [a, b, a, a] { expect set.deliver() == signal_of(timer, 0, 100ms, 100ms) }
  })
}

test "ten staggered sensors don't cost a gauge any redraws" {
  start_clock()
  timers.scope(set => {
    for index in 0..10 {
      set.add(1s, (_, _) => _ = tasks.sleep(30ms), first_delay: index * 100ms)
    }

    set.add(100ms, (signal, _) => Heard.note(signal))
    _ = tasks.within(5050ms, () => set.run())
  })

  expect Heard.calls.size == 50 and Heard.calls.all(call => call.1.overrun == 0)
}

expect FirstDelay.of(-1us) is none and FirstDelay.of(0s) == 0s
