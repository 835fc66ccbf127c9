// What README.md says of the limits of simulated time, and of how to keep within them.
import tasks
import timers { FakeClock }

import ./journal { Entries, Journal, elapsed }

with timers, Journal = Entries.new()

test "a sleep is rounded up to a millisecond, so an idle loop overruns a shorter interval" {
  timers.scope(set => {
    set.add(250us, (_, _) => {})
    expect set.wait() == :pending and elapsed() == 1ms
    expect set.deliver()?.overrun == 3
  })
}

test "a jump isn't rounded, so it can step through a shorter interval" {
  timers.scope(set => {
    set.add(250us, (_, _) => {})
    for _ in 0..100 {
      FakeClock.jump(250us)
      expect set.deliver()?.overrun == 0
    }
  })
}

test "a stall can last for hours if it starts a second before the expiry" {
  timers.scope(set => {
    set.add(1h, (_, _) => {})
    FakeClock.jump(1h - 1s)
    FakeClock.stall()
    expect tasks.within(2h, () => set.wait()) is :cut_short(:interrupted)

    // There's a sleep for each second, and one more that finds the deadline past.
    expect Timer.sleep.calls.size == 7200 + 1
  })
}

test "with a time limit, a stall can take more than 5 million waits" {
  set_time_limit(120s)
  timers.scope(set => {
    set.add(1h, (_, _) => {})
    FakeClock.jump(1h - 1ms)
    FakeClock.stall()
    expect tasks.within(2h, () => set.wait()) is :cut_short(:interrupted)
  })
}

test "a handler that always triggers its own timer reaches a deadline if it sleeps" {
  timers.scope(set => {
    set.add(1s, (signal, own_set) => {
      _ = tasks.sleep(1ms)
      own_set.trigger(signal.timer)
    })

    _ = tasks.within(60.5s, () => set.run())
    expect elapsed() == 60.5s
  })
}
