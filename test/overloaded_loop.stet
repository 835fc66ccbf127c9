// Overloads a loop on the real clock. What's checked holds however slow the machine is.
import clock
import tasks
import timers

import ./helpers/tally { Tally, Ticks }

const timer_count = 200_000
const interval = 1ms

fn main() {
  with Ticks = Tally.new(timer_count) {
    start = Clock.monotonic()
    timers.scope(set => {
      for index in 0..timer_count {
        set.add(interval, (signal, _) => {
          total = Ticks.add(index, signal.overrun + 1)
          if total > clock.since(start) / interval { panic("timer {index} is early") }
        })
      }

      // Every timer is now overdue, so one signal each has to report all that it missed.
      if Timer.sleep(100 * interval) is not :woke { panic("the sleep was cut short") }
      for _ in 0..timer_count { set.deliver() }
      if Ticks.totals().any(ticks => ticks < 100) { panic("a timer was starved, or lost ticks") }

      // This loop never catches up, and still has to end at its deadline.
      _ = tasks.within(200ms, () => set.run())
    })
  }
}
