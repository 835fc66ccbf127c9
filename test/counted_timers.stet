// Runs many staggered timers to their end on the real clock. What's checked holds however slow the
// machine is.
import timers

import ./helpers/tally { Tally, Ticks }

const timer_count = 200_000
const count = 1_000
const interval = 1ms

fn main() {
  with Ticks = Tally.new(timer_count) {
    timers.scope(set => {
      for index in 0..timer_count {
        set.add(interval, first_delay: index % 3 * 300us, count: count, (signal, _) => {
          total = Ticks.add(index, signal.overrun + 1)
          if signal.is_last != (total == count) { panic("timer {index} ended at {total}") }
          if signal.latest_due > Clock.monotonic() { panic("timer {index} is early") }
          if signal.latest_due - signal.earliest_due != signal.overrun * interval {
            panic("timer {index} has drifted")
          }
        })
      }

      set.run()
      if Ticks.totals().any(ticks => ticks != count) { panic("the loop ended before a timer did") }
    })
  }
}
