// Runs many staggered timers to their end on the real clock. What's checked holds however slow the
// machine is.
import timers

const timer_count = 200_000
const count = 1_000
const interval = 1ms

shared port Ticks = Tally

port type Tally { by_timer: List<Int> = List.filled(timer_count, 0) }

// Returns the timer's total so far.
pub fn Tally.add(edit self, index: Int, ticks: Int) -> Int {
  @by_timer[index] += ticks
  @by_timer[index]
}

pub fn Tally.is_complete(self) -> Bool { @by_timer.all(ticks => ticks == count) }

fn main() {
  with Ticks = Tally {} {
    timers.scope(set => {
      for index in 0..timer_count {
        set.add(interval, first_delay: index % 3 * 300us, count: count, (signal, _) => {
          total = Ticks.add(index, signal.overrun + 1)
          if signal.is_last != (total == count) { panic("timer {index} ended at {total}") }
          if signal.latest_due > Clock.monotonic() { panic("timer {index} is early") }
          if signal.latest_due - signal.earliest_due != signal.overrun * interval {
            panic("timer {index} has drifted")
          }
        })
      }

      set.run()
      if not Ticks.is_complete() { panic("the loop ended before a timer did") }
    })
  }
}
