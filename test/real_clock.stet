// Overloads a loop on the real clock. What's checked holds however slow the machine is.
import clock
import tasks
import timers

const timer_count = 200_000
const interval = 1ms

shared port Ticks = Tally

port type Tally { by_timer: List<Int> = List.filled(timer_count, 0) }

// Returns the timer's total so far.
pub fn Tally.add(edit self, index: Int, ticks: Int) -> Int {
  @by_timer[index] += ticks
  @by_timer[index]
}

pub fn Tally.least(self) -> Int { @by_timer.min() else panic("there are timers") }

fn main() {
  with Ticks = Tally {} {
    start = Clock.monotonic()
    timers.scope(set => {
      for index in 0..timer_count {
        set.add(interval, (signal, _) => {
          total = Ticks.add(index, signal.overrun + 1)
          if total > clock.since(start) / interval { panic("timer {index} is early") }
        })
      }

      // Every timer is now overdue, so one signal each has to report all that it missed.
      if Timer.sleep(100 * interval) is not :woke { panic("the sleep was cut short") }
      for _ in 0..timer_count { set.deliver() }
      if Ticks.least() < 100 { panic("a timer was starved, or lost ticks") }

      // This loop never catches up, and still has to end at its deadline.
      _ = tasks.within(200ms, () => set.run())
    })
  }
}
