// Triggers many timers on the real clock. What's checked holds however slow the machine is.
import timers { TimerId }

const timer_count = 200_000
const presses = 5
const interval = 1ms

fn main() {
  timers.scope(set => {
    var ids = List<TimerId>()
    for _ in 0..timer_count {
      ids.push(set.add(interval, first_delay: 0s, (signal, own_set) => {
        if not own_set.trigger(signal.timer) { panic("a handler's trigger was refused") }
      }))
    }

    // Each timer has a signal from the start, which is due on its beat.
    for _ in 0..presses {
      for timer in reverse ids {
        if not set.trigger(timer) { panic("a trigger was refused") }
      }
    }

    // Every handler triggers its own timer, and still they all get a turn, in order.
    for index, timer in ids {
      signal = set.deliver() else panic("timer {index} has no signal")
      if signal.timer != timer { panic("timer {index} lost its place") }
      if signal.latest_due > Clock.monotonic() { panic("timer {index} is early") }
      later_beats = (signal.latest_due - signal.earliest_due) / interval
      if signal.overrun != later_beats + presses { panic("timer {index} has the wrong overrun") }
    }
  })
}
