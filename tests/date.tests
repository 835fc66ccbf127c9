// The shipped fake clock moves the date and the monotonic time together, so it can't show which of
// them a set reads. Here only the date moves.
import tasks
import timers

port Calendar {
  shift(by: Duration)
}

shared type SettableClock { offset: Duration = 0s }

SettableClock is Calendar {
  fn shift(edit self, by: Duration) { @offset += by }
}

SettableClock is Clock {
  fn now(self) -> Moment { Clock.now() + @offset }
  forward monotonic, monotonic_micros
}

with Clock, Calendar = SettableClock {}

test "setting the date doesn't bring an expiry forward or put it off" {
  timers.scope(set => {
    timer = set.add(1s, (_, _) => {})
    Calendar.shift(each(24h, -24h))
    expect set.time_to_signal() == 1s and not set.is_pending(timer) and set.deliver() is none
    expect tasks.within(1001ms, () => set.wait()) is :whole(:pending)
    expect set.deliver()?.overrun == 0
  })
}

test "a timer that's armed after the date was set counts from then" {
  timers.scope(set => {
    Calendar.shift(each(24h, -24h))
    timer = set.add(1h, (_, _) => {})
    set.rearm(timer, 1s)
    expect Timer.sleep(3500ms) is :woke
    expect set.deliver()?.overrun == 2
  })
}
