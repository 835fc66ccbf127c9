// Calls that panic, and the ids of other sets.
import sim
import tasks
import timers { TimerId, TimerSet }

with timers

type Call = rearm | disarm | remove

// Whether `call` panics on the timer that `pick` returns. The set starts with one timer, which is
// passed to `pick`.
fn panics(call: Call, pick: concurrent fn(edit TimerSet, TimerId) -> TimerId) -> Bool {
  tasks.isolated(() => timers.scope(set => {
    own = set.add(1s, (_, _) => {})
    timer = pick(edit set, own)
    match call {
      :rearm => set.rearm(timer, 1s)
      :disarm => set.disarm(timer)
      :remove => set.remove(timer)
    }
  })) catch stop {
    return stop.reason == :panic
  }

  false
}

test "a set accepts its own timer, armed or not" {
  is_armed = each(true, false)
  expect not panics(each(Call.all), (set, own) => {
    if not is_armed { set.disarm(own) }
    own
  })
}

// Each is its set's first timer, so only the set tells them apart.
test "another set's timer panics" {
  sim.allow_panics(1)
  stranger = timers.scope(set => set.add(1s, (_, _) => {}))
  expect panics(each(Call.all), (_, _) => stranger)
}

test "a removed timer panics, even after another is added" {
  sim.allow_panics(1)
  expect panics(each(Call.all), (set, own) => {
    set.remove(own)
    set.add(1s, (_, _) => {})
    own
  })
}

test "an interval that isn't above zero panics" {
  (interval, is_rearm) = (each(0s, -1s), each(false, true))
  sim.allow_panics(1)
  expect tasks.isolated(() => timers.scope(set => {
    timer = set.add(if is_rearm { 1s } else { interval }, (_, _) => {})
    if is_rearm { set.rearm(timer, interval) }
  })) fails tasks.StopReport { reason: :panic, .. }
}

test "a negative first delay panics" {
  (first_delay, is_rearm) = (each(-1us, -1h), each(false, true))
  sim.allow_panics(1)
  expect tasks.isolated(() => timers.scope(set => {
    timer = set.add(1s, (_, _) => {}, if is_rearm { 0s } else { first_delay })
    if is_rearm { set.rearm(timer, 1s, first_delay) }
  })) fails tasks.StopReport { reason: :panic, .. }
}

test "a count below one panics" {
  (count, is_rearm) = (each(0, -1), each(false, true))
  sim.allow_panics(1)
  expect tasks.isolated(() => timers.scope(set => {
    timer = set.add(1s, (_, _) => {}, count: if is_rearm { 1 } else { count })
    if is_rearm { set.rearm(timer, 1s, count: count) }
  })) fails tasks.StopReport { reason: :panic, .. }
}

test "sets that run at the same time don't share timers" {
  ids = simulate(only: [], () => tasks.map([1s, 2s, 3s], interval => timers.scope(set => {
    timer = set.add(interval, (signal, own_set) => own_set.disarm(signal.timer))
    expect set.wait() == :pending and set.deliver()?.timer == timer
    expect set.wait() == :none_armed
    timer
  })))

  expect Set.of(ids).size == 3
}
