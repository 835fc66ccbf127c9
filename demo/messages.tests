import error
import sim
import system { FakeLog, FakeStdout }
import timers { Signal }

import ../tests/journal { Entries, Journal, add_noted, elapsed, heard, sleep_until, work }

with timers, Journal = Entries.new(), Inbox = queue.Queue<Message>.new(8), Dismissed = Flag {}

// Calls `body` with a new set. The order of tasks varies, but no task wakes late, so times are
// exact.
fn in_any_order(body: scope fn(edit TimerSet) fails error.Error) {
  sim.set_max_delay(0s)
  simulate(only: [], () => timers.scope(set => body(edit set)))
}

// A handler's work, which must never start once the loop has been told to end.
fn poll(name: Text, signal: Signal, length: Duration) {
  expect not tasks.is_canceled() and not Dismissed.is_raised()
  work(name, signal, length)
}

fn add_poll(
  edit set: TimerSet,
  name: Text,
  interval: Interval,
  length: Duration = 30ms,
) -> TimerId {
  set.add(interval, (signal, _) => poll(name, signal, length))
}

fn send_at(time: Duration, message: Message) {
  sleep_until(time)
  expect queue.put(inbox, message)
}

// The ways for another task to end the loop through its inbox.
type Dismissal = stop | close

// Whether one has.
shared port Dismissed = Flag

port type Flag { is_up: Bool = false }

pub fn Flag.raise(edit self) { @is_up = true }

pub fn Flag.is_raised(self) -> Bool { @is_up }

fn dismiss_at(time: Duration, dismissal: Dismissal) {
  sleep_until(time)
  match dismissal {
    :stop => expect queue.put(inbox, :stop)
    :close => queue.close(inbox)
  }

  Dismissed.raise()
}

type Interruption = deadline | cancel

fn serve_until(edit set: TimerSet, time: Duration, interruption: Interruption) {
  match interruption {
    :deadline => _ = tasks.within(time - elapsed(), () => serve(edit set))
    :cancel => tasks.cancel_when(() => serve(edit set), () => sleep_until(time))
  }
}

test "other tasks rearm and disarm timers while the owner waits or runs a handler" {
  in_any_order(set => {
    sensor = add_poll(edit set, "sensor", 1s)
    gauge = add_poll(edit set, "gauge", 1s)
    _ = tasks.all(
      () => serve(edit set),

      // Both come during the sensor's handler, while the gauge's signal is pending.
      () => send_at(1015ms, :disarm(gauge)),
      () => send_at(1015ms, :rearm(sensor, 1h)),

      // The first ends a sleep of an hour, and the last comes while no timer is armed.
      () => send_at(2s, :disarm(sensor)),
      () => send_at(3s, :rearm(gauge, 1s)),
      () => send_at(5500ms, :stop),
    )
  })

  expect heard() == ["sensor at 1s for 30ms", "gauge at 4s for 30ms", "gauge at 5s for 30ms"]
}

test "the loop polls until a deadline or a cancel, and leaves its timer armed" {
  interruption = each(Interruption.all)
  in_any_order(set => {
    sensor = add_poll(edit set, "sensor", 400ms)
    serve_until(edit set, 1s, interruption)
    expect elapsed() == 1s and set.is_armed(sensor)
  })

  expect heard() == ["sensor at 400ms for 30ms", "sensor at 800ms for 30ms"]
}

test "a loop with no timer returns at a deadline or a cancel" {
  interruption = each(Interruption.all)
  in_any_order(set => {
    serve_until(edit set, 1s, interruption)
    expect elapsed() == 1s
  })
}

test "after a deadline or a cancel, a pending signal's handler doesn't start" {
  interruption = each(Interruption.all)
  in_any_order(set => {
    _ = add_poll(edit set, "a", 100ms, 50ms)
    b = add_poll(edit set, "b", 100ms)
    serve_until(edit set, 120ms, interruption)
    expect elapsed() == 120ms and set.is_pending(b)
  })

  expect heard() == ["a at 100ms for 20ms, cut short"]
}

test "a message during a handler lets it finish, and the deadline still ends the loop" {
  in_any_order(set => {
    sensor = add_poll(edit set, "sensor", 100ms)
    _ = tasks.all(() => serve_until(edit set, 1s, :deadline), () => send_at(110ms, :disarm(sensor)))

    expect elapsed() == 1s
  })

  expect heard() == ["sensor at 100ms for 30ms"]
}

test "a message that's waiting at a deadline or a cancel stays in the inbox" {
  interruption = each(Interruption.all)
  in_any_order(set => {
    sensor = add_poll(edit set, "sensor", 100ms)
    _ = tasks.all(
      () => serve_until(edit set, 120ms, interruption),
      () => send_at(110ms, :disarm(sensor)),
    )

    expect set.is_armed(sensor) and queue.drain(inbox) == [:disarm(sensor)]
  })
}

test "messages about a timer that has removed itself are passed over" {
  in_any_order(set => {
    a = set.add(100ms, count: 1, (signal, own_set) => {
      poll("a", signal, 100ms)
      own_set.remove(signal.timer)
    })

    b = add_poll(edit set, "b", 300ms)
    _ = tasks.all(
      () => serve(edit set),
      () => {
        for message in [Message.disarm(a), :rearm(a, 100ms), :rearm(b, 250ms)] {
          send_at(150ms, message)
        }

        send_at(1s, :stop)
      },
    )

    expect elapsed() == 1s and not set.has(a)
  })

  expect heard()
    == ["a at 100ms for 100ms", "b at 450ms for 30ms", "b at 700ms for 30ms", "b at 950ms for 30ms"]
}

// Each is its set's first timer, so only the set tells them apart.
test "messages about another set's timer are passed over" {
  stranger = timers.scope(set => set.add(1s, (_, _) => {}))
  message = each(Message.rearm(stranger, 1ms), Message.disarm(stranger))
  in_any_order(set => {
    _ = add_poll(edit set, "sensor", 100ms)
    _ = tasks.all(() => serve_until(edit set, 150ms, :cancel), () => send_at(0s, message))
  })

  expect heard() == ["sensor at 100ms for 30ms"]
}

test "once its inbox is closed, the loop carries out what's left and returns" {
  in_any_order(set => {
    a = add_poll(edit set, "a", 400ms)
    b = add_poll(edit set, "b", 400ms)
    _ = tasks.all(
      () => serve(edit set),
      () => {
        send_at(1s, :disarm(b))
        queue.close(inbox)
      },
    )

    expect elapsed() == 1s
    expect not set.is_armed(b) and set.status(a)?.time_to_expiry == 200ms
  })
}

test "an inbox that's closed during a handler lets it finish, and leaves another's signal pending" {
  has_message = each(false, true)
  in_any_order(set => {
    a = add_poll(edit set, "a", 100ms)
    b = add_poll(edit set, "b", 100ms)
    _ = tasks.all(
      () => serve(edit set),
      () => {
        if has_message { send_at(110ms, :disarm(a)) }
        dismiss_at(110ms, :close)
      },
    )

    expect elapsed() == 130ms and set.is_armed(a) != has_message and set.is_pending(b)
  })

  expect heard() == ["a at 100ms for 30ms"]
}

test "a message behind a stop stays in the inbox" {
  in_any_order(set => {
    sensor = add_poll(edit set, "sensor", 100ms)
    expect queue.put(inbox, :stop) and queue.put(inbox, :disarm(sensor))
    serve(edit set)
    expect set.is_armed(sensor) and queue.drain(inbox) == [:disarm(sensor)]
  })
}

test "senders that fill the inbox are all heard, each in its own order" {
  in_any_order(set => {
    _ = add_poll(edit set, "sensor", 100ms)
    var ids = List<TimerId>()
    for _ in 0..3 { ids.push(add_poll(edit set, "gauge", 1h)) }
    _ = tasks.all(
      () => serve(edit set),
      () => {
        // They start during the sensor's handler, so they have to wait for room.
        tasks.each_index(ids.size, sender => {
          sleep_until(110ms)
          for minutes in 1..=10 { expect queue.put(inbox, :rearm(ids[sender], minutes * 1m)) }
        })

        queue.close(inbox)
      },
    )

    for timer in ids { expect set.status(timer)?.interval == 10m }
  })

  expect heard() == ["sensor at 100ms for 30ms"]
}

test "an idle loop keeps up with a timer of 1ms" {
  in_any_order(set => {
    add_noted(edit set, "tick", 1ms)
    serve_until(edit set, 101ms, :deadline)
  })

  expect heard() == List.filled_by(100, index => "tick at {(index + 1) * 1ms}")
}

test "a handler's failure passes out of the loop, which can then be called again" {
  in_any_order(set => {
    set.add(100ms, count: 1, (_, _) => fail error.unavailable())
    _ = add_poll(edit set, "sensor", 100ms)
    expect serve(edit set) fails error.Error { status: 503, .. }
    expect elapsed() == 100ms and heard() == []
    serve_until(edit set, 150ms, :deadline)
  })

  expect heard() == ["sensor at 100ms for 30ms"]
}

type Idle = no_timer | timer_far_off | disarmed | run_out | message_passed_over | closed

test "with nothing to do, the loop doesn't wake" {
  idle = each(Idle.all)
  in_any_order(set => {
    timer = set.add(if idle is :run_out { 1ms } else { 1h }, count: 1, (_, _) => {})
    if idle is :no_timer | :message_passed_over { set.remove(timer) }
    _ = tasks.all(
      () => serve_until(edit set, 1h, :deadline),
      () => {
        if idle is :disarmed | :message_passed_over { send_at(1ms, :disarm(timer)) }
        if idle is :closed { dismiss_at(1ms, :close) }
        sleep_until(2ms)
        before = (Inbox.handle.calls.size, Timer.sleep.calls.size)
        sleep_until(59m)
        expect (Inbox.handle.calls.size, Timer.sleep.calls.size) == before
      },
    )
  })
}

test "the example speeds its sensor up, and then stops" {
  var stdout = FakeStdout.new()
  code = with Console = edit stdout, Log = FakeLog.new() { main() }
  expect code == 0
  expect stdout.out.utf8_lossy().lines()
    == ["the poll for 400ms", "the poll for 800ms", "the poll for 1200ms", "the poll for 1400ms"]
}

// Drawn runs. Their times are a few whole milliseconds, so expiries, messages and the ending often
// come at the same instant, or during a handler.

type Millis = Int where 0 <= it <= 12
type Period = Millis where it > 0
data DrawnPoll { interval: Period, length: Millis, removes_itself: Bool }

// One of the three polls, or else a timer of another set.
type Slot = Int where 0 <= it <= 3
type Order = rearm(Slot, Period) | disarm(Slot)

// Each order comes after a pause. They all fit in the inbox, so the sender is never held up.
type Orders = List<(Millis, Order)> where it.size <= 7

// The loop is ended a `last_pause` after the last order.
data Run { polls: [DrawnPoll; 3], orders: Orders, last_pause: Millis }

fn Run.end(self) -> Duration { (@orders.sum(((pause, _)) => pause) + @last_pause) * 1ms }

fn Run.add_timers(self, edit set: TimerSet) -> List<TimerId> {
  var ids = List<TimerId>()
  for slot, drawn in @polls {
    ids.push(set.add(drawn.interval * 1ms, (signal, own_set) => {
      poll("{slot}", signal, drawn.length * 1ms)
      if drawn.removes_itself { own_set.remove(signal.timer) }
    }))
  }

  ids.push(timers.scope(other => other.add(1s, (_, _) => {})))
  ids
}

fn Run.send_orders(self, ids: [TimerId]) {
  for (pause, order) in @orders {
    send_at(elapsed() + pause * 1ms, match order {
      :rearm(slot, interval) => :rearm(ids[slot], interval * 1ms)
      :disarm(slot) => :disarm(ids[slot])
    })
  }
}

// The interval that a poll has after all of the orders, or none if they leave it disarmed.
fn Run.final_interval(self, slot: Int) -> Duration? {
  var interval: Duration? = @polls[slot].interval * 1ms
  for (_, order) in @orders {
    match order {
      :rearm(target, period) => if target == slot { interval = period * 1ms }
      :disarm(target) => if target == slot { interval = none }
    }
  }

  interval
}

test "whatever it's doing, the loop returns at a deadline or a cancel, and starts nothing more" (
  run: Run,
  interruption: Interruption,
) {
  in_any_order(set => {
    ids = run.add_timers(edit set)
    _ = tasks.all(() => serve_until(edit set, run.end(), interruption), () => run.send_orders(ids))
    expect elapsed() == run.end()
  })

  // Only the ending cuts work short. `poll` checks that none starts after it.
  for entry in Journal.entries() {
    expect entry.is_whole or entry.at + entry.length == run.end()
  }
}

test "at a stop or a closed inbox, the loop finishes its handler and its messages, and returns" (
  run: Run,
  dismissal: Dismissal,
) {
  in_any_order(set => {
    ids = run.add_timers(edit set)
    _ = tasks.all(
      () => serve(edit set),
      () => {
        run.send_orders(ids)
        dismiss_at(run.end(), dismissal)
      },
    )

    work_end = Journal.entries().last().map(entry => entry.at + entry.length) else 0s
    expect elapsed() == max(run.end(), work_end)

    // Each message about a timer that the set has was carried out, in order.
    for slot, drawn in run.polls {
      if drawn.removes_itself and Journal.entries().any(entry => entry.name == "{slot}") {
        expect not set.has(ids[slot])
      } else {
        expect set.has(ids[slot]) and set.status(ids[slot])?.interval == run.final_interval(slot)
      }
    }
  })

  expect Journal.entries().all(entry => entry.is_whole)
}
