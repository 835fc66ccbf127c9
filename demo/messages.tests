import clock
import error
import sim
import system { FakeLog, FakeStdout }

// One run of a handler. Its times are from when the set was made.
data Work { name: Text, from: Duration, to: Duration, is_whole: Bool = true }

port Notes {
  note(work: Work)
  note_dismissal()
  is_dismissed() -> Bool
  elapsed() -> Duration
}

shared type Journal {
  start: MonotonicTime = MonotonicTime.distant_past(),
  work: List<Work> = [],
  was_dismissed: Bool = false,
}

Journal is Notes {
  fn note(edit self, work: Work) { @work.push(work) }
  fn note_dismissal(edit self) { @was_dismissed = true }
  fn is_dismissed(self) -> Bool { @was_dismissed }
  fn elapsed(self) -> Duration { clock.since(@start) }
}

with timers, Notes = Journal {}, Inbox = queue.Queue<Message>.new(8)

// Calls `body` with a new set. The order of tasks varies, but no task wakes late, so times are
// exact.
fn with_set(body: scope fn(edit TimerSet) fails error.Error) {
  sim.set_max_delay(0s)
  Notes.start = Clock.monotonic()
  simulate(only: [], () => timers.scope(set => body(edit set)))
}

fn work(name: Text, length: Duration) {
  expect not tasks.is_canceled() and not Notes.is_dismissed()
  from = Notes.elapsed()
  is_whole = tasks.sleep(length) is :woke
  Notes.note(Work { name, from, to: Notes.elapsed(), is_whole })
}

fn add_poll(
  edit set: TimerSet,
  name: Text,
  interval: Interval,
  length: Duration = 30ms,
) -> TimerId {
  set.add(interval, (_, _) => work(name, length))
}

fn sleep_until(time: Duration) { expect tasks.sleep(time - Notes.elapsed()) is :woke }

fn send_at(time: Duration, message: Message) {
  sleep_until(time)
  expect queue.put(inbox, message)
}

// The ways for another task to end the loop through its inbox.
type Dismissal = stop | close

fn dismiss_at(time: Duration, dismissal: Dismissal) {
  sleep_until(time)
  match dismissal {
    :stop => expect queue.put(inbox, :stop)
    :close => queue.close(inbox)
  }

  Notes.note_dismissal()
}

type Interruption = deadline | cancel

fn serve_until(edit set: TimerSet, time: Duration, interruption: Interruption) {
  match interruption {
    :deadline => _ = tasks.within(time - Notes.elapsed(), () => serve(edit set))
    :cancel => tasks.cancel_when(() => serve(edit set), () => sleep_until(time))
  }
}

test "other tasks rearm and disarm timers while the owner waits or runs a handler" {
  with_set(set => {
    sensor = add_poll(edit set, "sensor", 1s)
    gauge = add_poll(edit set, "gauge", 1s)
    _ = tasks.all(
      () => serve(edit set),

      // Both come during the sensor's handler, while the gauge's signal is pending.
      () => send_at(1015ms, :disarm(gauge)),
      () => send_at(1015ms, :rearm(sensor, 1h)),

      // The first ends a sleep of an hour, and the last comes while no timer is armed.
      () => send_at(2s, :disarm(sensor)),
      () => send_at(3s, :rearm(gauge, 1s)),
      () => send_at(5500ms, :stop),
    )
  })

  expect Notes.work == [
    Work { name: "sensor", from: 1s, to: 1030ms },
    Work { name: "gauge", from: 4s, to: 4030ms },
    Work { name: "gauge", from: 5s, to: 5030ms },
  ]
}

test "the loop polls until a deadline or a cancel, and leaves its timer armed" {
  interruption = each(Interruption.all)
  with_set(set => {
    sensor = add_poll(edit set, "sensor", 400ms)
    serve_until(edit set, 1s, interruption)
    expect Notes.elapsed() == 1s and set.is_armed(sensor)
  })

  expect Notes.work == [
    Work { name: "sensor", from: 400ms, to: 430ms },
    Work { name: "sensor", from: 800ms, to: 830ms },
  ]
}

test "a loop with no timer returns at a deadline or a cancel" {
  interruption = each(Interruption.all)
  with_set(set => {
    serve_until(edit set, 1s, interruption)
    expect Notes.elapsed() == 1s
  })
}

test "after a deadline or a cancel, a pending signal's handler doesn't start" {
  interruption = each(Interruption.all)
  with_set(set => {
    _ = add_poll(edit set, "a", 100ms, 50ms)
    b = add_poll(edit set, "b", 100ms)
    serve_until(edit set, 120ms, interruption)
    expect Notes.elapsed() == 120ms and set.is_pending(b)
  })

  expect Notes.work == [Work { name: "a", from: 100ms, to: 120ms, is_whole: false }]
}

test "a message during a handler lets it finish, and the deadline still ends the loop" {
  with_set(set => {
    sensor = add_poll(edit set, "sensor", 100ms)
    _ = tasks.all(() => serve_until(edit set, 1s, :deadline), () => send_at(110ms, :disarm(sensor)))

    expect Notes.elapsed() == 1s
  })

  expect Notes.work == [Work { name: "sensor", from: 100ms, to: 130ms }]
}

test "a message that's waiting at a deadline or a cancel stays in the inbox" {
  interruption = each(Interruption.all)
  with_set(set => {
    sensor = add_poll(edit set, "sensor", 100ms)
    _ = tasks.all(
      () => serve_until(edit set, 120ms, interruption),
      () => send_at(110ms, :disarm(sensor)),
    )

    expect set.is_armed(sensor) and queue.drain(inbox) == [:disarm(sensor)]
  })
}

test "messages about a timer that has removed itself are passed over" {
  with_set(set => {
    a = set.add(100ms, count: 1, (signal, own_set) => {
      work("a", 100ms)
      own_set.remove(signal.timer)
    })

    b = add_poll(edit set, "b", 300ms)
    _ = tasks.all(
      () => serve(edit set),
      () => {
        for message in [Message.disarm(a), :rearm(a, 100ms), :rearm(b, 250ms)] {
          send_at(150ms, message)
        }

        send_at(1s, :stop)
      },
    )

    expect Notes.elapsed() == 1s and not set.has(a)
  })

  expect Notes.work == [
    Work { name: "a", from: 100ms, to: 200ms },
    Work { name: "b", from: 450ms, to: 480ms },
    Work { name: "b", from: 700ms, to: 730ms },
    Work { name: "b", from: 950ms, to: 980ms },
  ]
}

// Each is its set's first timer, so only the set tells them apart.
test "messages about another set's timer are passed over" {
  stranger = timers.scope(set => set.add(1s, (_, _) => {}))
  message = each(Message.rearm(stranger, 1ms), Message.disarm(stranger))
  with_set(set => {
    _ = add_poll(edit set, "sensor", 100ms)
    _ = tasks.all(() => serve_until(edit set, 150ms, :cancel), () => send_at(0s, message))
  })

  expect Notes.work == [Work { name: "sensor", from: 100ms, to: 130ms }]
}

test "once its inbox is closed, the loop carries out what's left and returns" {
  with_set(set => {
    a = add_poll(edit set, "a", 400ms)
    b = add_poll(edit set, "b", 400ms)
    _ = tasks.all(
      () => serve(edit set),
      () => {
        send_at(1s, :disarm(b))
        queue.close(inbox)
      },
    )

    expect Notes.elapsed() == 1s
    expect not set.is_armed(b) and set.status(a)?.time_to_expiry == 200ms
  })
}

test "an inbox that's closed during a handler lets it finish, and leaves another's signal pending" {
  has_message = each(false, true)
  with_set(set => {
    a = add_poll(edit set, "a", 100ms)
    b = add_poll(edit set, "b", 100ms)
    _ = tasks.all(
      () => serve(edit set),
      () => {
        if has_message { send_at(110ms, :disarm(a)) }
        dismiss_at(110ms, :close)
      },
    )

    expect Notes.elapsed() == 130ms and set.is_armed(a) != has_message and set.is_pending(b)
  })

  expect Notes.work == [Work { name: "a", from: 100ms, to: 130ms }]
}

test "a message behind a stop stays in the inbox" {
  with_set(set => {
    sensor = add_poll(edit set, "sensor", 100ms)
    expect queue.put(inbox, :stop) and queue.put(inbox, :disarm(sensor))
    serve(edit set)
    expect set.is_armed(sensor) and queue.drain(inbox) == [:disarm(sensor)]
  })
}

test "senders that fill the inbox are all heard, each in its own order" {
  with_set(set => {
    _ = add_poll(edit set, "sensor", 100ms)
    var ids = List<TimerId>()
    for _ in 0..3 { ids.push(add_poll(edit set, "gauge", 1h)) }
    _ = tasks.all(
      () => serve(edit set),
      () => {
        // They start during the sensor's handler, so they have to wait for room.
        tasks.each_index(ids.size, sender => {
          sleep_until(110ms)
          for minutes in 1..=10 { expect queue.put(inbox, :rearm(ids[sender], minutes * 1m)) }
        })

        queue.close(inbox)
      },
    )

    for timer in ids { expect set.status(timer)?.interval == 10m }
  })

  expect Notes.work == [Work { name: "sensor", from: 100ms, to: 130ms }]
}

test "an idle loop keeps up with a timer of 1ms" {
  with_set(set => {
    set.add(1ms, (signal, _) => {
      expect signal.overrun == 0
      Notes.note(Work { name: "tick", from: Notes.elapsed(), to: Notes.elapsed() })
    })

    serve_until(edit set, 101ms, :deadline)
  })

  expect Notes.work.map(done => done.from) == List.filled_by(100, index => (index + 1) * 1ms)
}

test "a handler's failure passes out of the loop, which can then be called again" {
  with_set(set => {
    set.add(100ms, count: 1, (_, _) => fail error.unavailable())
    _ = add_poll(edit set, "sensor", 100ms)
    expect serve(edit set) fails error.Error { status: 503, .. }
    expect Notes.elapsed() == 100ms and Notes.work.is_empty()
    serve_until(edit set, 150ms, :deadline)
  })

  expect Notes.work == [Work { name: "sensor", from: 100ms, to: 130ms }]
}

type Idle = no_timer | timer_far_off | disarmed | run_out | message_passed_over | closed

test "with nothing to do, the loop doesn't wake" {
  idle = each(Idle.all)
  with_set(set => {
    timer = set.add(if idle is :run_out { 1ms } else { 1h }, count: 1, (_, _) => {})
    if idle is :no_timer | :message_passed_over { set.remove(timer) }
    _ = tasks.all(
      () => serve_until(edit set, 1h, :deadline),
      () => {
        if idle is :disarmed | :message_passed_over { send_at(1ms, :disarm(timer)) }
        if idle is :closed { dismiss_at(1ms, :close) }
        sleep_until(2ms)
        before = (Inbox.handle.calls.size, Timer.sleep.calls.size)
        sleep_until(59m)
        expect (Inbox.handle.calls.size, Timer.sleep.calls.size) == before
      },
    )
  })
}

test "the example speeds its sensor up, and then stops" {
  var stdout = FakeStdout.new()
  code = with Console = edit stdout, Log = FakeLog.new() { main() }
  expect code == 0
  expect stdout.out.utf8_lossy().lines()
    == ["the poll for 400ms", "the poll for 800ms", "the poll for 1200ms", "the poll for 1400ms"]
}

// Drawn runs. Their times are a few whole milliseconds, so expiries, messages and the ending often
// come at the same instant, or during a handler.

type Millis = Int where 0 <= it <= 12
type Period = Millis where it > 0
data Poll { interval: Period, length: Millis, removes_itself: Bool }

// One of the three polls, or else a timer of another set.
type Slot = Int where 0 <= it <= 3
type Order = rearm(Slot, Period) | disarm(Slot)

// Each order comes after a pause. They all fit in the inbox, so the sender is never held up.
type Orders = List<(Millis, Order)> where it.size <= 7

// The loop is ended a `last_pause` after the last order.
data Run { polls: [Poll; 3], orders: Orders, last_pause: Millis }

fn Run.end(self) -> Duration { (@orders.sum(((pause, _)) => pause) + @last_pause) * 1ms }

fn Run.add_timers(self, edit set: TimerSet) -> List<TimerId> {
  var ids = List<TimerId>()
  for slot, poll in @polls {
    ids.push(set.add(poll.interval * 1ms, (signal, own_set) => {
      work("{slot}", poll.length * 1ms)
      if poll.removes_itself { own_set.remove(signal.timer) }
    }))
  }

  ids.push(timers.scope(other => other.add(1s, (_, _) => {})))
  ids
}

fn Run.send_orders(self, ids: [TimerId]) {
  for (pause, order) in @orders {
    send_at(Notes.elapsed() + pause * 1ms, match order {
      :rearm(slot, interval) => :rearm(ids[slot], interval * 1ms)
      :disarm(slot) => :disarm(ids[slot])
    })
  }
}

// The interval that a poll has after all of the orders, or none if they leave it disarmed.
fn Run.final_interval(self, slot: Int) -> Duration? {
  var interval: Duration? = @polls[slot].interval * 1ms
  for (_, order) in @orders {
    match order {
      :rearm(target, period) => if target == slot { interval = period * 1ms }
      :disarm(target) => if target == slot { interval = none }
    }
  }

  interval
}

test "whatever it's doing, the loop returns at a deadline or a cancel, and starts nothing more" (
  run: Run,
  interruption: Interruption,
) {
  with_set(set => {
    ids = run.add_timers(edit set)
    _ = tasks.all(() => serve_until(edit set, run.end(), interruption), () => run.send_orders(ids))
    expect Notes.elapsed() == run.end()
  })

  // Only the ending cuts work short. `work` checks that none starts after it.
  for done in Notes.work { expect done.is_whole or done.to == run.end() }
}

test "at a stop or a closed inbox, the loop finishes its handler and its messages, and returns" (
  run: Run,
  dismissal: Dismissal,
) {
  with_set(set => {
    ids = run.add_timers(edit set)
    _ = tasks.all(
      () => serve(edit set),
      () => {
        run.send_orders(ids)
        dismiss_at(run.end(), dismissal)
      },
    )

    expect Notes.elapsed() == max(run.end(), Notes.work.last()?.to else 0s)

    // Each message about a timer that the set has was carried out, in order.
    for slot, poll in run.polls {
      if poll.removes_itself and Notes.work.any(done => done.name == "{slot}") {
        expect not set.has(ids[slot])
      } else {
        expect set.has(ids[slot]) and set.status(ids[slot])?.interval == run.final_interval(slot)
      }
    }
  })

  expect Notes.work.all(done => done.is_whole)
}
