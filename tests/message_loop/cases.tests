// The message loop of demo/messages.stet, in runs that are written out.
import error
import queue
import tasks
import timers { Status, TimerId }

import /demo/messages { Inbox, Message, inbox, serve }
import ../journal { Entries, Journal, add_noted, elapsed, heard, sleep_until }
import ./helpers {
  Dismissed, Flag, Interruption, add_poll, dismiss_at, in_any_order, poll, send_at, serve_until,
}

with timers, Journal = Entries.new(), Inbox = queue.Queue<Message>.new(8), Dismissed = Flag.new()

test "other tasks rearm and disarm timers while the owner waits or runs a handler" {
  in_any_order(set => {
    sensor = add_poll(edit set, "sensor", 1s)
    gauge = add_poll(edit set, "gauge", 1s)
    _ = tasks.all(
      () => serve(edit set),

      // Both come during the sensor's handler, while the gauge's signal is pending.
      () => send_at(1015ms, :disarm(gauge)),
      () => send_at(1015ms, :rearm(sensor, 1h)),

      // The first ends a sleep of an hour, and the last comes while no timer is armed.
      () => send_at(2s, :disarm(sensor)),
      () => send_at(3s, :rearm(gauge, 1s)),
      () => send_at(5500ms, :stop),
    )
  })

  expect heard() == ["sensor at 1s for 30ms", "gauge at 4s for 30ms", "gauge at 5s for 30ms"]
}

test "the loop polls until a deadline or a cancel, and leaves its timer armed" {
  interruption = each(Interruption.all)
  in_any_order(set => {
    sensor = add_poll(edit set, "sensor", 400ms)
    serve_until(edit set, 1s, interruption)
    expect elapsed() == 1s and set.is_armed(sensor)
  })

  expect heard() == ["sensor at 400ms for 30ms", "sensor at 800ms for 30ms"]
}

test "a loop with no timer returns at a deadline or a cancel" {
  interruption = each(Interruption.all)
  in_any_order(set => {
    serve_until(edit set, 1s, interruption)
    expect elapsed() == 1s
  })
}

test "after a deadline or a cancel, a pending signal's handler doesn't start" {
  interruption = each(Interruption.all)
  in_any_order(set => {
    _ = add_poll(edit set, "a", 100ms, 50ms)
    b = add_poll(edit set, "b", 100ms)
    serve_until(edit set, 120ms, interruption)
    expect elapsed() == 120ms and set.is_pending(b)
  })

  expect heard() == ["a at 100ms for 20ms, cut short"]
}

test "a message during a handler lets it finish, and the deadline still ends the loop" {
  in_any_order(set => {
    sensor = add_poll(edit set, "sensor", 100ms)
    _ = tasks.all(() => serve_until(edit set, 1s, :deadline), () => send_at(110ms, :disarm(sensor)))

    expect elapsed() == 1s
  })

  expect heard() == ["sensor at 100ms for 30ms"]
}

test "a message that's waiting at a deadline or a cancel stays in the inbox" {
  interruption = each(Interruption.all)
  in_any_order(set => {
    sensor = add_poll(edit set, "sensor", 100ms)
    _ = tasks.all(
      () => serve_until(edit set, 120ms, interruption),
      () => send_at(110ms, :disarm(sensor)),
    )

    expect set.is_armed(sensor) and queue.drain(inbox) == [:disarm(sensor)]
  })
}

test "a loop that's called again carries out the message that it left, and keeps the missed ticks" {
  in_any_order(set => {
    sensor = add_poll(edit set, "sensor", 100ms)
    _ = tasks.all(
      () => serve_until(edit set, 120ms, :deadline),
      () => send_at(110ms, :rearm(sensor, 300ms)),
    )

    expect elapsed() == 120ms
    sleep_until(350ms)
    serve_until(edit set, 1s, :deadline)
    expect elapsed() == 1s
  })

  expect heard() == [
    "sensor at 100ms for 20ms, cut short",
    "sensor at 350ms for 30ms, overrun 1",
    "sensor at 650ms for 30ms",
    "sensor at 950ms for 30ms",
  ]
}

test "a message to rearm a timer drops its count" {
  in_any_order(set => {
    sensor = add_noted(edit set, "sensor", 100ms, count: 2)
    _ = tasks.all(
      () => serve(edit set),
      () => send_at(150ms, :rearm(sensor, 200ms)),
      () => send_at(1s, :stop),
    )

    expect elapsed() == 1s and set.is_armed(sensor)
    expect set.status(sensor)
      == Status { interval: 200ms, time_to_expiry: 150ms, expiries_to_come: none }
  })

  expect heard() == [100ms, 350ms, 550ms, 750ms, 950ms].map(time => "sensor at {time}")
  expect Journal.entries().all(entry => not entry.signal.is_last)
}

test "messages about a timer that has removed itself are passed over" {
  in_any_order(set => {
    a = set.add(100ms, count: 1, (signal, own_set) => {
      poll("a", signal, 100ms)
      own_set.remove(signal.timer)
    })

    b = add_poll(edit set, "b", 300ms)
    _ = tasks.all(
      () => serve(edit set),
      () => {
        for message in [Message.disarm(a), :rearm(a, 100ms), :rearm(b, 250ms)] {
          send_at(150ms, message)
        }

        send_at(1s, :stop)
      },
    )

    expect elapsed() == 1s and not set.has(a)
  })

  expect heard()
    == ["a at 100ms for 100ms", "b at 450ms for 30ms", "b at 700ms for 30ms", "b at 950ms for 30ms"]
}

// Each is its set's first timer, so only the set tells them apart.
test "messages about another set's timer are passed over" {
  stranger = timers.scope(set => set.add(1s, (_, _) => {}))
  message = each(Message.rearm(stranger, 1ms), Message.disarm(stranger))
  in_any_order(set => {
    _ = add_poll(edit set, "sensor", 100ms)
    _ = tasks.all(() => serve_until(edit set, 150ms, :cancel), () => send_at(0s, message))
  })

  expect heard() == ["sensor at 100ms for 30ms"]
}

test "once its inbox is closed, the loop carries out what's left and returns" {
  in_any_order(set => {
    a = add_poll(edit set, "a", 400ms)
    b = add_poll(edit set, "b", 400ms)
    _ = tasks.all(
      () => serve(edit set),
      () => {
        send_at(1s, :disarm(b))
        queue.close(inbox)
      },
    )

    expect elapsed() == 1s
    expect not set.is_armed(b) and set.status(a)?.time_to_expiry == 200ms
  })
}

test "an inbox that's closed during a handler lets it finish, and leaves another's signal pending" {
  has_message = each(false, true)
  in_any_order(set => {
    a = add_poll(edit set, "a", 100ms)
    b = add_poll(edit set, "b", 100ms)
    _ = tasks.all(
      () => serve(edit set),
      () => {
        if has_message { send_at(110ms, :disarm(a)) }
        dismiss_at(110ms, :close)
      },
    )

    expect elapsed() == 130ms and set.is_armed(a) != has_message and set.is_pending(b)
  })

  expect heard() == ["a at 100ms for 30ms"]
}

test "a message behind a stop stays in the inbox" {
  in_any_order(set => {
    sensor = add_poll(edit set, "sensor", 100ms)
    expect queue.put(inbox, :stop) and queue.put(inbox, :disarm(sensor))
    serve(edit set)
    expect set.is_armed(sensor) and queue.drain(inbox) == [:disarm(sensor)]
  })
}

test "senders that fill the inbox are all heard, each in its own order" {
  in_any_order(set => {
    _ = add_poll(edit set, "sensor", 100ms)
    var ids = List<TimerId>()
    for _ in 0..3 { ids.push(add_poll(edit set, "gauge", 1h)) }
    _ = tasks.all(
      () => serve(edit set),
      () => {
        // They start during the sensor's handler, so they have to wait for room.
        tasks.each_index(ids.size, sender => {
          sleep_until(110ms)
          for minutes in 1..=10 { expect queue.put(inbox, :rearm(ids[sender], minutes * 1m)) }
        })

        queue.close(inbox)
      },
    )

    for timer in ids { expect set.status(timer)?.interval == 10m }
  })

  expect heard() == ["sensor at 100ms for 30ms"]
}

test "an idle loop keeps up with a timer of 1ms" {
  in_any_order(set => {
    add_noted(edit set, "tick", 1ms)
    serve_until(edit set, 101ms, :deadline)
  })

  expect heard() == List.filled_by(100, index => "tick at {(index + 1) * 1ms}")
}

test "a handler's failure passes out of the loop, which can then be called again" {
  in_any_order(set => {
    set.add(100ms, count: 1, (_, _) => fail error.unavailable())
    _ = add_poll(edit set, "sensor", 100ms)
    expect serve(edit set) fails error.Error { status: 503, .. }
    expect elapsed() == 100ms and heard() == []
    serve_until(edit set, 150ms, :deadline)
  })

  expect heard() == ["sensor at 100ms for 30ms"]
}

type Idle = no_timer | timer_far_off | disarmed | run_out | message_passed_over | closed

test "with nothing to do, the loop doesn't wake" {
  idle = each(Idle.all)
  in_any_order(set => {
    timer = set.add(if idle is :run_out { 1ms } else { 1h }, count: 1, (_, _) => {})
    if idle is :no_timer | :message_passed_over { set.remove(timer) }
    _ = tasks.all(
      () => serve_until(edit set, 1h, :deadline),
      () => {
        if idle is :disarmed | :message_passed_over { send_at(1ms, :disarm(timer)) }
        if idle is :closed { dismiss_at(1ms, :close) }
        sleep_until(2ms)
        before = (Inbox.handle.calls.size, Timer.sleep.calls.size)
        sleep_until(59m)
        expect (Inbox.handle.calls.size, Timer.sleep.calls.size) == before
      },
    )
  })
}
