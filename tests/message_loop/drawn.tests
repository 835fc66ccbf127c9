// The message loop of demo/messages.stet, in drawn runs. Their times are a few whole milliseconds,
// so expiries, messages and the ending often come at the same instant, or during a handler.
import queue
import tasks
import timers { TimerId, TimerSet }

import /demo/messages { Inbox, Message, serve }
import ../journal { Entries, Journal, elapsed }
import ./helpers {
  Dismissal, Dismissed, Flag, Interruption, dismiss_at, in_any_order, poll, send_at, serve_until,
}

with timers, Journal = Entries.new(), Inbox = queue.Queue<Message>.new(8), Dismissed = Flag.new()

type Millis = Int where 0 <= it <= 12
type Period = Millis where it > 0
data DrawnPoll { interval: Period, length: Millis, removes_itself: Bool }

// One of the three polls, or else a timer of another set.
type Slot = Int where 0 <= it <= 3
type Order = rearm(Slot, Period) | disarm(Slot)

// Each order comes after a pause. They all fit in the inbox, so the sender is never held up.
type Orders = List<(Millis, Order)> where it.size <= 7

// The loop is ended a `last_pause` after the last order.
data Run { polls: [DrawnPoll; 3], orders: Orders, last_pause: Millis }

fn Run.end(self) -> Duration { (@orders.sum(((pause, _)) => pause) + @last_pause) * 1ms }

fn Run.add_timers(self, edit set: TimerSet) -> List<TimerId> {
  var ids = List<TimerId>()
  for slot, drawn in @polls {
    ids.push(set.add(drawn.interval * 1ms, (signal, own_set) => {
      poll("{slot}", signal, drawn.length * 1ms)
      if drawn.removes_itself { own_set.remove(signal.timer) }
    }))
  }

  ids.push(timers.scope(other => other.add(1s, (_, _) => {})))
  ids
}

fn Run.send_orders(self, ids: [TimerId]) {
  for (pause, order) in @orders {
    send_at(elapsed() + pause * 1ms, match order {
      :rearm(slot, interval) => :rearm(ids[slot], interval * 1ms)
      :disarm(slot) => :disarm(ids[slot])
    })
  }
}

// The interval that a poll has after all of the orders, or none if they leave it disarmed.
fn Run.final_interval(self, slot: Int) -> Duration? {
  var interval: Duration? = @polls[slot].interval * 1ms
  for (_, order) in @orders {
    match order {
      :rearm(target, period) => if target == slot { interval = period * 1ms }
      :disarm(target) => if target == slot { interval = none }
    }
  }

  interval
}

test "whatever it's doing, the loop returns at a deadline or a cancel, and starts nothing more" (
  run: Run,
  interruption: Interruption,
) {
  in_any_order(set => {
    ids = run.add_timers(edit set)
    _ = tasks.all(() => serve_until(edit set, run.end(), interruption), () => run.send_orders(ids))
    expect elapsed() == run.end()
  })

  // Only the ending cuts work short. `poll` checks that none starts after it.
  for entry in Journal.entries() {
    expect entry.is_whole or entry.at + entry.length == run.end()
  }
}

test "at a stop or a closed inbox, the loop finishes its handler and its messages, and returns" (
  run: Run,
  dismissal: Dismissal,
) {
  in_any_order(set => {
    ids = run.add_timers(edit set)
    _ = tasks.all(
      () => serve(edit set),
      () => {
        run.send_orders(ids)
        dismiss_at(run.end(), dismissal)
      },
    )

    work_end = Journal.entries().last().map(entry => entry.at + entry.length) else 0s
    expect elapsed() == max(run.end(), work_end)

    // Each message about a timer that the set has was carried out, in order.
    for slot, drawn in run.polls {
      if drawn.removes_itself and Journal.entries().any(entry => entry.name == "{slot}") {
        expect not set.has(ids[slot])
      } else {
        expect set.has(ids[slot]) and set.status(ids[slot])?.interval == run.final_interval(slot)
      }
    }
  })

  expect Journal.entries().all(entry => entry.is_whole)
}
