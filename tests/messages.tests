// Other tasks change a set's timers by sending messages to the task that owns it.
import clock
import queue
import sim
import tasks
import timers { Interval, TimerId, TimerSet }

type Message = rearm(TimerId, Interval) | disarm(TimerId) | stop

shared port Inbox = queue.Queue<Message> { handle }

fn inbox(take request: queue.Request<Message>) -> queue.Response<Message> { Inbox.handle(request) }

// Handlers record here that they got to the end of their work.
port Polls {
  finish(name: Text)
}

shared type Journal { names: List<Text> = [] }

Journal is Polls {
  fn finish(edit self, name: Text) { @names.push(name) }
}

with timers, Polls = Journal {}, Inbox = queue.Queue<Message>.new(8)

// Only the wait is in the race, so a message never cancels a handler.
fn serve(edit set: TimerSet) {
  loop {
    _ = tasks.race(
      () => if set.wait() is :none_armed { _ = tasks.sleep(forever) },
      () => queue.wait_for_item(inbox),
    )

    for message in queue.drain(inbox) {
      match message {
        :rearm(timer, interval) => set.rearm(timer, interval)
        :disarm(timer) => set.disarm(timer)
        :stop => return
      }
    }

    set.deliver()
  }
}

fn add_poll(edit set: TimerSet, name: Text, interval: Interval) -> TimerId {
  set.add(interval, (_, _) => if tasks.sleep(30ms) is :woke { Polls.finish(name) })
}

fn send_at(start: MonotonicTime, time: Duration, message: Message) {
  expect tasks.sleep(time - clock.since(start)) is :woke and queue.put(inbox, message)
}

test "other tasks rearm and disarm timers while the owner waits or runs a handler" {
  // The order of tasks varies. A sender that woke late would miss the handler that it aims at.
  sim.set_max_delay(0s)
  simulate(only: [], () => timers.scope(set => {
    start = Clock.monotonic()
    sensor = add_poll(edit set, "sensor", 1s)
    gauge = add_poll(edit set, "gauge", 1s)
    _ = tasks.cancel_when(
      () => serve(edit set),
      () => {
        _ = tasks.all(
          // Both come during the sensor's handler, while the gauge's signal is pending.
          () => send_at(start, 1015ms, :disarm(gauge)),
          () => send_at(start, 1015ms, :rearm(sensor, 1h)),

          // The first ends a sleep of an hour, and the last comes while no timer is armed.
          () => send_at(start, 2s, :disarm(sensor)),
          () => send_at(start, 3s, :rearm(gauge, 1s)),
          () => send_at(start, 5500ms, :stop),
        )

        _ = tasks.sleep(forever)
      },
    )
  }))

  expect Polls.names == ["sensor", "gauge", "gauge"]
}
