import clock
import sim
import system { FakeLog, FakeStdout }

// Handlers record here that they got to the end of their work.
port Polls {
  finish(name: Text)
}

shared type Journal { names: List<Text> = [] }

Journal is Polls {
  fn finish(edit self, name: Text) { @names.push(name) }
}

with timers, Polls = Journal {}, Inbox = queue.Queue<Message>.new(8)

fn add_poll(edit set: TimerSet, name: Text, interval: Interval) -> TimerId {
  set.add(interval, (_, _) => if tasks.sleep(30ms) is :woke { Polls.finish(name) })
}

fn send_at(start: MonotonicTime, time: Duration, message: Message) {
  expect tasks.sleep(time - clock.since(start)) is :woke and queue.put(inbox, message)
}

test "other tasks rearm and disarm timers while the owner waits or runs a handler" {
  // The order of tasks varies. A sender that woke late would miss the handler that it aims at.
  sim.set_max_delay(0s)
  simulate(only: [], () => timers.scope(set => {
    start = Clock.monotonic()
    sensor = add_poll(edit set, "sensor", 1s)
    gauge = add_poll(edit set, "gauge", 1s)
    _ = tasks.cancel_when(
      () => serve(edit set),
      () => {
        _ = tasks.all(
          // Both come during the sensor's handler, while the gauge's signal is pending.
          () => send_at(start, 1015ms, :disarm(gauge)),
          () => send_at(start, 1015ms, :rearm(sensor, 1h)),

          // The first ends a sleep of an hour, and the last comes while no timer is armed.
          () => send_at(start, 2s, :disarm(sensor)),
          () => send_at(start, 3s, :rearm(gauge, 1s)),
          () => send_at(start, 5500ms, :stop),
        )

        _ = tasks.sleep(forever)
      },
    )
  }))

  expect Polls.names == ["sensor", "gauge", "gauge"]
}

test "the example speeds its sensor up, and then stops" {
  var stdout = FakeStdout.new()
  code = with Console = edit stdout, Log = FakeLog.new() { main() }
  expect code == 0
  expect stdout.out.utf8_lossy().lines()
    == ["the poll for 400ms", "the poll for 800ms", "the poll for 1200ms", "the poll for 1400ms"]
}
