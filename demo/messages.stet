// Other tasks change a set's timers by sending messages to the task that owns it.
//
// README.md shows this file from its imports on, and test/readme.sh checks that the two agree.

must only panic explicitly

import queue
import tasks
import timers { Interval, TimerId, TimerSet }

pub type Message = rearm(TimerId, Interval) | disarm(TimerId) | stop

pub shared port Inbox = queue.Queue<Message> { handle }

pub fn inbox(take request: queue.Request<Message>) -> queue.Response<Message> {
  Inbox.handle(request)
}

// Runs handlers and carries out messages until it's told to stop, the inbox is closed, a handler
// fails, or the task is canceled or reaches its deadline.
pub fn serve(edit set: TimerSet) {
  loop {
    // Only the wait is in the race, so a message never cancels a handler.
    _ = tasks.race(
      () => if set.wait() is :none_armed { _ = tasks.sleep(forever) },
      () => queue.wait_for_item(inbox),
    )

    // The race's results don't show a cancel or a deadline, since it cancels its own loser too.
    if tasks.is_canceled() { return }

    loop {
      match queue.try_pop(inbox) {
        // A sender can't know whether its timer will still be in the set when the message arrives.
        :ok(:rearm(timer, interval)) => if set.has(timer) { set.rearm(timer, interval) }
        :ok(:disarm(timer)) => if set.has(timer) { set.disarm(timer) }
        :ok(:stop) => return
        :done => return  // The inbox is closed, and has no message left.
        :not_yet => break
      }
    }

    set.deliver()
  }
}

// Speeds the sensor up after a second, and stops the loop half a second later.
fn control(sensor: TimerId) {
  if tasks.sleep(1s) is :woke { _ = queue.put(inbox, :rearm(sensor, 200ms)) }
  if tasks.sleep(500ms) is :woke { _ = queue.put(inbox, :stop) }
}

fn main() {
  with Inbox = queue.Queue<Message>.new(8) {
    start = Clock.monotonic()
    timers.scope(set => {
      sensor = set.add(400ms, (signal, _) => {
        Console.print("the poll for {(signal.latest_due - start).ms()}ms")
      })

      _ = tasks.all(() => serve(edit set), () => control(sensor))
    })
  }
}
