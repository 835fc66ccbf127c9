// Helpers for testing the message loop of demo/messages.stet.
import error
import queue
import sim
import tasks
import timers { Interval, Signal, TimerId, TimerSet }

import /demo/messages { Message, inbox, serve }
import ../journal { elapsed, sleep_until, work }

// Calls `body` with a new set. The order of tasks varies, but no task wakes late, so times are
// exact.
pub fn in_any_order(body: scope fn(edit TimerSet) fails error.Error) {
  sim.set_max_delay(0s)
  simulate(only: [], () => timers.scope(set => body(edit set)))
}

// A handler's work, which must never start once the loop has been told to end.
pub fn poll(name: Text, signal: Signal, length: Duration) {
  expect not tasks.is_canceled() and not Dismissed.is_raised()
  work(name, signal, length)
}

pub fn add_poll(
  edit set: TimerSet,
  name: Text,
  interval: Interval,
  length: Duration = 30ms,
) -> TimerId {
  set.add(interval, (signal, _) => poll(name, signal, length))
}

pub fn send_at(time: Duration, message: Message) {
  sleep_until(time)
  expect queue.put(inbox, message)
}

// The ways for another task to end the loop through its inbox.
pub type Dismissal = stop | close

// Raised once another task has done either.
pub shared port Dismissed = Flag

pub port type Flag { is_up: Bool = false }

pub fn Flag.new() -> Flag { Flag {} }

pub fn Flag.raise(edit self) { @is_up = true }

pub fn Flag.is_raised(self) -> Bool { @is_up }

pub fn dismiss_at(time: Duration, dismissal: Dismissal) {
  sleep_until(time)
  match dismissal {
    :stop => expect queue.put(inbox, :stop)
    :close => queue.close(inbox)
  }

  Dismissed.raise()
}

pub type Interruption = deadline | cancel

pub fn serve_until(edit set: TimerSet, time: Duration, interruption: Interruption) {
  match interruption {
    :deadline => _ = tasks.within(time - elapsed(), () => serve(edit set))
    :cancel => tasks.cancel_when(() => serve(edit set), () => sleep_until(time))
  }
}
