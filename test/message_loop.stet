// Floods the message loop on the real clock. What's checked holds however slow the machine is.
import queue
import tasks
import timers { TimerId }

import ../demo/messages { Inbox, Message, inbox, serve }

const timer_count = 200_000

// Every other timer is gone by the time of its messages, and the closing comes behind them all.
fn carries_out_every_message() {
  timers.scope(set => {
    var ids = List<TimerId>()
    for _ in 0..timer_count {
      ids.push(set.add(1h, (_, _) => {}))
    }

    for index in 0..timer_count by 2 { set.remove(ids[index]) }

    _ = tasks.all(
      () => serve(edit set),
      () => {
        for timer in ids {
          if not queue.put(inbox, :disarm(timer)) or not queue.put(inbox, :rearm(timer, 2h)) {
            panic("a message was refused")
          }
        }

        queue.close(inbox)
      },
    )

    for index in 1..timer_count by 2 {
      if set.status(ids[index])?.interval != 2h { panic("timer {index} missed a message") }
    }
  })
}

// This loop always has a signal and a message waiting, and still has to run handlers and end.
fn ends_under_a_flood() {
  timers.scope(set => {
    set.add(1us, (_, _) => {})
    once = set.add(1h, first_delay: 0s, count: 1, (_, _) => {})
    target = set.add(1h, (_, _) => {})
    tasks.cancel_when(
      () => serve(edit set),
      () => for _ in 0..timer_count { _ = queue.put(inbox, :rearm(target, 1h)) },
    )

    if set.is_armed(once) { panic("the messages starved a timer") }

    _ = tasks.within(
      200ms,
      () => tasks.all(() => serve(edit set), () => while queue.put(inbox, :rearm(target, 1h)) {}),
    )
  })
}

fn main() {
  with Inbox = queue.Queue<Message>.new(8) { carries_out_every_message() }
  with Inbox = queue.Queue<Message>.new(8) { ends_under_a_flood() }
}
