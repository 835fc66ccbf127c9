# timers

Repeating timers for programs that poll sensors or redraw gauges. A timer that expires posts a signal into a pending queue, and its handler runs when your program takes the signal. If the timer expires again first, no second signal is queued. The extra expiries are reported once, as the signal's `overrun`, which stops at 2,147,483,647 (`max_overrun`).

Add it with `stet add PATH/TO/timers acme/timers`, and below its entry in package.stet, write `may use Clock, Timer, tasks`.

```stet
import acme/timers

fn main() {
  timers.scope(set => {
    sensor = set.add(100ms, (signal, _) => {
      Console.print("polling, after missing {signal.overrun}")
      _ = Timer.sleep(250ms)  // This work takes longer than the interval.
    })

    // A handler is given the set, so it can change any timer.
    set.add(650ms, count: 1, (_, own_set) => own_set.disarm(sensor))

    set.run()  // This returns once no timer is armed.
  })
}
```

A timer can have a first delay, and a count of expiries. Its signals say when they were due.

```stet
import acme/timers

// Takes five samples a second apart, starting at once.
fn main() {
  start = Clock.monotonic()
  timers.scope(set => {
    set.add(1s, first_delay: 0s, count: 5, (signal, _) => {
      Console.print("the sample for {(signal.latest_due - start).seconds()}s")
      if signal.is_last { Console.print("done") }
    })

    set.run()
  })
}
```

demo/main.stet is a longer example, whose handlers share state.

| Call | What it does |
|-|-|
| `timers.scope(set => …)` | Makes a `TimerSet` that lasts for the call. Handlers use the providers that surround it. |
| `set.add(interval, handler, first_delay: …, count: …)` | Adds an armed timer, and returns its `TimerId`. Without a first delay, that's the interval. Without a count, it repeats forever. |
| `set.rearm(timer, interval, first_delay: …, count: …)` | Restarts a timer from now, armed or not, and replaces all three settings. A pending signal stays, with its overruns, its due times and its place in the queue. Later expiries add to it, and those that it already holds don't use up the new count. |
| `set.trigger(timer)` | Makes a timer expire once more, now, and keeps its beat. It returns false, and does nothing, if the timer isn't armed, isn't in the set or has a count. |
| `set.disarm(timer)` | Stops a timer, and withdraws its pending signal. |
| `set.remove(timer)` | Disarms a timer for good, and frees its handler. |
| `set.deliver()` | Runs the handler of the oldest pending signal, and returns the signal, or none if there isn't one. |
| `set.wait()` | Sleeps, and returns `:pending`, `:none_armed` or, on a cancel or a deadline, `:interrupted`. |
| `set.run()` | Waits and delivers until no timer is armed, a handler fails or the wait is interrupted. |
| `set.time_to_signal()` | Says how long you can sleep, if you do your own waiting. |
| `set.has(timer)`, `is_armed`, `is_pending` | Say what state a timer is in. |
| `set.status(timer)` | Gives an armed timer's `interval`, its `time_to_expiry` (none if it has run out) and its `expiries_to_come` (none if there's no limit). Any other timer gives none. |

| A signal's field | What it says |
|-|-|
| `timer` | Whose signal it is. |
| `overrun` | How many expiries it stands for, minus one, up to the cap. |
| `earliest_due`, `latest_due` | When the first and the last of those were due, by `Clock.monotonic`. They cover expiries from before a rearm, and those beyond the cap. |
| `is_last` | That the timer had no expiry to come when the signal was taken. So a rearm can make a pending signal no longer the last. |

- Time comes from `Clock.monotonic`, so setting the date doesn't affect a timer.
- If that clock goes back, the set's time stands still until the clock passes the latest time that the set has read. Every timer is late by that much, even one that's added or rearmed meanwhile: after a jump back of a minute, a new timer of 100ms first expires in 60.1s. A signal that was pending stays pending, and a time that the clock showed only between two readings doesn't count.
- With a first delay of `0s`, or a trigger that returns true, the timer has expired when the call returns, whatever the clock does. Its signal goes behind all that are pending, unless it already has one, which gains an overrun.
- A triggered expiry is an extra one, due at the set's time. The regular expiries all come when they would have, so triggers don't undo staggering. A timer with a count refuses a trigger, since it never expires more often than that count.
- Missed expiries use up a count too, so if you fall behind, a handler runs fewer times than that. A timer that has run out is armed until its last signal is taken. Then it stays in the set, until you rearm or remove it.
- An interval has to be above zero, a first delay zero or more, and a count one or more, and `rearm`, `disarm` and `remove` need a timer that the set has. Anything else panics, so check outside input with `timers.Interval.of`, `FirstDelay.of`, `Count.of` or `set.has`. Deal with a refusal first, as in `count: timers.Count.of(n) else fail …`, since passing none is the same as leaving the argument out.
- A handler may do I/O and wait. It may fail with an `error.Error`, as in `io.read(path) catch e { fail e.error() }`. That passes out of `deliver` or `run`, and you can call them again.
- `wait` sleeps for the time that's left, and then reads the clock again. So a jump of 2 hours doesn't wake a wait for an hourly timer, and while the clock is stalled or behind, it wakes over and over.
- One task owns a set. Its loop and its handlers can change timers at any time, and other tasks have to send it a message. The next section has a loop for that.
- Adding a timer, triggering one or delivering a signal takes about a microsecond with a million timers, however many ticks were missed.

## Changing timers from other tasks

Copy `serve`, with its messages and its inbox, and call it in place of `run`. It races `wait` against the inbox, since racing `run` would cancel a handler's I/O.

```stet
import queue
import tasks
import acme/timers { Interval, TimerId, TimerSet }

pub type Message = rearm(TimerId, Interval) | disarm(TimerId) | stop

pub shared port Inbox = queue.Queue<Message> { handle }

pub fn inbox(take request: queue.Request<Message>) -> queue.Response<Message> {
  Inbox.handle(request)
}

// Runs handlers and carries out messages until it's told to stop, the inbox is closed, a handler
// fails, or the task is canceled or reaches its deadline.
pub fn serve(edit set: TimerSet) {
  loop {
    // Only the wait is in the race, so a message never cancels a handler.
    _ = tasks.race(
      () => if set.wait() is :none_armed { _ = tasks.sleep(forever) },
      () => queue.wait_for_item(inbox),
    )

    // The race's results don't show a cancel or a deadline, since it cancels its own loser too.
    if tasks.is_canceled() { return }

    loop {
      match queue.try_pop(inbox) {
        // A sender can't know whether its timer will still be in the set when the message arrives.
        :ok(:rearm(timer, interval)) => if set.has(timer) { set.rearm(timer, interval) }
        :ok(:disarm(timer)) => if set.has(timer) { set.disarm(timer) }
        :ok(:stop) => return
        :done => return  // The inbox is closed, and has no message left.
        :not_yet => break
      }
    }

    set.deliver()
  }
}

// Speeds the sensor up after a second, and stops the loop half a second later.
fn control(sensor: TimerId) {
  if tasks.sleep(1s) is :woke { _ = queue.put(inbox, :rearm(sensor, 200ms)) }
  if tasks.sleep(500ms) is :woke { _ = queue.put(inbox, :stop) }
}

fn main() {
  with Inbox = queue.Queue<Message>.new(8) {
    start = Clock.monotonic()
    timers.scope(set => {
      sensor = set.add(400ms, (signal, _) => {
        Console.print("the poll for {(signal.latest_due - start).ms()}ms")
      })

      _ = tasks.all(() => serve(edit set), () => control(sensor))
    })
  }
}
```

`serve` sleeps when it has nothing to do, and unlike `run`, it carries on when no timer is armed. It carries out messages in order, between handlers, and passes over any that's about a timer that the set doesn't have. It returns:

- **On a cancel or a deadline.** That cuts short the waits of a handler that's running, and no other handler starts.
- **At `:stop`, or once the inbox is closed.** A handler that's running finishes, the messages that were sent earlier are carried out, and no other handler starts.

A handler's failure passes out of it too. However it ends, it leaves the timers and their pending signals as they are, and any message that it didn't reach stays in the inbox.

## Testing your loop

A test that says `with timers` gets a fake `Clock`, which it steers with `FakeClock.jump(by)` (back, if `by` is negative), `stall()`, `run_backward()` and `resume()`. Sleeps and deadlines keep to the test's simulated time whatever that clock shows, so `wait` only notices a jump when its sleep ends.

```stet
import tasks
import acme/timers { FakeClock }

test "a jump is one signal, and going back is none" with timers {
  timers.scope(set => {
    set.add(100ms, (_, _) => {})
    FakeClock.jump(550ms)
    expect set.deliver()?.overrun == 4

    FakeClock.run_backward()
    expect tasks.within(10s, () => set.wait()) is :cut_short(:interrupted)
    expect set.deliver() is none
  })
}
```

Simulated time has two limits, and either can fail the test of a sound loop:

- **A sleep is rounded up to a whole millisecond.** So an idle loop reports overrun 3 for an interval of 250us. Test with intervals of whole milliseconds, or call `FakeClock.jump(250us)` and then `deliver`, with no wait.
- **A test fails after 5 million waits.** While the clock is stalled or behind, `wait` sleeps for the time that's left, over and over, so a stall 1ms before an expiry uses them up in 83 minutes. Stall further from the expiry or for less time, or begin the test with `set_time_limit(120s)`, which lifts this limit. A loop that always has a signal pending and never sleeps, as when a handler always triggers its own timer, uses them up in about a second. Have that handler sleep for 1ms, or stop triggering after a few rounds.

## What's proved

These are proved of a `TimerSet`'s own calls (timers.stet), and of any sequence of them (proved.stet), for any timers and any readings of the clock.

Expiries:
- The set's time is the latest time that it has read from `Clock.monotonic`. Nothing expires until the clock passes that, except by a trigger or a first delay of zero.
- A timer expires after its first delay and then at whole intervals, by the set's time, however late its signals are taken. With a first delay of zero, it expires during the call.
- `trigger` returns true exactly for an armed timer of the set that has no count. It then adds one expiry, due at the set's time, and moves no regular expiry. When it returns false, it changes nothing.
- Once a timer is armed with a count, it never expires more often than that, even if you try to trigger it. Unless you rearm, disarm or remove it, it's armed until its last signal is taken. By then its signals account for exactly that count, unless one was at the cap. Expiries that were still pending from before a rearm come on top of the count.

Signals:
- A timer has at most one pending signal, and has one exactly when it has expired since its last delivery or disarming.
- A signal's overrun is those expiries minus one, up to the cap, and taking the signal resets them. Rearming keeps them.
- A signal's due times are those of its earliest and latest expiries, even across a rearm or beyond the cap. Each is either the time of a trigger, or the time of an arming plus its first delay plus whole intervals. No due time is later than the set's time.
- A signal is the last exactly when no expiry is to come.
- Disarming withdraws the signal, and the timer gives no other until it's rearmed. A removed timer never comes back.

The queue:
- `deliver` takes the oldest pending signal, and returns none only if there isn't one.
- A signal that's posted by a trigger or a first delay of zero goes behind all that are pending. One that's already pending keeps its place when its timer is triggered or rearmed.
- No timer starves another. Once a signal is pending, only the timers that were pending too can go before it, and each just once, however often they're triggered or rearmed.
- Adding, rearming, triggering, disarming or removing a timer, or taking its signal, changes no other timer. Every armed timer has a handler, and keeps the one that it was added with.

Asking and waiting:
- `status` answers exactly for the armed timers, with the interval, the time to the next expiry and what's left of the count.
- `time_to_signal` is exactly how far the clock has to get beyond the set's time for a signal to be pending.
- `wait` returns `:pending` only if a signal is pending, `:none_armed` exactly when no timer is armed, and `:interrupted` exactly when a sleep was cut short.
- `wait` sleeps before it returns `:pending`, if only for 0s, and stops at the first sleep that's cut short. Each of its sleeps has an end, and is no longer than `time_to_signal`.
- `run` waits before each delivery, and delivers only if that wait returned `:pending`. Unless it fails, it returns only when no timer is armed or a sleep was cut short.

One thing is proved of the message loop (demo/messages.stet): it only rearms or disarms a timer that the set has, so no message makes those calls panic.

The proofs are about calls that return or fail, so they don't say that `wait` ever returns. Nor do they look inside a handler, though they cover each call that it makes on the set.

**Checked at run time, on every call:** that an interval is above zero, a first delay isn't negative and a count is one or more, and that `rearm`, `disarm` and `remove` are given a timer that the set has.

**Only tested:**
- That `deliver` runs the signal's own handler, once, passes on its failure, and makes no other change to the timers.
- That a handler runs only on delivery, and not during a trigger or an arming with a first delay of zero.
- That `wait` sleeps for the time that's left and doesn't spin, that it returns as soon as it wakes to a pending signal, and that its sleep gives other tasks a turn.
- That `run` delivers after every such wait, passes on a failure, and does nothing else.
- That `scope` starts a set empty and from the present, and that no two sets share an id.
- All else about the message loop: when it returns, that it sleeps when it's idle, that it carries out messages in order, and that none cuts a handler short. That includes drawn runs, in varied orders of tasks.
- The fake clock, the limits of simulated time, and the four examples above.

A `TimerSet` is also compared with a model that counts every tick, over drawn histories in which the clock jumps both ways, timers have first delays and counts, and handlers add, rearm, trigger, disarm, remove, wait, deliver and fail.
