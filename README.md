# timers

This Stet package gives a program repeating timers that report how many ticks it missed while it was busy. It suits work such as polling a sensor or redrawing a gauge. A timer can start after a delay of its own, stop after a count of expiries, or be triggered to expire once more right now, as for a Refresh button.

Timers live in a *set*. When one expires, it posts a *signal* into the set's pending queue, and its *handler* runs when your program takes that signal. If the timer expires again first, no second signal is queued. The extra expiries are reported once, as the signal's *overrun*.

## Getting started

In your program's folder, run `stet add PATH/TO/timers acme/timers`. Below the entry that this adds to package.stet, write `may use Clock, Timer, tasks`. Then put this in src/main.stet, and run it with `stet run`.

```stet
import acme/timers

fn main() {
  timers.scope(set => {
    sensor = set.add(100ms, (signal, _) => {
      Console.print("polling, after missing {signal.overrun}")
      _ = Timer.sleep(250ms)  // This work takes longer than the interval.
    })

    // A handler is given the set, so it can change any timer.
    set.add(650ms, count: 1, (_, own_set) => own_set.disarm(sensor))

    set.run()  // This returns once no timer is armed.
  })
}
```

Each poll takes longer than the interval, so the later ones hear what they missed. On a machine that isn't busy, it prints:

```text
polling, after missing 0
polling, after missing 1
polling, after missing 2
```

The next example gives a timer a first delay and a count, and reads when each signal was due.

```stet
import acme/timers

// Takes five samples a second apart, starting at once.
fn main() {
  start = Clock.monotonic()
  timers.scope(set => {
    set.add(1s, first_delay: 0s, count: 5, (signal, _) => {
      Console.print("the sample for {(signal.latest_due - start).seconds()}s")
      if signal.is_last { Console.print("done") }
    })

    set.run()
  })
}
```

For a longer example, whose handlers share state, run `stet run demo/main.stet` in this folder.

## The calls

| Call | What it does |
|-|-|
| `timers.scope(set => …)` | Makes a `TimerSet` that lasts for the call. Handlers use the providers that surround it. |
| `set.add(interval, handler, first_delay: …, count: …)` | Adds an armed timer, and returns its `TimerId`. Without a first delay, that's the interval. Without a count, it repeats forever. |
| `set.rearm(timer, interval, first_delay: …, count: …)` | Restarts a timer from now, armed or not, and replaces all three settings. |
| `set.trigger(timer)` | Makes a timer expire once more, now. It returns false, and does nothing, if the timer isn't armed, isn't in the set or has a count. |
| `set.disarm(timer)` | Stops a timer, and withdraws its pending signal. |
| `set.remove(timer)` | Disarms a timer for good, and frees its handler. |
| `set.deliver()` | Runs the handler of the oldest pending signal, and returns the signal, or none if there isn't one. |
| `set.wait()` | Sleeps, and returns `:pending`, `:none_armed` or, on a cancel or a deadline, `:interrupted`. |
| `set.run()` | Waits and delivers until no timer is armed, a handler fails or the wait is interrupted. |
| `set.time_to_signal()` | Says how long you can sleep, if you do your own waiting. |
| `set.has(timer)`, `is_armed`, `is_pending` | Say what state a timer is in. |
| `set.status(timer)` | Gives an armed timer's `interval`, its `time_to_expiry` (none if it has run out) and its `expiries_to_come` (none if there's no limit). Any other timer gives none. |

| A signal's field | What it says |
|-|-|
| `timer` | Whose signal it is. |
| `overrun` | How many expiries it stands for, minus one. It stops at a cap of 2,147,483,647, which is `timers.max_overrun`. |
| `earliest_due`, `latest_due` | When the first and the last of those were due, by `Clock.monotonic`. They cover expiries from before a rearm, and those beyond the cap. |
| `is_last` | That the timer had no expiry to come when the signal was taken. |

## How timers behave

### The clock

A set reads `Clock.monotonic`, so setting the date doesn't affect a timer. *The set's time* is the latest time that it has read there, and that's what "now" means in every call. A time that the clock showed only between two readings doesn't count.

If the clock goes back, the set's time stands still until the clock has passed it again. A signal that was pending stays pending. Every timer is late by the time that was lost, even one that's added or rearmed meanwhile. So after a jump back of a minute, a new timer of 100ms first expires in 60.1s.

`wait` sleeps for the time that's left, and then reads the clock again. So a jump of 2 hours doesn't wake a wait for an hourly timer, and while the clock is stalled or behind, it wakes over and over.

### Counts

Missed expiries use up a count too, so if you fall behind, a handler runs fewer times than that. A timer that has run out is armed until its last signal is taken. Then it stays in the set, until you rearm or remove it.

### Triggers, and a first delay of zero

With a trigger that returns true, or a first delay of `0s`, the timer has expired when the call returns, whatever the clock does. Its signal goes behind all that are pending. If it already has one, that keeps its place and gains an overrun.

A triggered expiry is an extra one, due at the set's time. The regular expiries all come when they would have, so triggers don't undo staggering. A timer with a count refuses a trigger, since it never expires more often than that count.

### Rearming

A pending signal survives a rearm, with its overruns, its due times and its place in the queue. Later expiries add to it, so it may no longer be the last. Those that it already holds don't use up the new count.

### Handlers

A handler may do I/O and wait. It may fail with an `error.Error`, as in `io.read(path) catch e { fail e.error() }`. That passes out of `deliver` or `run`, and you can call them again.

One task owns a set. Its loop and its handlers can change timers at any time, and other tasks have to send it a message. The next section has a loop for that.

### Bad input

An interval has to be above zero, a first delay zero or more, and a count one or more. `rearm`, `disarm` and `remove` need a timer that the set has. Anything else panics.

So check outside input with `timers.Interval.of`, `FirstDelay.of`, `Count.of` or `set.has`. Deal with a refusal first, as in `count: timers.Count.of(n) else fail …`, since passing none is the same as leaving the argument out.

### Speed

Measured with a million timers, a call took 0.3us to 0.6us when the timers were used in order. A trigger or a delivery in scattered order took up to 1.9us. It makes no difference how many ticks were missed.

## Changing timers from other tasks

Copy `serve`, with its messages and its inbox, and call it in place of `run`. It races `wait` against the inbox, since racing `run` would cancel a handler's I/O.

```stet
import queue
import tasks
import acme/timers { Interval, TimerId, TimerSet }

pub type Message = rearm(TimerId, Interval) | disarm(TimerId) | stop

pub shared port Inbox = queue.Queue<Message> { handle }

pub fn inbox(take request: queue.Request<Message>) -> queue.Response<Message> {
  Inbox.handle(request)
}

// Runs handlers and carries out messages until it's told to stop, the inbox is closed, a handler
// fails, or the task is canceled or reaches its deadline.
pub fn serve(edit set: TimerSet) {
  loop {
    // Only the wait is in the race, so a message never cancels a handler.
    _ = tasks.race(
      () => if set.wait() is :none_armed { _ = tasks.sleep(forever) },
      () => queue.wait_for_item(inbox),
    )

    // The race's results don't show a cancel or a deadline, since it cancels its own loser too.
    if tasks.is_canceled() { return }

    loop {
      match queue.try_pop(inbox) {
        // A sender can't know whether its timer will still be in the set when the message arrives.
        :ok(:rearm(timer, interval)) => if set.has(timer) { set.rearm(timer, interval) }
        :ok(:disarm(timer)) => if set.has(timer) { set.disarm(timer) }
        :ok(:stop) => return
        :done => return  // The inbox is closed, and has no message left.
        :not_yet => break
      }
    }

    set.deliver()
  }
}

// Speeds the sensor up after a second, and stops the loop half a second later.
fn control(sensor: TimerId) {
  if tasks.sleep(1s) is :woke { _ = queue.put(inbox, :rearm(sensor, 200ms)) }
  if tasks.sleep(500ms) is :woke { _ = queue.put(inbox, :stop) }
}

fn main() {
  with Inbox = queue.Queue<Message>.new(8) {
    start = Clock.monotonic()
    timers.scope(set => {
      sensor = set.add(400ms, (signal, _) => {
        Console.print("the poll for {(signal.latest_due - start).ms()}ms")
      })

      _ = tasks.all(() => serve(edit set), () => control(sensor))
    })
  }
}
```

`serve` sleeps when it has nothing to do, and unlike `run`, it carries on when no timer is armed. It carries out messages in order, between handlers, and passes over any that's about a timer that the set doesn't have. It returns:

- **On a cancel or a deadline.** That cuts short the waits of a handler that's running, and no other handler starts.
- **At `:stop`, or once the inbox is closed.** A handler that's running finishes, the messages that were sent earlier are carried out, and no other handler starts.

A handler's failure passes out of it too. However it ends, it leaves the timers and their pending signals as they are, and any message that it didn't reach stays in the inbox.

## Testing your loop

A test that says `with timers` gets a fake `Clock`, which it steers with `FakeClock.jump(by)` (back, if `by` is negative), `stall()`, `run_backward()` and `resume()`. Sleeps and deadlines keep to the test's simulated time whatever that clock shows, so `wait` only notices a jump when its sleep ends.

```stet
import tasks
import acme/timers { FakeClock }

test "a jump is one signal, and going back is none" with timers {
  timers.scope(set => {
    set.add(100ms, (_, _) => {})
    FakeClock.jump(550ms)
    expect set.deliver()?.overrun == 4

    FakeClock.run_backward()
    expect tasks.within(10s, () => set.wait()) is :cut_short(:interrupted)
    expect set.deliver() is none
  })
}
```

Simulated time has two limits, and either can fail the test of a sound loop:

- **A sleep is rounded up to a whole millisecond.** So an idle loop reports overrun 3 for an interval of 250us. Test with intervals of whole milliseconds, or call `FakeClock.jump(250us)` and then `deliver`, with no wait.
- **A test fails after 5 million waits.** While the clock is stalled or behind, `wait` sleeps for the time that's left, over and over, so a stall 1ms before an expiry uses them up in 83 minutes. Stall further from the expiry or for less time, or begin the test with `set_time_limit(120s)`, which lifts this limit. A loop that always has a signal pending and never sleeps, as when a handler always triggers its own timer, uses them up in about a second. Have that handler sleep for 1ms, or stop triggering after a few rounds.

## What's proved

These promises are proved for any timers, any sequence of calls and any readings of the clock.

1. **No tick is lost or reported twice.** A timer has at most one pending signal. Its overrun is the expiries since the timer's last delivery or disarming, minus one, up to the cap.
2. **A timer is never early and never drifts.** By the set's time, it expires after its first delay and then at whole intervals, however late you take its signals. A trigger adds one expiry and moves no other.
3. **A clock that stalls or runs backward never makes a timer expire.**
4. **A disarmed timer is silent** until you rearm it, even if its signal was pending. A removed one never comes back.
5. **A count is exact.** A timer never expires more often than the count that it was armed with. If you leave it alone, its signals account for all of that count, unless one was at the cap.
6. **No timer starves another.** Signals come in the order that they were posted, however often you trigger or rearm.
7. **`run` doesn't give up early or miss a cancel.** Unless it fails, it returns only when no timer is armed or a sleep was cut short, and it checks for that before each delivery.

It's also proved that a signal's due times and `is_last` are as the tables above say, and so are the answers of `trigger`, `status`, `time_to_signal` and `wait`. Changing one timer, or taking its signal, changes no other, and a timer keeps the handler that it was added with. `wait` never asks to sleep for longer than the time to the next signal. In the message loop, no message makes `rearm` or `disarm` panic. For the exact words, run `stet prove --list-claims` in this folder, or read timers.stet and proved.stet.

The proofs are about calls that return or fail, so they don't say that `wait` ever returns. Nor do they look inside a handler, though they cover each call that it makes on the set. The rules under "Bad input" are checked on every call, as the program runs.

## What's only tested

- `deliver` runs the signal's own handler, once, passes on its failure, and makes no other change to the timers. No other call runs a handler, except through `deliver`.
- `wait` doesn't spin, returns as soon as it wakes to a pending signal, and gives other tasks a turn.
- `run` delivers after every wait that finds a signal, passes on a failure, and does nothing else.
- `scope` starts a set empty and from the present, and no two sets share an id.
- The message loop returns when it should, sleeps when it's idle, carries out messages in order, and lets none cut a handler short.
- The fake clock, the limits of simulated time and the four examples work as described above.

The tests also compare a set with a slow model that counts every tick, over drawn histories in which the clock jumps both ways and handlers change timers, wait, deliver and fail. To run them all, use `stet test --scripts`. AGENTS.md says where each kind of test is.
