// Compares a TimerSet with the model over drawn histories.
//
// A history is one flat list of steps. After a `deliver` that finds a signal, the steps that follow
// are taken by the handler, up to the next `finish` or `give_up`. So handlers do all that a loop
// can, and that includes delivering. A tick is a millisecond, since simulated sleeps round up to
// one.
import error
import timers { FakeClock, Signal, Status, TimerId, TimerSet }

import ../src/model { Arming, Model, ModelSignal, ModelTimer, Shift, ShortPeriod, SmallNumber }
import ./journal { Entries, Journal, elapsed, signal_of }

// Picks a timer by counting back from the newest.
type Age = SmallNumber

type Step =
  | add(Arming)
  | rearm(Age, Arming)
  | trigger(Age)
  | disarm(Age)
  | remove(Age)
  | move_clock(Shift)
  | ask_pending(SmallNumber)
  | ask_status(SmallNumber)
  | ask_time
  | wait
  | deliver
  | finish
  | give_up

// What the loop and the handlers share. A timer's number is its position in `ids`.
shared type History {
  steps: List<Step> = [],
  model: Model = Model(),
  ids: List<TimerId> = [],
  live: List<Int> = [],
  // The signal that the model has given up, until a handler claims it.
  owed: ModelSignal? = none,
  has_handler_failed: Bool = false,
}

port Script {
  next() -> Step?
}

History is Script {
  fn next(edit self) -> Step? {
    if @steps.is_empty() { none } else { @steps.remove(0) }
  }
}

with timers, Journal = Entries.new(), Script = History {}

test "a set agrees with the model, whatever its handlers do" (
  first_armings: [Arming; 3],
  steps: List<Step>,
) {
  check_history(first_armings, steps)
}

// Most drawn deliveries find nothing pending. Here time passes before each, so that handlers run.
test "a busy set agrees with the model, whatever its handlers do" (
  first_armings: [Arming; 3],
  turns: List<(ShortPeriod, Step, Step, Bool)>,
) {
  check_history(first_armings, turns.flat_map(((time, first, second, is_failure)) => {
    ending = if is_failure { Step.give_up } else { Step.finish }
    [Step.move_clock(time), :deliver, first, second, ending].list()
  }))
}

fn check_history(first_armings: [Arming], steps: [Step]) {
  Script.steps = first_armings.map(arming => Step.add(arming)) + steps
  timers.scope(set => {
    while not Script.steps.is_empty() { _ = play(edit set) }

    // Every timer that's still armed now expires, so a count that went wrong unseen comes out.
    take_step(edit set, :wait)
    FakeClock.jump(8ms)
    for _ in 0..=Script.live.size { take_step(edit set, :deliver) }
  })
}

// Takes steps up to the next ending, and returns whether that was `give_up`.
fn play(edit set: TimerSet) -> Bool {
  while Script.next() is some(step) {
    if step is :finish | :give_up { return step is :give_up }
    take_step(edit set, step)

    // These don't read the clock, so asking can't hide a call that forgets to.
    for number, timer in Script.ids {
      expect set.has(timer) == Script.live.has(number)
      expect set.is_armed(timer) == Script.model.is_armed(number)
    }
  }

  false
}

fn take_step(edit set: TimerSet, step: Step) {
  match step {
    :add(arming) => {
      number = Script.ids.size
      timer = set.add(
        arming.interval * 1ms,
        (signal, own_set) => handle(edit own_set, number, signal),
        first_delay(arming),
        arming.count,
      )

      expect not Script.ids.has(timer)
      Script.ids.push(timer)
      Script.live.push(number)
      advance_model()
      Script.model.arm(number, arming)
    }
    :rearm(age, arming) => if pick_live(age) is some(number) {
      set.rearm(Script.ids[number], arming.interval * 1ms, first_delay(arming), arming.count)
      advance_model()
      Script.model.arm(number, arming)
    }
    :trigger(age) => {
      // This may be a timer that has been removed.
      number = Script.ids.size - 1 - age
      if Script.model.can_trigger(number) { advance_model() }
      expect set.trigger(Script.ids[number]) == Script.model.trigger(number)
    }
    :disarm(age) => if pick_live(age) is some(number) {
      set.disarm(Script.ids[number])
      Script.model.disarm(number)
    }
    :remove(age) => if pick_live(age) is some(number) {
      set.remove(Script.ids[number])
      Script.model.disarm(number)
      Script.live.retain(other => other != number)
    }
    :move_clock(shift) => FakeClock.jump(shift * 1ms)
    :ask_pending(number) => {
      advance_model()
      expect set.is_pending(Script.ids[number]) == Script.model.is_pending(number)
    }
    :ask_status(number) => {
      advance_model()
      expect set.status(Script.ids[number]) == Script.model.timer(number).map(real_status)
    }
    :ask_time => {
      advance_model()
      expect set.time_to_signal() == Script.model.ticks_to_signal().map(ticks => ticks * 1ms)
    }
    :wait => check_wait(edit set)
    :deliver => check_deliver(edit set)
    :finish | :give_up => panic("play handles the endings")
  }
}

fn check_wait(edit set: TimerSet) {
  is_clock_behind = reading() < Script.model.now
  advance_model()
  (start, delay) = (reading(), Script.model.ticks_to_signal())
  expect set.wait() == if delay is none { :none_armed } else { :pending }
  advance_model()
  expect Script.model.pending.is_empty() == (delay is none)
  expect is_clock_behind or reading() - start == (delay else 0)
}

fn check_deliver(edit set: TimerSet) {
  advance_model()
  expected = Script.model.take_signal()
  Script.owed = expected
  Script.has_handler_failed = false
  delivered = set.deliver() catch failure {
    expect Script.has_handler_failed and failure.status == 503
    return
  }

  expect Script.owed is none and not Script.has_handler_failed
  expect delivered == expected.map(real_signal)
}

fn handle(edit set: TimerSet, number: Int, signal: Signal) {
  expect Script.owed.take().map(real_signal) == signal and signal.timer == Script.ids[number]
  expect set.has(signal.timer) and set.is_armed(signal.timer) != signal.is_last
  is_failure = play(edit set)
  Script.has_handler_failed = is_failure
  if is_failure { fail error.unavailable() }
}

fn real_signal(signal: ModelSignal) -> Signal {
  ModelSignal { number, overrun, earliest_due, latest_due, is_last } = signal
  signal_of(Script.ids[number], overrun, earliest_due * 1ms, latest_due * 1ms, is_last)
}

fn real_status(timer: ModelTimer) -> Status {
  Status {
    interval: timer.interval * 1ms,
    time_to_expiry: if timer.expiries_left == 0 { none } else { timer.left * 1ms },
    expiries_to_come: timer.expiries_left,
  }
}

fn first_delay(arming: Arming) -> Duration? { arming.first_delay.map(ticks => ticks * 1ms) }

// One of the three newest timers that haven't been removed.
fn pick_live(age: Age) -> Int? {
  Script.live.get(Script.live.size - 1 - age) else Script.live.first()
}

fn reading() -> Int { elapsed().ms() }

fn advance_model() { Script.model.advance(reading()) }
