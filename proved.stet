// Laws about whole histories of a TimerSet. This file is only here for its proofs.
//
// A delivery is a `take_signal`, followed by whatever steps its handler takes. So a list of steps
// covers handlers that change timers, deliver or fail. The clock may give any reading at any step.
//
// Each law is a `pub` function. Its comment and its claims say what holds, and its body takes the
// steps and watches.
import ./timers { Count, FirstDelay, Handler, Interval, Signal, TimerId, TimerSet, max_overrun }
import ./src/countdown { Countdown, Plan }

pub type Step =
  | add(Interval, FirstDelay?, Count?)
  | rearm(TimerId, Interval, FirstDelay?, Count?)
  | trigger(TimerId)
  | disarm(TimerId)
  | remove(TimerId)
  | ask_pending(TimerId)
  | ask_status(TimerId)
  | ask_time
  | wait
  | take_signal

// A disarmed timer is never heard from, whatever else happens, until it's armed again.
pub fn is_heard_after_disarming(
  edit set: TimerSet,
  timer: TimerId,
  steps: [Step],
  take handler: Handler,
) -> Bool {
  require set.has(timer)

  claim not result

  set.disarm(timer)
  for step in steps {
    invariant set.has_issued(timer) and set.countdown(timer) is none

    if step is :rearm(armed, ..) and armed == timer { break }
    if apply(edit set, step, handler)?.timer == timer { return true }
  }

  false
}

// A removed timer never comes back, even as one that's added later.
pub fn is_heard_after_removing(
  edit set: TimerSet,
  timer: TimerId,
  steps: [Step],
  take handler: Handler,
) -> Bool {
  require set.has(timer)

  claim not result and not set.has(timer)

  set.remove(timer)
  for step in steps {
    invariant set.has_issued(timer) and not set.has(timer)

    if apply(edit set, step, handler)?.timer == timer { return true }
  }

  false
}

// A clock that makes no progress never makes a timer expire, so each signal has some other cause.
pub fn count_signals_without_progress(
  edit set: TimerSet,
  timer: TimerId,
  steps: [Step],
  take handler: Handler,
) -> Int {
  claim if has_no_progress(old set) { result <= other_causes(old set, timer, steps) }

  var heard = 0
  for at, step in steps {
    invariant every reading: MonotonicTime {
      set.time_after(reading) == max(set.now(), (old set).time_after(reading))
    }

    invariant if has_no_progress(old set) {
      set.now() == (old set).now()
        and heard + pending_signals(set, timer) <= other_causes(old set, timer, steps[..at])
    }

    if apply(edit set, step, handler)?.timer == timer { heard += 1 }
  }

  heard
}

// What can give a timer a signal without the clock: the one that's already pending, each first
// delay of zero and each trigger. An `add` counts since it may be the one that makes this timer.
spec fn other_causes(start: TimerSet, timer: TimerId, steps: [Step]) -> Int {
  pending_signals(start, timer) + steps.count(
    step => step is :add(_, 0s, _)
      or (step is :rearm(armed, _, 0s, _) and armed == timer)
      or step == :trigger(timer)
  )
}

spec fn pending_signals(set: TimerSet, timer: TimerId) -> Int { min(set.unreported(timer), 1) }

// No reading so far has been later than the set's time at the start.
spec fn has_no_progress(start: TimerSet) -> Bool {
  every Clock.monotonic() returned reading { start.time_after(reading) == start.now() }
}

// No tick is lost or reported twice. A timer's signals, with the one that's pending, account for
// exactly its regular expiries and its triggers, unless one was at the cap.
pub fn tally_timer(
  edit set: TimerSet,
  timer: TimerId,
  interval: Interval,
  first_delay: FirstDelay?,
  count: Count?,
  steps: [Step],
  take handler: Handler,
) -> Tally {
  require set.has(timer)

  spec plan = timers.plan_of(interval, first_delay, count)

  claim result.has_reached_cap
    or any Clock.monotonic() returned start {
      result.ticks + set.unreported(timer)
        == expiries_due(plan, set.now() - (old set).time_after(start), result.triggers)
    }

  arm_and_tally(edit set, timer, interval, first_delay, count, steps, handler)
}

// A timer with a count gives that many ticks and then stops, however often it's triggered.
pub fn tally_counted_timer(
  edit set: TimerSet,
  timer: TimerId,
  interval: Interval,
  first_delay: FirstDelay?,
  count: Count,
  steps: [Step],
  take handler: Handler,
) -> Tally {
  require set.has(timer)

  // It never gives more.
  claim result.ticks + set.unreported(timer) <= count

  // It's armed until its last signal.
  claim set.is_armed(timer) != result.has_heard_last

  // The last signal is the one that completes the count, unless one was at the cap.
  claim result.has_reached_cap or result.has_heard_last == (result.ticks == count)

  arm_and_tally(edit set, timer, interval, first_delay, count, steps, handler)
}

// What was seen of one timer.
pub data Tally {
  // Each of its signals adds one, plus its overrun.
  ticks: Int = 0,
  // The calls of `trigger` on it, whatever they returned.
  triggers: Int = 0,
  has_reached_cap: Bool = false,
  has_heard_last: Bool = false,
}

// Arms a timer afresh, and tallies it until a step would rearm, disarm or remove it.
fn arm_and_tally(
  edit set: TimerSet,
  timer: TimerId,
  interval: Interval,
  first_delay: FirstDelay?,
  count: Count?,
  steps: [Step],
  take handler: Handler,
) -> Tally {
  require set.has(timer)

  spec plan = timers.plan_of(interval, first_delay, count)

  claim any Clock.monotonic() returned start {
    result.is_right(set, timer, plan, (old set).time_after(start))
  }

  set.disarm(timer)
  set.rearm(timer, interval, first_delay, count)
  spec armed_at = set.now()
  var tally = Tally {}
  for step in steps {
    // So `add` can't restart this timer. Without this, the proof needs a long search.
    invariant set.has_issued(timer)
    invariant tally.is_right(set, timer, plan, armed_at)

    if step is :rearm(changed, ..) | :disarm(changed) | :remove(changed) and changed == timer {
      break
    }

    if step == :trigger(timer) { tally.triggers += 1 }
    if apply(edit set, step, handler) is some(signal) and signal.timer == timer {
      tally.ticks += signal.overrun + 1
      tally.has_heard_last = signal.is_last
      if signal.overrun == max_overrun { tally.has_reached_cap = true }
    }
  }

  tally
}

// Whether this agrees with the set, about a timer that has been left to its plan since `armed_at`.
spec fn Tally.is_right(self, set: TimerSet, timer: TimerId, plan: Plan, armed_at: Int) -> Bool {
  due = expiries_due(plan, set.now() - armed_at, @triggers)
  accounted_for = @ticks + set.unreported(timer)
  accounted_for <= due
    and (@has_reached_cap or accounted_for == due)
    and match set.countdown(timer) {
      some(countdown) =>
        not @has_heard_last and countdown.armed_at == armed_at and countdown.plan == plan
      none => @has_heard_last and due == plan.count
    }
}

// Each trigger adds one to the regular expiries. A timer with a count refuses them all.
spec fn expiries_due(plan: Plan, elapsed: Int, triggers: Int) -> Int {
  plan.expiries_within(elapsed) + if plan.count is none { triggers } else { 0 }
}

// A timer never drifts, however it's rearmed. Any `time` that it gives as a due time is on the beat
// of one of its armings, or is the time of one of its triggers.
pub fn is_reported_off_beat(
  edit set: TimerSet,
  timer: TimerId,
  time: Int,
  steps: [Step],
  take handler: Handler,
) -> ProofOnly<Bool> {
  require set.has(timer)

  claim not result

  set.disarm(timer)
  spec var is_planned = false
  spec var is_reported = false
  for step in steps {
    invariant set.has_issued(timer)

    // Until an arming has `time` on its beat, or a trigger comes at that time, no signal has given
    // it or holds it.
    invariant is_planned or not is_reported
    invariant if not is_planned and set.countdown(timer) is some(countdown) {
      not is_on_beat(time, countdown.armed_at, countdown.plan)
        and not countdown.stores_due_time(time)
    }

    spec before = set.countdown(timer)
    taken = apply(edit set, step, handler)

    // So the signal that this step took, or stored, doesn't have that due time.
    proof if not is_planned and before is some(countdown) {
      stays_off_beat(countdown, set.now(), time)
    }

    spec is_planned = is_planned
      or (step is :rearm(armed, interval, first_delay, count)
        and armed == timer
        and is_on_beat(time, set.now(), timers.plan_of(interval, first_delay, count)))
      or (step == :trigger(timer) and set.now() == time)
    spec is_reported = is_reported
      or (taken is some(signal)
        and signal.timer == timer
        and (set.time_of(signal.earliest_due) == time or set.time_of(signal.latest_due) == time))
  }

  proof_only(is_reported and not is_planned)
}

proof fn stays_off_beat(countdown: Countdown, now: Int, time: Int) {
  require not is_on_beat(time, countdown.armed_at, countdown.plan)
  require not countdown.stores_due_time(time) and countdown.counted_to <= now

  claim if countdown.unreported(now) > 0 {
    countdown.signal_at() != time and countdown.latest_expiry(now) != time
  }
}

// The time is that of the arming, plus its first delay, plus whole intervals.
spec fn is_on_beat(time: Int, armed_at: Int, plan: Plan) -> Bool {
  since_first = time - armed_at - plan.first_delay
  since_first >= 0 and since_first % plan.interval == 0
}

// No timer can starve another. Only a signal that's already pending can go ahead of one that's
// waiting, however the timers are added, rearmed or triggered meanwhile.
pub fn count_signals_ahead(
  edit set: TimerSet,
  waiting: TimerId,
  other: TimerId,
  steps: [Step],
  take handler: Handler,
) -> Int {
  proved require set.unreported(waiting) > 0

  claim result <= pending_signals(old set, other)

  spec posted = set.place(waiting) else (0, 0)
  spec allowed = pending_signals(set, other)
  var heard = 0
  for step in steps {
    invariant set.place(waiting) == posted and posted.0 <= set.now()
    invariant heard == 0 or (heard == 1 and allowed == 1 and other != waiting)
    invariant if heard == allowed and set.countdown(other) is some(countdown) {
      (countdown.signal_at(), countdown.turn()) > posted
    }

    if step is :disarm(changed) | :remove(changed) and changed == waiting { break }
    signal = apply(edit set, step, handler) else continue
    if signal.timer == waiting { break }
    if signal.timer == other { heard += 1 }
  }

  heard
}

// A call that would panic, since the set doesn't have its timer, is skipped.
fn apply(edit set: TimerSet, step: Step, take handler: Handler) -> Signal? {
  match step {
    :add(interval, first_delay, count) => set.add(interval, handler, first_delay, count)
    :rearm(timer, interval, first_delay, count) => if set.has(timer) {
      set.rearm(timer, interval, first_delay, count)
    }
    :trigger(timer) => set.trigger(timer)
    :disarm(timer) => if set.has(timer) { set.disarm(timer) }
    :remove(timer) => if set.has(timer) { set.remove(timer) }
    :ask_pending(timer) => _ = set.is_pending(timer)
    :ask_status(timer) => _ = set.status(timer)
    :ask_time => _ = set.time_to_signal()
    :wait => _ = set.wait()
    :take_signal => return set.take_signal()
  }

  none
}
