// A model of the timers that follows the spec's words. It visits every tick, and keeps a
// real queue.

pub type Model {
  pub readonly now: Int = 0,
  armed: Map<Int, ModelTimer> = Map(),
  // The oldest is first.
  pub readonly pending: List<ModelSignal> = [],
}

pub data ModelTimer { interval: Int, left: Int, expiries_left: Int? }

pub data ModelSignal {
  number: Int,
  overrun: Int,
  earliest_due: Int,
  latest_due: Int,
  is_last: Bool = false,
}

pub fn Model.new() -> Model { Model {} }

pub fn Model.advance(edit self, reading: Int) {
  while @now < reading {
    @now += 1
    for number in @armed.keys().sorted() {
      edit timer = @armed[number]
      if timer.expiries_left == 0 { continue }
      timer.left -= 1
      if timer.left == 0 { @expire(number) }
    }
  }
}

fn Model.expire(edit self, number: Int) {
  edit timer = @armed[number]
  timer.left = timer.interval
  timer.expiries_left = timer.expiries_left.map(count => count - 1)
  @post(number)
}

fn Model.post(edit self, number: Int) {
  match @pending.find_where(signal => signal.number == number) {
    some(at) => {
      @pending[at].overrun += 1
      @pending[at].latest_due = @now
    }
    none => @pending.push(ModelSignal { number, overrun: 0, earliest_due: @now, latest_due: @now })
  }
}

pub fn Model.arm(edit self, number: Int, arming: Arming) {
  @armed[number] = ModelTimer {
    interval: arming.interval,
    left: arming.first_delay else arming.interval,
    expiries_left: arming.count,
  }

  if arming.first_delay == 0 { @expire(number) }
}

// An extra expiry would take a timer over its count, if it has one.
pub fn Model.can_trigger(self, number: Int) -> Bool {
  @is_armed(number) and @armed[number].expiries_left is none
}

pub fn Model.trigger(edit self, number: Int) -> Bool {
  if not @can_trigger(number) { return false }
  @post(number)
  true
}

pub fn Model.disarm(edit self, number: Int) {
  _ = @armed.swap_remove(number)
  @pending.retain(signal => signal.number != number)
}

pub fn Model.take_signal(edit self) -> ModelSignal? {
  if @pending.is_empty() { return none }
  signal = @pending.remove(0)
  is_last = @armed[signal.number].expiries_left == 0
  if is_last { @disarm(signal.number) }
  ModelSignal { ..signal, is_last }
}

pub fn Model.timer(self, number: Int) -> ModelTimer? { @armed.get(number) }

pub fn Model.is_armed(self, number: Int) -> Bool { @armed.has(number) }

pub fn Model.is_pending(self, number: Int) -> Bool {
  @pending.any(signal => signal.number == number)
}

pub fn Model.ticks_to_signal(self) -> Int? {
  if @pending.is_empty() { @armed.map((_, timer) => timer.left).min() } else { 0 }
}

// The ranges are small so that steps often name the same timer, and expiries often tie.
pub type SmallNumber = Int where 0 <= it < 3
pub type ShortPeriod = Int where 1 <= it <= 6
pub type ShortDelay = Int where 0 <= it <= 8
pub type SmallCount = Int where 1 <= it <= 4
pub type Shift = Int where -8 <= it <= 16

pub data Arming { interval: ShortPeriod, first_delay: ShortDelay?, count: SmallCount? }
