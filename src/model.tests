// A model of the timers that follows the spec's words. It visits every tick, and keeps a
// real queue.

pub type Model {
  pub readonly now: Int = 0,
  armed: Map<Int, ModelTimer> = Map(),
  // Each pending signal's id and overrun, oldest first.
  pub readonly pending: List<(Int, Int)> = [],
}

data ModelTimer { interval: Int, left: Int }

pub fn Model.new() -> Model { Model {} }

pub fn Model.advance(edit self, reading: Int) {
  while @now < reading {
    @now += 1
    for id in @armed.keys().sorted() {
      edit timer = @armed[id]
      timer.left -= 1
      if timer.left > 0 { continue }
      timer.left = timer.interval
      match @pending.find_where(signal => signal.0 == id) {
        some(at) => @pending[at].1 += 1
        none => @pending.push((id, 0))
      }
    }
  }
}

pub fn Model.arm(edit self, id: Int, interval: Int) {
  @armed[id] = ModelTimer { interval, left: interval }
}

pub fn Model.disarm(edit self, id: Int) {
  _ = @armed.swap_remove(id)
  @pending.retain(signal => signal.0 != id)
}

pub fn Model.take_signal(edit self) -> (Int, Int)? {
  if @pending.is_empty() { none } else { @pending.remove(0) }
}

pub fn Model.is_armed(self, id: Int) -> Bool { @armed.has(id) }

pub fn Model.is_pending(self, id: Int) -> Bool { @pending.any(signal => signal.0 == id) }

pub fn Model.ticks_to_signal(self) -> Int? {
  if @pending.is_empty() { @armed.map((_, timer) => timer.left).min() } else { 0 }
}

// The ranges are small so that steps often name the same timer, and expiries often tie.
pub type Id = Int where 0 <= it < 3
pub type ShortPeriod = Int where 1 <= it <= 6
pub type Shift = Int where -8 <= it <= 16
