fn Schedule.drain(edit self) -> List<(Int, Overrun)> {
  var signals = List<(Int, Overrun)>()
  while @take_signal() is some(signal) { signals.push((signal.id, signal.overrun)) }
  signals
}

test "each timer has one signal, in the order of their first expiries" {
  var schedule = Schedule()
  schedule.arm(0, 30)
  schedule.arm(2, 10)
  schedule.arm(1, 10)
  expect schedule.time_to_signal() == 10us
  schedule.advance(65us)
  expect schedule.drain() == [(1, 5), (2, 5), (0, 1)]
  expect schedule.time_to_signal() == 5us
}

test "a timer that's always overdue doesn't starve another" {
  var schedule = Schedule(), ids = List<Int>()
  schedule.arm(0, 1)
  schedule.arm(1, 25)
  for step in 1..=5 {
    schedule.advance(step * 10us)
    ids.push((schedule.take_signal() else panic("timer 0 is overdue")).id)
  }

  expect ids == [0, 0, 0, 1, 0]
}

test "disarming withdraws a signal, and rearming doesn't bring it back" {
  var schedule = Schedule()
  schedule.arm(0, 10)
  schedule.advance(35us)
  schedule.disarm(0)
  expect schedule.drain() == [] and schedule.time_to_signal() is none
  schedule.arm(0, 10)
  expect schedule.drain() == []
  schedule.advance(45us)
  expect schedule.drain() == [(0, 0)]
}

test "a clock that goes back and recovers causes no expiry" {
  var schedule = Schedule()
  schedule.arm(0, 10)
  schedule.advance(100us)
  expect schedule.drain() == [(0, 9)]
  schedule.advance(-1h)
  schedule.arm(1, 10)
  schedule.advance(109us)
  expect schedule.drain() == []
  schedule.advance(110us)
  expect schedule.drain() == [(0, 0), (1, 0)]
}

// The model follows the spec's words. It visits every microsecond, and keeps a real queue.
type Model { now: Int = 0, armed: Map<Int, ModelTimer> = Map(), pending: List<Delivery> = [] }
data ModelTimer { interval: Int, left: Int }

fn Model.advance(edit self, reading: Int) {
  while @now < reading {
    @now += 1
    for id in @armed.keys().sorted() {
      edit timer = @armed[id]
      timer.left -= 1
      if timer.left > 0 { continue }
      timer.left = timer.interval
      match @pending.find_where(signal => signal.id == id) {
        some(at) => @pending[at].overrun += 1
        none => @pending.push(Delivery { id, overrun: 0 })
      }
    }
  }
}

// The ranges are small so that steps often name the same timer, and expiries often tie.
type Id = Int where 0 <= it < 3
type ShortPeriod = Int where 1 <= it <= 6
type Shift = Int where -8 <= it <= 16
type Step = arm(Id, ShortPeriod) | disarm(Id) | move_clock(Shift) | take_signal

test "a schedule agrees with a model that counts every tick" (
  first_intervals: [ShortPeriod; 3],
  steps: List<Step>,
) {
  var schedule = Schedule(), model = Model {}, reading = 0
  for step in List.filled_by(3, id => Step.arm(id, first_intervals[id])) + steps {
    match step {
      :arm(id, interval) => {
        schedule.arm(id, interval)
        model.armed[id] = ModelTimer { interval, left: interval }
      }
      :disarm(id) => {
        schedule.disarm(id)
        _ = model.armed.swap_remove(id)
        model.pending.retain(signal => signal.id != id)
      }
      :move_clock(shift) => {
        reading += shift
        schedule.advance(reading * 1us)
        model.advance(reading)
      }
      :take_signal => {
        expect schedule.take_signal() == model.pending.first()
        if not model.pending.is_empty() { _ = model.pending.remove(0) }
      }
    }

    for id in 0..3 {
      expect schedule.is_armed(id) == model.armed.has(id)
      expect schedule.is_pending(id) == model.pending.any(signal => signal.id == id)
    }

    next_expiry = model.armed.map((_, timer) => timer.left * 1us).min()
    expect schedule.time_to_signal() == if model.pending.is_empty() { next_expiry } else { 0s }
  }

  expect schedule.drain() == model.pending.map(signal => (signal.id, signal.overrun))
}
