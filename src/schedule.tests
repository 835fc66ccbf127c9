import ./model { Arming, SmallNumber, Model, ModelSignal, Shift }

fn Schedule.drain(edit self) -> List<(Int, Int)> {
  var signals = List<(Int, Int)>()
  while @take_signal() is some(signal) { signals.push((signal.number, signal.report.overrun)) }
  signals
}

test "each timer has one signal, in the order of their first expiries" {
  var schedule = Schedule()
  schedule.arm(0, Plan(30))
  schedule.arm(2, Plan(10))
  schedule.arm(1, Plan(10))
  expect schedule.time_to_signal() == 10us
  schedule.advance(65us)
  expect schedule.drain() == [(1, 5), (2, 5), (0, 1)]
  expect schedule.time_to_signal() == 5us
}

test "a timer that's always overdue doesn't starve another" {
  var schedule = Schedule(), numbers = List<Int>()
  schedule.arm(0, Plan(1))
  schedule.arm(1, Plan(25))
  for step in 1..=5 {
    schedule.advance(step * 10us)
    numbers.push((schedule.take_signal() else panic("timer 0 is overdue")).number)
  }

  expect numbers == [0, 0, 0, 1, 0]
}

test "disarming withdraws a signal, and rearming doesn't bring it back" {
  var schedule = Schedule()
  schedule.arm(0, Plan(10))
  schedule.advance(35us)
  schedule.disarm(0)
  expect schedule.drain() == [] and schedule.time_to_signal() is none
  schedule.arm(0, Plan(10))
  expect schedule.drain() == []
  schedule.advance(45us)
  expect schedule.drain() == [(0, 0)]
}

test "a clock that goes back and recovers causes no expiry" {
  var schedule = Schedule()
  schedule.arm(0, Plan(10))
  schedule.advance(100us)
  expect schedule.drain() == [(0, 9)]
  schedule.advance(-1h)
  schedule.arm(1, Plan(10))
  schedule.advance(109us)
  expect schedule.drain() == []
  schedule.advance(110us)
  expect schedule.drain() == [(0, 0), (1, 0)]
}

test "signals that arming posts come behind the clock's, in the order of the calls" {
  var schedule = Schedule()
  schedule.arm(4, Plan(10))
  schedule.arm(3, Plan(100, first_delay: 10))
  schedule.advance(10us)
  for number in [2, 0, 1, 2, 3] { schedule.arm(number, Plan(10, first_delay: 0)) }
  expect schedule.drain() == [(3, 1), (4, 0), (2, 1), (0, 0), (1, 0)]

  // They all expire together next time, and then a tie goes by number again.
  schedule.advance(20us)
  expect schedule.drain() == [(0, 0), (1, 0), (2, 0), (3, 0), (4, 0)]
}

test "a triggered signal comes behind all that are pending, unless the timer already has one" {
  var schedule = Schedule()
  for number in 0..3 { schedule.arm(number, Plan(20)) }
  for number in 3..5 { schedule.arm(number, Plan(10)) }
  schedule.advance(10us)
  schedule.arm(5, Plan(10, first_delay: 0))
  for number in [2, 0, 3, 1, 2] { schedule.trigger(number) }
  expect schedule.drain() == [(3, 1), (4, 0), (5, 0), (2, 1), (0, 0), (1, 0)]

  // They're all still due together, and then a tie goes by number again.
  schedule.advance(20us)
  expect schedule.drain() == List.filled_by(6, number => (number, 0))
}

type Step =
  | arm(SmallNumber, Arming)
  | trigger(SmallNumber)
  | disarm(SmallNumber)
  | move_clock(Shift)
  | take_signal

test "a schedule agrees with a model that counts every tick" (
  first_armings: [Arming; 3],
  steps: List<Step>,
) {
  var schedule = Schedule(), model = Model(), reading = 0
  for step in List.filled_by(3, number => Step.arm(number, first_armings[number])) + steps {
    match step {
      :arm(number, arming) => {
        schedule.arm(number, Plan(arming.interval, arming.first_delay, arming.count))
        model.arm(number, arming)
      }
      :trigger(number) => {
        expect schedule.can_trigger(number) == model.trigger(number)
        if schedule.can_trigger(number) { schedule.trigger(number) }
      }
      :disarm(number) => {
        schedule.disarm(number)
        model.disarm(number)
      }
      :move_clock(shift) => {
        reading += shift
        schedule.advance(reading * 1us)
        model.advance(reading)
      }
      :take_signal => expect schedule.take_signal() == model.take_signal().map(delivery_of)
    }

    for number in 0..3 {
      expect schedule.is_armed(number) == model.is_armed(number)
      expect schedule.is_pending(number) == model.is_pending(number)
    }

    expect schedule.time_to_signal() == model.ticks_to_signal().map(ticks => ticks * 1us)
  }

  while model.take_signal() is some(signal) { expect schedule.take_signal() == delivery_of(signal) }
  expect schedule.take_signal() is none
}

fn delivery_of(signal: ModelSignal) -> Delivery {
  ModelSignal { number, overrun, earliest_due, latest_due, is_last } = signal
  Delivery { number, report: Report { overrun, earliest_due, latest_due }, is_last }
}
