fn Countdown.deliver(edit self, now: Time) -> Report {
  report = @report(now)
  self = @delivered(now) else panic("an expiry is to come")
  report
}

fn first_overrun(interval: Period, now: Time) -> Int {
  var countdown = Countdown(0, Plan(interval), 1)
  countdown.deliver(now).overrun
}

test first_overrun {
  10, 10           => 0
  10, 19           => 0
  10, 20           => 1
  10, 55           => 4
  1, 2_147_483_647 => 2_147_483_646
  1, 2_147_483_648 => 2_147_483_647
  1, 2_147_483_649 => 2_147_483_647
  1, 1 << 60       => 2_147_483_647
  1 << 60, 1 << 60 => 0
}

test "a late delivery resets the count, and doesn't move later expiries" {
  var countdown = Countdown(3, Plan(10), 1)
  expect countdown.signal_at() == 13
  expect countdown.deliver(47) == Report { overrun: 3, earliest_due: 13, latest_due: 43 }
  expect countdown.signal_at() == 53
  expect countdown.deliver(53) == Report { overrun: 0, earliest_due: 53, latest_due: 53 }
}

test "expiries beyond the cap aren't left for the next signal" {
  var countdown = Countdown(0, Plan(1), 1)
  expect countdown.deliver(1 << 40)
    == Report { overrun: max_overrun, earliest_due: 1, latest_due: 1 << 40 }
  expect countdown.deliver((1 << 40) + 1).overrun == 0
}

test "rearming just before an expiry puts it off" {
  expect Countdown(0, Plan(10), 1).rearmed(9, Plan(10), 1).signal_at() == 19
}

test "rearming keeps a pending signal, and later expiries add to it" {
  var countdown = Countdown(0, Plan(10), 1).rearmed(25, Plan(100), 1).rearmed(130, Plan(7), 1)
  expect countdown.signal_at() == 10

  // It expired at 10, 20, 125 and 137.
  expect countdown.deliver(138) == Report { overrun: 3, earliest_due: 10, latest_due: 137 }
  expect countdown.signal_at() == 144
}

test "a rearm isn't an expiry, so it doesn't move the latest due time" {
  var countdown = Countdown(0, Plan(10), 1).rearmed(25, Plan(100), 1).rearmed(30, Plan(100), 1)
  expect countdown.deliver(129) == Report { overrun: 1, earliest_due: 10, latest_due: 20 }
}

test "an expiry beyond the last time that a clock can show never comes" {
  expect Countdown(1, Plan(1 << 60), 1).signal_at() > 1 << 60
}

test "later expiries count from the first, whether that's sooner or later than the interval" {
  first_delay = each(0, 3, 10, 25)
  var countdown = Countdown(100, Plan(10, first_delay), 1)
  first = 100 + first_delay
  expect countdown.signal_at() == first
  expect countdown.deliver(first + 29)
    == Report { overrun: 2, earliest_due: first, latest_due: first + 20 }
  expect countdown.signal_at() == first + 30
}

test "a first delay of zero adds an overrun, up to the cap, and keeps the signal's turn" {
  var fresh = Countdown(0, Plan(10, 0), 1).rearmed(0, Plan(10, 0), 2).rearmed(0, Plan(10, 0), 3)
  expect fresh.turn() == 1
  expect fresh.deliver(0) == Report { overrun: 2, earliest_due: 0, latest_due: 0 }
  expect fresh.turn() == 0

  var full = Countdown(0, Plan(4), 1).rearmed((1 << 40) + 1, Plan(10, 0), 2)
  expect full.deliver((1 << 40) + 1)
    == Report { overrun: max_overrun, earliest_due: 4, latest_due: (1 << 40) + 1 }
}

test "a trigger adds one expiry before, on or after a beat, and the next beat stays" {
  (now, overrun, earliest_due, next) =
    each((3, 0, 3, 13), (12, 0, 12, 13), (13, 1, 13, 23), (14, 1, 13, 23))

  var countdown = Countdown(3, Plan(10), 1).triggered(now, 2)
  expect countdown.turn() == if overrun == 0 { 2 } else { 0 }
  expect countdown.deliver(now) == Report { overrun, earliest_due, latest_due: now }
  expect countdown.signal_at() == next
}

test "a triggered expiry is the latest only until the next beat" {
  countdown = Countdown(0, Plan(10), 1).triggered(4, 2).triggered(7, 3)
  expect countdown.turn() == 2
  expect countdown.report(9) == Report { overrun: 1, earliest_due: 4, latest_due: 7 }
  expect countdown.report(25) == Report { overrun: 3, earliest_due: 4, latest_due: 20 }
}

test "a trigger beyond the cap is dropped, and the due times cover it" {
  now = (1 << 40) + 1
  var countdown = Countdown(0, Plan(4), 1).triggered(now, 2)
  expect countdown.deliver(now) == Report { overrun: max_overrun, earliest_due: 4, latest_due: now }
  expect countdown.deliver(now + 3).overrun == 0
}

test "nothing is left after the last expiry is delivered, and no sooner" {
  var countdown = Countdown(0, Plan(10, count: 3), 1)
  expect countdown.deliver(29) == Report { overrun: 1, earliest_due: 10, latest_due: 20 }
  now = each(30, 31, 40, 1 << 60)
  expect countdown.report(now) == Report { overrun: 0, earliest_due: 30, latest_due: 30 }
  expect countdown.delivered(now) is none
}

test "the largest count outlasts the clock" {
  countdown = Countdown(0, Plan(1, 0, Int.max_value()), 1)
  expect countdown.report(1 << 60).latest_due == 1 << 60
  expect countdown.delivered(1 << 60)?.signal_at() == (1 << 60) + 1
}
