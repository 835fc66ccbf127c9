fn first_overrun(interval: Period, now: Time) -> Int {
  var countdown = Countdown(0, interval)
  countdown.deliver(now).overrun
}

test first_overrun {
  10, 10           => 0
  10, 19           => 0
  10, 20           => 1
  10, 55           => 4
  1, 2_147_483_647 => 2_147_483_646
  1, 2_147_483_648 => 2_147_483_647
  1, 2_147_483_649 => 2_147_483_647
  1, 1 << 60       => 2_147_483_647
  1 << 60, 1 << 60 => 0
}

test "a late delivery resets the count, and doesn't move later expiries" {
  var countdown = Countdown(3, 10)
  expect countdown.signal_at() == 13
  expect countdown.deliver(47) == Report { overrun: 3, earliest_due: 13, latest_due: 43 }
  expect countdown.signal_at() == 53
  expect countdown.deliver(53) == Report { overrun: 0, earliest_due: 53, latest_due: 53 }
}

test "expiries beyond the cap aren't left for the next signal" {
  var countdown = Countdown(0, 1)
  expect countdown.deliver(1 << 40)
    == Report { overrun: max_overrun, earliest_due: 1, latest_due: 1 << 40 }
  expect countdown.deliver((1 << 40) + 1).overrun == 0
}

test "rearming just before an expiry puts it off" {
  expect Countdown(0, 10).rearmed(9, 10).signal_at() == 19
}

test "rearming keeps a pending signal, and later expiries add to it" {
  var countdown = Countdown(0, 10).rearmed(25, 100).rearmed(130, 7)
  expect countdown.signal_at() == 10

  // It expired at 10, 20, 125 and 137.
  expect countdown.deliver(138) == Report { overrun: 3, earliest_due: 10, latest_due: 137 }
  expect countdown.signal_at() == 144
}

test "a rearm isn't an expiry, so it doesn't move the latest due time" {
  var countdown = Countdown(0, 10).rearmed(25, 100).rearmed(30, 100)
  expect countdown.deliver(129) == Report { overrun: 1, earliest_due: 10, latest_due: 20 }
}

test "an expiry beyond the last time that a clock can show never comes" {
  expect Countdown(1, 1 << 60).signal_at() > 1 << 60
}
