// The fake clock that timers.fakes ships.
import timers { FakeClock }

with timers

// Returns how far the clock moves during `action`, and checks that all of its readings agree.
fn movement(action: fn()) -> Duration {
  (date, time, micros) = (Clock.now(), Clock.monotonic(), Clock.monotonic_micros())
  action()
  moved = Clock.monotonic() - time
  expect Clock.now() - date == moved and Clock.monotonic_micros() - micros == moved.micros()
  moved
}

fn pass(time: Duration) { expect Timer.sleep(time) is :woke }

test "the fake clock keeps time until it's told otherwise" { expect movement(() => pass(3s)) == 3s }

test "the fake clock jumps either way" {
  by = each(5h, 1us, -1us, -365 * 24h)
  expect movement(() => FakeClock.jump(by)) == by
}

test "the fake clock can go back a hundred years" {
  days = 100 * 365 + 25  // A century has at most 25 leap days.
  expect movement(() => FakeClock.jump(-days * 24h)) == -days * 24h
}

test "the fake clock can go forward 180 years" {
  expect movement(() => FakeClock.jump(180 * 366 * 24h)) == 180 * 366 * 24h
}

test "the fake clock stalls, runs backward and resumes, without jumping at a change" {
  pass(1s)
  expect movement(() => FakeClock.stall()) == 0s
  expect movement(() => pass(2s)) == 0s
  expect movement(() => FakeClock.jump(1s)) == 1s
  expect movement(() => FakeClock.run_backward()) == 0s
  expect movement(() => pass(10s)) == -10s
  expect movement(() => FakeClock.resume()) == 0s
  expect movement(() => pass(4s)) == 4s
}
