// The one record of what handlers did, and the helpers that go with it. A test file gets both by
// saying `with timers, Journal = Entries.new()`.
//
// Every time here is by the fake clock, from when the test began.
import clock
import tasks
import timers { Count, FakeClock, FirstDelay, Interval, Signal, TimerId, TimerSet }

// One run of a handler. The name is the handler's own, so it shows whose handler a signal ran.
pub data Entry { name: Text, signal: Signal, at: Duration, length: Duration, is_whole: Bool }

pub shared port Journal = Entries

pub port type Entries { began_at: MonotonicTime, written: List<Entry> = [] }

pub fn Entries.new() -> Entries { Entries { began_at: Clock.monotonic() } }

pub fn Entries.start(self) -> MonotonicTime { @began_at }

pub fn Entries.write(edit self, take entry: Entry) { @written.push(entry) }

pub fn Entries.entries(self) -> List<Entry> { @written }

// Records a handler that doesn't wait.
pub fn note(name: Text, signal: Signal) {
  Journal.write(Entry { name, signal, at: elapsed(), length: 0s, is_whole: true })
}

// Sleeps for `length`, as a handler that does I/O would, and then records how that went.
pub fn work(name: Text, signal: Signal, length: Duration) {
  at = elapsed()
  is_whole = tasks.sleep(length) is :woke
  Journal.write(Entry { name, signal, at, length: elapsed() - at, is_whole })
}

// Adds a timer whose handler only calls `note`.
pub fn add_noted(
  edit set: TimerSet,
  name: Text,
  interval: Interval,
  first_delay: FirstDelay? = none,
  count: Count? = none,
) -> ignorable TimerId {
  set.add(interval, (signal, _) => note(name, signal), first_delay, count)
}

// The journal as lines such as "sensor at 100ms for 20ms, overrun 2, cut short". A line leaves out
// a length or an overrun of zero.
pub fn heard() -> List<Text> {
  Journal.entries().map(entry => {
    var line = "{entry.name} at {entry.at}"
    if entry.length != 0s { line.add(" for {entry.length}") }
    if entry.signal.overrun != 0 { line.add(", overrun {entry.signal.overrun}") }
    if not entry.is_whole { line.add(", cut short") }
    line
  })
}

// Each run's time and its whole signal, for a test that checks due times too.
pub fn heard_signals() -> List<(Duration, Signal)> {
  Journal.entries().map(entry => (entry.at, entry.signal))
}

pub fn elapsed() -> Duration { clock.since(Journal.start()) }

pub fn jump_to(time: Duration) { FakeClock.jump(time - elapsed()) }

pub fn sleep_until(time: Duration) { expect tasks.sleep(time - elapsed()) is :woke }

pub fn signal_of(
  timer: TimerId,
  overrun: Int,
  earliest: Duration,
  latest: Duration,
  is_last: Bool = false,
) -> Signal {
  Signal {
    timer,
    overrun,
    earliest_due: Journal.start() + earliest,
    latest_due: Journal.start() + latest,
    is_last,
  }
}

with timers, Journal = Entries.new()

test "a line of the journal gives exact times, and all that wasn't routine" {
  timers.scope(set => {
    add_noted(edit set, "quick", 1s, first_delay: 0s, count: 1)
    set.add(1s, (signal, _) => work("slow", signal, 30ms))
    jump_to(1h + 1us)
    _ = tasks.within(20ms, () => set.run())
  })

  expect heard()
    == ["quick at 3600.000001s", "slow at 3600.000001s for 20ms, overrun 3599, cut short"]
}
