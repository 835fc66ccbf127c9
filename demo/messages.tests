// What the example prints. The loop's own tests are in tests/message_loop.
import system { FakeLog, FakeStdout }

test "the example speeds its sensor up, and then stops" with timers {
  var stdout = FakeStdout.new()
  code = with Console = edit stdout, Log = FakeLog.new() { main() }
  expect code == 0
  expect stdout.out.utf8_lossy().lines()
    == ["the poll for 400ms", "the poll for 800ms", "the poll for 1200ms", "the poll for 1400ms"]
}
