import system { FakeLog, FakeStdout }
import timers

test "the slow redraw costs three polls, and no water" with timers {
  var stdout = FakeStdout.new()
  code = with Console = edit stdout, Log = FakeLog.new() { main() }
  expect code == 0
  expect stdout.out.utf8_lossy().lines() == [
    "gauge:  [##             ] 2 liters",
    "gauge:  [#####          ] 5 liters",
    "sensor: missed 3 polls",
    "gauge:  [#########      ] 9 liters",
    "gauge:  [##########     ] 10 liters",
    "gauge:  [############   ] 12 liters",
    "gauge:  [###############] 15 liters",
  ]
}
