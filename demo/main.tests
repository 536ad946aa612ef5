import system { FakeLog, FakeStdout }

test "the demo finds the five wells, and reports the late contradiction" {
  var stdout = FakeStdout.new()
  code = with Console = edit stdout, Log = FakeLog.new() { main() }
  expect code == 0
  expect stdout.out.utf8_lossy().lines() == [
    "After 40 tests: 966 cleared, 0 faulty, 34 unresolved",
    "After 53 tests: 987 cleared, 2 faulty, 11 unresolved",
    "After 64 tests: 995 cleared, 5 faulty, 0 unresolved",
    "Contaminated: well-017, well-256, well-257, well-640, well-903",
    "Check again: result 64 failed, but its members all passed in results [4, 30]",
  ]
}
