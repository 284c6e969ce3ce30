import system { FakeLog, FakeStdout }

test "the demo's clones stay apart, and its deletion outlasts a power failure" {
  var stdout = FakeStdout.new()
  code = with Console = edit stdout, Log = FakeLog.new() { main() }
  expect code == 0

  printed = stdout.out.utf8_lossy()
  expect printed.count("wrote 8 pages") == 2
  expect printed.contains("In catalog, textures/000000.png is 1024x1024.")
  expect printed.contains("In lighting, textures/000000.png is 2048x2048.")
  (before, after) = printed.cut_text("has finished")
  expect before.contains("the power is off") and before.contains("lighting alone (deleted)")
  expect after is some(last_report) and not last_report.contains("lighting")
}
