import system { FakeLog, FakeStdout }

test "the first scan's label outlasts the session" {
  var stdout = FakeStdout.new()
  code = with Console = edit stdout, Log = FakeLog.new() { main() }
  expect code == 0
  expect stdout.out.utf8_lossy().ends_with("label still reads \"reference\".\n")
}
