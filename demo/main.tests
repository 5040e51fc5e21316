import system { FakeLog, FakeStdout }

test "the supervisor collects its adopted daemon, and the newcomer survives" {
  var stdout = FakeStdout.new()
  code = with Console = edit stdout, Log = FakeLog.new() { main() }
  printed = stdout.out.utf8_lossy()
  expect code == 0
  expect printed.contains(
    "gets number 3. Someone tries to kill the launcher.\nrefused: there is no such process\n"
  )
  expect printed.ends_with(
    "thread 5 collects process 4, with status 139\nthread 5 has no children left\n"
  )
}
