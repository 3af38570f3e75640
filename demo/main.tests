import system { FakeLog, FakeStdout }

test "the watch wakes from the top down, and uses 3% of the energy" {
  var stdout = FakeStdout.new()
  code = with Console = edit stdout, Log = FakeLog.new() { main() }
  expect code == 0

  output = stdout.out.utf8_lossy()
  expect output.starts_with("587.906000s  soc bus is waking\n587.906900s  soc bus is on\n")
  expect output.ends_with("\ntotal         357.948     11700.000  96.9%\n")
}
