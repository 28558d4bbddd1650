import system { FakeLog, FakeStdout }

test "the shelter's declaration is rejected, since it admits pets" {
  var stdout = FakeStdout.new()
  code = with Console = edit stdout, Log = FakeLog.new() { main() }
  expect code == 0
  expect stdout.out.utf8_lossy().lines() == [
    "T is produced, so Stream<Cat> can replace Stream<Animal>",
    "T is consumed, so Feeder<Cat> can't replace Feeder<Animal>",
    "T is both, so Shelter<Cat> can't replace Shelter<Animal>",
    "error: T is declared produced, but Shelter consumes T: field admit > Feeder's T (consumed)",
    "  since Feeder consumes T: argument 1 > Stream's T (produced)",
    "  since Stream produces T: value 1 of case item",
  ]
}
