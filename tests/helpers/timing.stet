// Runs one large input for a script in test/.
import tasks

// Prints how long the work took, and fails unless it returns true in time. Each shape takes under a
// second, and would take most of a minute or more if the work were quadratic.
pub fn measure<E: Copy>(shape: Str, work: fn() -> Bool fails E) {
  started = Clock.monotonic()
  is_right = tasks.isolated(
    limits: tasks.Limits { cpu: :total(10s) },
    () => work(),
  ) catch tasks.StopReport(report) {
    fail Stopped { shape, report }
  }

  Console.print("{shape}: {(Clock.monotonic() - started).ms()} ms")
  if not is_right { fail WrongAnswer { shape } }
}

data WrongAnswer { shape: Text }
data Stopped { shape: Text, report: tasks.StopReport }
