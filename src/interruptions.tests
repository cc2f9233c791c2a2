// Interrupts a command at each of its file operations in turn.
import sim

// Runs the test once for each of the command's file operations. The command is paused just before
// that one while `interruption` runs, but for no longer than `pause`. In one last run it isn't
// interrupted, and the second result is none. `interruption` is passed the paused process.
pub fn at_each_file_operation<A, B>(
  pause: Duration,
  command: concurrent fn() -> A,
  interruption: concurrent fn(Int) -> B,
) -> (A, B?) {
  last_run = count_file_operations(command) + 1
  operation = each(1..=last_run)
  (result, meanwhile) = sim.pause_at_file_operation(operation, pause, command, interruption)

  // Only the last run got to the command's end first, so no operation was left out.
  expect (meanwhile is none) == (operation == last_run)
  (result, meanwhile)
}

// The command runs in a rehearsal of the test, which leaves nothing behind but this count.
fn count_file_operations<A>(command: concurrent fn() -> A) -> Int {
  digits = sim.in_own_run(() => {
    start = sim.file_operations()
    _ = command()
    "{sim.file_operations() - start}".into_bytes()
  })

  digits.to_int() else panic("the rehearsal wrote a number")
}
