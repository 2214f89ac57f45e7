// Ways to disturb `apply` on the simulated machine.
import sim
import server/scenarios { CommandResult, power_loss, run_command }
import ./machine { expect_files, is_unfinished, snapshot }

// `was_disturbed` is false if the run ended before the file operation that was picked.
pub data Outcome { ended: CommandResult, was_disturbed: Bool }

// Runs the plan, and calls `disturb` with its process just before one of its file operations.
pub fn disturb_at(operation: Int, disturb: concurrent fn(Int)) -> Outcome {
  (ended, disturbed) = sim.pause_at_file_operation(
    operation,
    1m,
    () => run_command("apply docs plan"),
    caller => disturb(caller),
  )
  Outcome { ended, was_disturbed: disturbed is not none }
}

// Has the test run once for each file operation. `operations` has to be more than the plan takes.
pub fn disturb_at_each(operations: Int, disturb: concurrent fn(Int)) -> Outcome {
  operation = each(1..=operations)
  outcome = disturb_at(operation, caller => disturb(caller))
  if operation == operations { expect not outcome.was_disturbed }
  outcome
}

pub fn kill_at(operation: Int) -> CommandResult {
  disturb_at(operation, caller => sim.kill(caller)).ended
}

pub fn kill_at_each(operations: Int) { _ = disturb_at_each(operations, caller => sim.kill(caller)) }

// Runs the plan through kills, power losses and disk errors, and calls `expect_readable` on what
// that leaves. An unfinished move goes on by the command `go_on`. In the end, it has to print
// `report` and leave just the files `after`, even if the power then fails.
pub fn expect_any_fault_survived(
  go_on: Str,
  report: Str,
  after: [(Str, Str)],
  expect_readable: fn(),
) {
  before = snapshot()
  var last = CommandResult {}
  simulate(() => { last = run_command("apply docs plan") })
  expect_readable()
  if last.exit_code == 1 { expect snapshot() == before and not is_unfinished() }

  if is_unfinished() {
    last = run_command(go_on)
  } else if snapshot() == before {
    last = run_command("apply docs plan")
  }

  expect last.stdout == report
  power_loss()
  expect_files(after)
}
