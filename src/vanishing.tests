// Incidents that go while they're being read.
import sim
import server/scenarios { CommandResult, run_command, wait }
import ./docking { collect, name_of, record_one }
import ./scene { with_robot }

with scenarios

// Leaves A in box, with nothing in the ring that could stand in for its segments.
fn record_and_empty_ring() {
  record_one()
  wait(1m)
  expect run_command("record box --before 2s").exit_code == 0
}

// Runs a command, and does `meanwhile` just before one of its file operations, each in turn.
fn interrupted(command: Str, meanwhile: concurrent fn()) -> CommandResult {
  (last, operation) = (70, each(1..=70))
  (result, done) =
    sim.pause_at_file_operation(operation, 1h, () => run_command(command), _ => meanwhile())
  if operation == last { expect done is none }  // So no operation was left out.
  result
}

fn check_is_whole_or_fails(result: CommandResult, whole: CommandResult) {
  if result == whole { return }
  expect result.exit_code == 1
  expect whole.stdout.starts_with(result.stdout) and not result.stdout.contains("finished")
  if result.stderr == "moments: incident {name_of("A")} was removed during the export\n" { return }

  // It went before the export had found it.
  expect result.stdout == "" and result.stderr.lines().size == 1
  expect result.stderr.contains("no incident named") or result.stderr.contains("deleted for space")
}

test "an export beside `collect --remove` is whole, or says that its incident was removed" {
  with_robot(() => {
    record_and_empty_ring()
    command = "export box {name_of("A")}"
    whole = run_command(command)
    result = interrupted(command, () => {
      expect collect("box stick --remove") == (0, "A  info  copied removed")
    })

    check_is_whole_or_fails(result, whole)
  })
}
