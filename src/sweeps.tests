// Helpers that run a test once for each point at which something could come between the program
// and the disk. Each takes a `last` point that has to be past the end, so that none is left out.
import sim
import server/scenarios { CommandResult, main_host, run_command }

// The moment before a file operation, counted from the start of some work.
pub data Point { operation: Int, last: Int }

pub fn each_point(last: Int) -> Point { Point { operation: each(1..=last), last } }

// Runs `work`, and holds it at this point for `meanwhile`, which is given the process that's held.
// The second result is none if the work ended first.
pub fn Point.interrupt<A, B>(
  self,
  work: concurrent fn() -> A,
  meanwhile: concurrent fn(Int) -> B,
) -> (A, B?) {
  (result, done) = sim.pause_at_file_operation(@operation, 1h, work, meanwhile)
  if @operation == @last { expect done is none }
  (result, done)
}

// Runs a command with one of its calls to the disk failing, each in turn.
pub fn run_with_each_call_failing(command: Str, last: Int) -> CommandResult {
  call = each(0..=last)
  main_host().edit_disk(disk => { disk.failing_calls = [call] })
  result = run_command(command)
  is_unused = main_host().edit_disk(disk => not replace(edit disk.failing_calls, []).is_empty())
  if call == last { expect is_unused }
  result
}
