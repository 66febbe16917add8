// Recording, and the command line.
import server/scenarios { CommandResult, move_clock, run_command, wait }
import ./files { names_in }
import ./scene { numbers, readings_in, send_readings, start_recorder, stop, with_robot }

with scenarios

test "old segments are deleted as new ones are written" {
  with_robot(() => {
    recorder = start_recorder()
    send_readings(recorder, 0, 30)
    stop(recorder)
    expect readings_in("box/ring") == numbers(24, 30)
    expect names_in("box/ring").size == 3
  })
}

test "the end of the input stops the recorder, and an unfinished line is kept" {
  with_robot(() => {
    expect run_command("record box", input: "r 0\nr 1") == CommandResult {}
    expect readings_in("box/ring") == [0, 1]
  })
}

test "a silence ends the segment" {
  with_robot(() => {
    recorder = start_recorder()
    send_readings(recorder, 0, 1)
    expect names_in("box/ring")[0].ends_with(".open")
    wait(2s)
    expect names_in("box/ring")[0].ends_with(".seg")
  })
}

test "a change of the date neither deletes nor reorders readings" {
  with_robot(() => {
    recorder = start_recorder()
    send_readings(recorder, 0, 2)
    move_clock(each(1h, -1h))
    send_readings(recorder, 2, 5)
    stop(recorder)
    expect readings_in("box/ring") == numbers(0, 5)
  })
}

test "a second recorder can't use the same folder" {
  with_robot(() => {
    _ = start_recorder()
    expect run_command("record box")
      == CommandResult { exit_code: 1, stderr: "moments: another recorder is using box\n" }
  })
}

test "a length that's out of range is refused" {
  with_robot(() => {
    result = run_command("record box --before {each("0s", "1500us", "8761h")}")
    expect result.exit_code == 2 and result.stderr.contains("whole number of milliseconds")
  })
}

test "--min-size has to be above 0, and less than --max-size" {
  with_robot(() => {
    (options, reason) = each(
      ("--min-size 0", "has to be a size"),
      ("--min-size 4M --max-size 4M", "less than --max-size"),
      ("--min-size 2G", "less than --max-size"),
    )
    result = run_command("record box {options}")
    expect result.exit_code == 2 and result.stderr.contains(reason)
    expect run_command("record box --min-size 3M --max-size 4M") == CommandResult {}
  })
}

test "a size that's out of range is refused" {
  with_robot(() => {
    result = run_command("record box --max-size {each("0", "lots", "99999999999P")}")
    expect result.exit_code == 2 and result.stderr.contains("has to be a size")
  })
}
