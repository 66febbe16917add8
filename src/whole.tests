// The whole program, under injected failures.
import server/scenarios { HostProcess, power_loss, run_command, wait }
import ./audit { Listed, exported, listed, now }
import ./scene { count_faults, send_fault, send_readings, start_recorder, stop }
import ./scene { numbers, with_robot }

with scenarios

fn restart() -> HostProcess {
  recorder = start_recorder()
  wait(400ms)
  recorder
}

// A reading that was skipped must have left a stated gap between its neighbors.
fn check_losses_are_stated(incident: Listed) {
  kept = exported(incident)
  for i in 1..kept.size {
    (earlier, later) = (kept[i - 1], kept[i])
    expect earlier.number < later.number
    if later.number > earlier.number + 1 {
      expect incident.missing.any(gap => gap.start <= later.time and earlier.time < gap.end)
    }
  }
}

test "whatever fails, a confirmed fault keeps the readings before it, and losses are stated" {
  set_time_limit(300s)
  with_robot(() => {
    recorder = start_recorder()
    first_sent = now()
    send_readings(recorder, 0, 8)
    reported = simulate(() => {
      send_readings(recorder, 8, 9)
      result = run_command("fault box critical bumper")
      send_readings(recorder, 9, 11)
      result
    })

    next = if recorder.exit_code() is none { recorder } else { start_recorder() }
    send_readings(next, 11, 25)
    power_loss()
    wait(1m)
    stop(restart())

    incidents = listed()
    for incident in incidents { check_losses_are_stated(incident) }
    if reported.exit_code == 0 {
      incident = incidents.first_where(each => each.name == reported.stdout.trim())
        else panic("the incident is lost")
      start = incident.window.start
      kept = exported(incident).map(reading => reading.number)
      expect count_faults("bumper") == 1
      expect numbers(0, 8).all(number => kept.has(number) or first_sent + 1000 * number < start)
    }
  })
}

test "whatever fails while space is made, only the least severe incident is lost" {
  set_time_limit(300s)
  with_robot(() => {
    recorder = start_recorder()
    for report in ["critical a", "info b"] {
      send_readings(recorder, 0, 10)
      send_fault(recorder, report)
      send_readings(recorder, 10, 20)
    }

    stop(recorder)
    wait(1m)
    _ = simulate(only: [:crash, :power_loss], () => run_command("record box --max-size 40K"))
    power_loss()

    // Whichever are left are whole.
    left = listed().filter(incident => incident.severity != "error")
    expect left.size >= 1 and left[0].message == "a"
    expect left.all(incident => incident.missing.is_empty())
  })
}
