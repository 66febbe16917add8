// The whole program, under injected failures.
import server/scenarios { CommandResult, HostProcess, power_loss, run_command, wait }
import ./audit { Listed, exported, is_in, listed, now }
import ./files { is_on_disk }
import ./scene { count_faults, numbers, send_fault, send_readings, start_ready_recorder }
import ./scene { start_recorder, stop, with_robot }

with scenarios

// A reading that was skipped must have left a stated gap between its neighbors.
fn check_losses_are_stated(incident: Listed) {
  kept = exported(incident)
  for i in 1..kept.size {
    (earlier, later) = (kept[i - 1], kept[i])
    expect earlier.number < later.number
    if later.number > earlier.number + 1 {
      expect incident.missing.any(gap => gap.start <= later.time and earlier.time < gap.end)
    }
  }
}

// Also returns the readings that were gone before the fault was reported.
fn report_among_readings(recorder: HostProcess) -> (CommandResult, List<Int>) {
  send_readings(recorder, 8, 9)
  given_up = numbers(0, 8).filter(number => not is_on_disk("\nr {number}\n"))
  result = run_command("fault box critical bumper")
  send_readings(recorder, 9, 11)
  (result, given_up)
}

fn check_confirmed_fault(may_fill: Bool, replay: Str = "") {
  with_robot(() => {
    recorder = start_recorder()
    first_sent = now()
    send_readings(recorder, 0, 8)
    (reported, given_up) = if may_fill {
      simulate(replay: replay, () => report_among_readings(recorder))
    } else {
      simulate(except: [:error], () => report_among_readings(recorder))
    }

    next = if recorder.exit_code() is none { recorder } else { start_recorder() }
    send_readings(next, 11, 25)
    power_loss()
    wait(1m)
    stop(start_ready_recorder())

    incidents = listed()
    for incident in incidents { check_losses_are_stated(incident) }
    if reported.exit_code == 0 {
      incident = incidents.first_where(each => each.name == reported.stdout.trim())
        else panic("the incident is lost")
      start = incident.window.start
      kept = exported(incident).map(reading => reading.number)
      expect count_faults("bumper") == 1
      for number in 0..8 {
        sent_at = first_sent + 1000 * number
        if kept.has(number) or sent_at < start { continue }

        // A disk that fills before there's any fault costs the oldest readings in the ring.
        expect may_fill and given_up.has(number) and is_in(incident.missing, sent_at)
      }
    }
  })
}

test "whatever fails, a confirmed fault keeps the readings before it, and losses are stated" {
  set_time_limit(300s)
  check_confirmed_fault(may_fill: each(false, true))
}

test "two writes that find the disk full just before a fault leave a stated gap" {
  check_confirmed_fault(
    may_fill: true,
    replay: "cut_short(file_write, 1), cut_short(file_write, 2)",
  )
}

test "whatever fails while space is made, only the least severe incident is lost" {
  set_time_limit(300s)
  with_robot(() => {
    recorder = start_recorder()
    for report in ["critical a", "info b"] {
      send_readings(recorder, 0, 10)
      send_fault(recorder, report)
      send_readings(recorder, 10, 20)
    }

    stop(recorder)
    wait(1m)
    _ = simulate(only: [:crash, :power_loss], () => run_command("record box --max-size 40K"))
    power_loss()

    // Whichever are left are whole.
    left = listed().filter(incident => incident.severity != "error")
    expect left.size >= 1 and left[0].message == "a"
    expect left.all(incident => incident.missing.is_empty())
  })
}
