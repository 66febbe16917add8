// Deletions that are interrupted, or that others act in the middle of.
import sim
import server/scenarios { power_loss, run_command, write_file }
import ./audit { deleted, deleted_names, listed }
import ./files { duplicate, names_in, remove, set_readable, text_of }
import ./lettered { collect, shown }
import ./scene { with_robot }
import ./sweeps { each_point, run_with_each_call_failing }
import ./trio { bumper_hit, low_battery, record_three, wheel_slip }

with scenarios

// It deletes the low battery and the wheel slip as it starts, and then stops.
const tight_start = "record box --before 6s --after 4s --max-size 32K"

// Each incident is whole or is shown as deleted, and the low battery goes first. The recorder may
// leave alone one that its `log` says it couldn't read.
fn check_each_is_in_one_list(whole: Map<Text, Text>, log: Str = "") {
  (left, gone) = (shown("box"), deleted_names())
  order = [copy low_battery, copy wheel_slip].filter(
    name => gone.has(name) or not log.contains("passed over \"box/incidents/{name}")
  )
  expect gone == order.first_items(gone.size)
  for name in [wheel_slip, low_battery, bumper_hit] {
    expect left.get(name) == if gone.has(name) { none } else { whole.get(name) }
  }
}

// The next run finishes any deletion, and takes back nothing that was shown.
fn check_recovery(whole: Map<Text, Text>, log: Str = "") {
  check_each_is_in_one_list(whole, log)
  gone = deleted()
  expect run_command("record box").exit_code == 0
  power_loss()
  check_each_is_in_one_list(whole, log)
  expect deleted() == gone
  expect names_in("box/incidents") == listed().map(incident => copy incident.name)
}

const last = 500

test "wherever a deletion is killed, each incident is in just one list" {
  set_time_limit(600s)
  with_robot(() => {
    record_three()
    (whole, before) = (shown("box"), listed())
    _ = each_point(last).interrupt(() => run_command(tight_start), caller => sim.kill(caller))
    for gone in deleted() {
      expect before.any(incident => incident.deleted_at(gone.time) == gone)
    }

    // This clears away what's left of removals, and a deletion mustn't pass for one.
    expect collect("box stick --at-least critical --remove").0 == 0
    duplicate("stick/moments-copies/{bumper_hit}", "box/incidents/{bumper_hit}")
    check_recovery(whole)
  })
}

test "after a power cut or a signal in a deletion, each incident is in just one list" {
  set_time_limit(600s)
  with_robot(() => {
    record_three()
    whole = shown("box")
    _ = simulate(only: [:crash, :power_loss], () => run_command(tight_start))
    power_loss()
    check_recovery(whole)
  })
}

test "at any point of a deletion, a reader finds each incident in just one list" {
  set_time_limit(600s)
  with_robot(() => {
    record_three()
    whole = shown("box")
    _ = each_point(last)
      .interrupt(() => run_command(tight_start), _ => check_each_is_in_one_list(whole))
    expect deleted_names() == [low_battery, wheel_slip]
  })
}

test "wherever an incident is removed by hand, it's shown only if it had already been deleted" {
  set_time_limit(600s)
  with_robot(() => {
    record_three()
    (result, was_there) = each_point(last).interrupt(
      () => run_command(tight_start),
      _ => {
        is_there = listed().any(incident => incident.name == low_battery)
        remove("box/incidents/{low_battery}")
        is_there
      },
    )

    expect result.exit_code == 0
    expect deleted_names() == [wheel_slip]
      or (was_there != true and deleted_names() == [low_battery, wheel_slip])
  })
}

test "a disk error at any point of a deletion loses no incident from both lists" {
  set_time_limit(600s)
  with_robot(() => {
    record_three()
    whole = shown("box")
    result = run_with_each_call_failing(tight_start, last: 600)

    // That counts as a crash, which joins the bumper hit and makes it too large to stay.
    if result.stderr.contains("run.json is damaged") {
      expect deleted_names() == [low_battery, wheel_slip, bumper_hit] and listed().is_empty()
      return
    }

    check_recovery(whole, result.stderr)
  })
}

// It deletes the low battery, and then stops.
const less_tight_start = "record box --before 6s --after 4s --max-size 60K"

test "a deletion's torn line is reported, and hides no other" {
  with_robot(() => {
    record_three()
    expect run_command(less_tight_start).exit_code == 0
    line = text_of("box/deleted.jsonl")
    write_file("box/deleted.jsonl", "{line}{line[..40]}")
    expect run_command(tight_start).exit_code == 0
    expect deleted_names() == [low_battery, wheel_slip]
    expect run_command("list box --deleted").stderr.contains("a line that can't be read")
  })
}

test "a deleted.jsonl that can't be opened doesn't stop the recorder, or hide later deletions" {
  with_robot(() => {
    record_three()
    expect run_command(less_tight_start).exit_code == 0
    set_readable("box/deleted.jsonl", false)
    result = run_command("list box --deleted")
    expect result.exit_code == 0 and result.stderr.contains("passed over")
    expect run_command(tight_start).exit_code == 0
    expect deleted_names() == [wheel_slip]
  })
}
