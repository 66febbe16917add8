// An incident's name that's a symbolic link.
import file_details
import system
import server/scenarios { CommandResult, kill, main_host, run_command, wait, write_file }
import ./audit { deleted_names, exported, listed }
import ./files { damage, link, names_in, remove, rename, text_of, tree }
import ./lettered { collect, copy_of, name_of, original_of, outcome_of, record_one }
import ./scene { incident_folders, send_readings, start_recorder, stop, with_robot }
import ./sweeps { Point, each_point }
import ./trio { bumper_hit, low_battery, record_three, wheel_slip }

with scenarios

const place = "box/incidents/{low_battery}"
const keep = "{place}.keep"
const report = "incident {low_battery} is a link\n"

// Returns the files that are kept.
fn keep_behind_link() -> Map<Text, Text> {
  rename(place, keep)
  link("{low_battery}.keep", place)
  tree(keep)
}

test "a deletion for space leaves a kept incident alone, and its link" {
  with_robot(() => {
    record_three()
    kept = keep_behind_link()
    result = run_command("record box --max-size 24K")
    expect result.exit_code == 0 and tree(keep) == kept
    expect text_of("{place}/faults.jsonl") == kept["faults.jsonl"]
    expect result.stderr.count(report) == 1 and deleted_names() == [wheel_slip, bumper_hit]
  })
}

test "`list`, `export` and `collect` leave a kept incident alone, and report its link" {
  with_robot(() => {
    record_three()
    kept = keep_behind_link()
    expect listed().map(incident => copy incident.name) == [wheel_slip, bumper_hit]
    expect run_command("list box").stderr == report
    expect run_command("list box --deleted") == CommandResult { stderr: report }
    expect run_command("export box {low_battery}")
      == CommandResult { exit_code: 1, stderr: "moments: {report}" }

    result = run_command("collect box stick --remove")
    moved = "{bumper_hit}  critical  copied removed, {wheel_slip}  warning  copied removed"
    expect outcome_of(result) == (1, "{moved}, {low_battery}  unknown  failed")
    expect result.stderr.ends_with(report) and tree(keep) == kept
  })
}

fn target_of(path: Str) -> Text {
  main_host().run_function(() => {
    (file_details.link_target(system.any_path(path)) catch e { panic("{e}") }).utf8_lossy()
  })
}

// What a link may lead to. Under an incident's own name, each of these would be changed.
type Contents = whole | half_made | tombstone | updating

test "whatever a link leads to, each command reports it and changes neither" {
  set_time_limit(300s)
  with_robot(() => {
    record_one()
    expect collect("box stick").0 == 0
    (name, original, copied) = (name_of("A"), original_of("A"), copy_of("A"))
    (folder, command, exit_code) = each(
      (original, "record box --max-size 4K", 0),
      (original, "list box", 0),
      (original, "export box {name}", 1),
      (original, "collect box stick --remove", 1),
      (copied, "list stick", 0),
      (copied, "export stick {name}", 1),
      (copied, "collect box stick --remove", 1),
      (copied, "collect stick office --remove", 1),
    )

    log = "{folder}/faults.jsonl"
    match each(Contents.all) {
      :whole => { _ = damage(folder, "r 1") }
      :half_made => remove(log)
      :tombstone => rename(log, "{folder}/deleted-{name}-1.jsonl")
      :updating => write_file("{folder}/update/faults.jsonl", text_of(log))
    }

    target = each("{name}.keep", "../../far", "nowhere", name, "{name}.keep/faults.jsonl")
    moved = if target == "../../far" { "far" } else { "{folder}.keep" }
    rename(folder, moved)
    link(target, folder)
    kept = tree(moved)

    result = run_command(command)
    expect tree(moved) == kept and target_of(folder) == target and deleted_names().is_empty()
    expect result.exit_code == exit_code and not result.stderr.is_empty()
    for line in result.stderr.lines() { expect line.ends_with("incident {name} is a link") }
    if folder == copied { expect listed().size == 1 }
  })
}

// The ways in which an incident or its copy is changed.
type Work = extend | delete | collect | update

// Renames the incident at one point of the work, and returns what it ends up with.
fn kept_after(work: Work, point: Point, leaves_link: Bool) -> Map<Text, Text>? {
  var kept: Map<Text, Text>? = none
  with_robot(() => {
    record_one()
    folder = if work is :update { copy_of("A") } else { original_of("A") }
    if work is :update {
      expect collect("box stick").0 == 0
      for reading in ["r 1", "r 3"] { _ = damage(folder, reading) }
    }

    (result, done) = point.interrupt(
      () => match work {
        :extend => run_command("record box", input: "FAULT error again\n")
        :delete => run_command("record box --max-size 4K")
        :collect | :update => run_command("collect box stick --remove")
      },
      _ => {
        if not tree(".").has(folder) { write_file("{folder}/gone", "") }
        rename(folder, "{folder}.keep")

        // A link is made either way, so that both take the same time.
        link("{name_of("A")}.keep", if leaves_link { folder } else { "{folder}.link" })
      },
    )

    if work is :extend | :delete { expect result.exit_code == 0 }
    if done is not none { kept = tree("{folder}.keep") }
  })

  kept
}

test "wherever an incident is renamed, a link in its place makes no difference to it" {
  set_time_limit(600s)
  (work, point) = (each(Work.all), each_point(400))
  kept = kept_after(work, point, leaves_link: true) else return
  expect kept == kept_after(work, point, leaves_link: false)
}

// With no readings, a crash is dated at the last fault, which is the time that names its incident.
test "a crash isn't saved under a link's name" {
  with_robot(() => {
    _ = start_recorder("--segment 1m")
    name = copy run_command("fault box info slip").stdout.trim()
    kill()
    folder = "box/incidents/{name}"
    rename(folder, "{folder}.keep")
    link("{name}.keep", folder)
    kept = tree("{folder}.keep")
    stop(start_recorder())
    expect tree("{folder}.keep") == kept
    expect listed().map(incident => copy incident.severity) == ["error"]
  })
}

test "recording goes on when an incident is moved out of FOLDER and left as a link" {
  with_robot(() => {
    record_three()
    send_readings(start_recorder(), 40, 42)
    kill()
    wait(1m)
    recorder = start_recorder("--before 2s --after 2s")
    wait(1s)
    rename(place, "far")
    link("../../far", place)
    send_readings(recorder, 0, 5)
    stop(recorder)

    result = run_command("record box --before 2s --after 2s", input: "FAULT warning new\nr 100\n")
    expect result.exit_code == 0 and listed()[0].name == wheel_slip
    newest = copy (listed().last() else panic("there's an incident"))
    expect exported(newest).any(reading => reading.number == 100)
    expect names_in("far").has("faults.jsonl") and incident_folders().has(place)
  })
}
