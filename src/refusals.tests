// The folders that `collect` and `record` won't use.
import sim
import server/scenarios { run_command, write_file }
import ./files { link, names_in, remove, tree }
import ./lettered { collect, record_five }
import ./scene { start_recorder, stop, with_robot }
import ./sweeps { each_point }

with scenarios

fn check_is_refused(command: Str, reason: Str) {
  before = tree(".")
  result = run_command(command)
  expect result.exit_code == 1 and result.stdout == "" and result.stderr.contains(reason)
  expect tree(".") == before
}

test "a folder of the wrong kind is refused, by whatever path, and nothing changes" {
  with_robot(() => {
    record_five()
    expect collect("box stick").0 == 0 and run_command("record other").exit_code == 0
    write_file("plain/notes.txt", "")
    link("box", "link")
    link("other", "other-link")
    link("stick", "stick-link")
    for (command, reason) in [
      ("record stick", "has collected incidents"),
      ("record stick-link", "has collected incidents"),
      ("collect box box", "is inside it"),
      ("collect box box/out", "is inside it"),
      ("collect box link", "is inside it"),
      ("collect box link/new/out", "is inside it"),
      ("collect link plain/../box/ring", "is inside it"),
      ("collect stick stick-link", "is inside it"),
      ("collect box other", "is a recorder's folder"),
      ("collect box other-link", "is a recorder's folder"),
      ("collect stick box", "is a recorder's folder"),
      ("collect nowhere new", "no such file or folder"),
      ("collect plain new", "neither a recorder's folder nor"),
      ("collect plain/notes.txt new", "neither a recorder's folder nor"),
      ("collect box plain/notes.txt", "plain/notes.txt"),
    ] {
      check_is_refused(command, reason)
    }

    link("box/incidents", "moments-copies")
    check_is_refused("collect box . --remove", "is inside it")
  })
}

test "a recorder's folder is no DEST while it's in use, or when a part of it is gone" {
  with_robot(() => {
    expect run_command("record other").exit_code == 0
    recorder = start_recorder()
    expect collect("other box") == (1, "")
    stop(recorder)
    remove(each("box/ring", "box/run.json"))
    check_is_refused("collect other box", "is a recorder's folder")
  })
}

test "wherever a recorder starts in a new DEST, just one of the two gets the folder" {
  set_time_limit(300s)
  with_robot(() => {
    stop(start_recorder())
    (first, second) = each(("collect box new", "record new"), ("record new", "collect box new"))
    (one, other) = each_point(120).interrupt(() => run_command(first), _ => run_command(second))
    expect [one.exit_code, other?.exit_code else 1].sorted() == [0, 1]
    expect names_in("new").has("moments-copies") != names_in("new").has("ring")
  })
}

// Runs `meanwhile` when a command is in the middle of its work.
fn during(command: Str, meanwhile: concurrent fn()) {
  (result, done) =
    sim.pause_at_file_operation(200, 1h, () => run_command(command), _ => meanwhile())
  expect result.exit_code == 0 and done is not none
}

test "a folder that another collect is changing is refused" {
  with_robot(() => {
    record_five()
    during("collect box stick", () => {
      check_is_refused("collect box stick", "another collect is changing stick")
      check_is_refused("collect stick office", "another collect is changing stick")
      check_is_refused("record stick", "has collected incidents")
      expect collect("box second-stick").0 == 0
    })

    folder = each("box", "stick")
    during("collect {folder} office --remove", () => {
      for command in [
        "collect {folder} new",
        "collect {folder} new --remove",
        "collect box stick",
      ] {
        check_is_refused(command, "another collect is changing {folder}")
      }
    })
  })
}
