// An incident's name that's a symbolic link.
import server/scenarios { CommandResult, run_command }
import ./audit { listed }
import ./docking { outcome_of, tree }
import ./scene { link, rename, text_of, with_robot }
import ./tight { a, b, c, deleted_names, record_three }

with scenarios

const place = "box/incidents/{b}"
const keep = "{place}.keep"
const report = "incident {b} is a link\n"

// Returns the files that are kept.
fn keep_behind_link() -> Map<Text, Text> {
  rename(place, keep)
  link("{b}.keep", place)
  tree(keep)
}

test "a deletion for space leaves a kept incident alone, and its link" {
  with_robot(() => {
    record_three()
    kept = keep_behind_link()
    result = run_command("record box --max-size 24K")
    expect result.exit_code == 0 and tree(keep) == kept
    expect text_of("{place}/faults.jsonl") == kept["faults.jsonl"]
    expect result.stderr.count(report) == 1 and deleted_names() == [a, c]
  })
}

test "so do `list`, `export` and `collect`, and each says that it's a link" {
  with_robot(() => {
    record_three()
    kept = keep_behind_link()
    expect listed().map(incident => copy incident.name) == [a, c]
    expect run_command("list box").stderr == report
    expect run_command("list box --deleted") == CommandResult { stderr: report }
    expect run_command("export box {b}")
      == CommandResult { exit_code: 1, stderr: "moments: {report}" }

    result = run_command("collect box stick --remove")
    expect outcome_of(result)
      == (1, "{c}  critical  copied removed, {a}  warning  copied removed, {b}  unknown  failed")
    expect result.stderr.ends_with(report) and tree(keep) == kept
  })
}
