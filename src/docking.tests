// Helpers for the tests of `collect`.
import file_details
import io
import system
import server/scenarios { CommandResult, main_host, run_command, wait, write_file }
import ./scene { names_in, send_fault, send_readings, start_recorder, stop, text_of }

// Leaves the ticket's five incidents in box, with the messages A to E. C has some missing time, and
// shares readings with D. E is waiting.
pub fn record_five() {
  recorder = start_recorder("--before 2s --after 2s --longest 1s --silence 1500ms")
  send_readings(recorder, 0, 3)
  send_fault(recorder, "info A")
  send_readings(recorder, 3, 8)
  send_fault(recorder, "critical B")
  send_readings(recorder, 8, 12)
  wait(2s)
  send_fault(recorder, "warning C")
  send_readings(recorder, 14, 17)
  send_fault(recorder, "critical D")
  send_readings(recorder, 17, 22)
  send_fault(recorder, "error E")
  send_readings(recorder, 22, 23)
  stop(recorder)
}

// Leaves one finished incident, A.
pub fn record_one() {
  recorder = start_recorder("--before 2s --after 2s")
  send_readings(recorder, 0, 3)
  send_fault(recorder, "info A")
  send_readings(recorder, 3, 6)
  stop(recorder)
}

const seconds: [(Str, Str); 5] = [("A", "03"), ("B", "08"), ("C", "14"), ("D", "17"), ("E", "22")]

pub fn name_of(letter: Str) -> Text {
  second = seconds.first_where(pair => pair.0 == letter) else panic("there are five incidents")
  "20270301T0900{second.1}.101Z"
}

pub fn original_of(letter: Str) -> Text { "box/incidents/{name_of(letter)}" }
pub fn copy_of(letter: Str) -> Text { "stick/moments-copies/{name_of(letter)}" }

// Puts the letters in place of the names.
pub fn lettered(output: Str) -> Text {
  var text = copy output
  for (letter, _) in seconds { text = text.replace(name_of(letter), letter) }
  text
}

// Returns the exit code, and the lines that were printed, with commas between them.
pub fn collect(arguments: Str) -> (Int, Text) { outcome_of(run_command("collect {arguments}")) }

pub fn outcome_of(result: CommandResult) -> (Int, Text) {
  if result.exit_code != 0 { expect not result.stderr.is_empty() }
  (result.exit_code, lettered(result.stdout).lines().join(", "))
}

// All that `list` and `export` print of each incident, by its letter.
pub fn shown(folder: Str) -> Map<Text, Text> {
  (plain, as_json) = (output_of("list {folder}"), output_of("list {folder} --json"))
  entries = plain.trim_end().replace("\n  ", "\t").lines()
  var all = Map<Text, Text>()
  for i, line in as_json.lines() {
    name = entries[i].cut(' ').0
    all[lettered(name)] = "{entries[i]}\n{line}\n{output_of("export {folder} {name}")}"
  }

  all
}

fn output_of(command: Str) -> Text {
  result = run_command(command)
  expect result.exit_code == 0
  result.stdout
}

pub fn only(all: Map<Text, Text>, letters: Str) -> Map<Text, Text> {
  Map.of(letters.words().list(), letter => (copy letter, copy all[letter]))
}

// Each name below a folder, with what it holds if it's a file.
pub fn tree(folder: Str) -> Map<Text, Text> {
  entries = main_host().run_function(() => {
    io.walk(system.any_path(folder), _ => true) catch e { panic("{e}") }
  })

  Map.of(entries, entry => {
    (copy entry.name, if entry.stat.kind is :file { text_of("{folder}/{entry.name}") } else { "" })
  })
}

// The segment of this incident that has a reading.
pub fn segment_with(folder: Str, reading: Str) -> Text {
  paths = names_in(folder).map(name => "{folder}/{name}")
  copy (paths.first_where(path => text_of(path).contains("{reading}\n")) else panic("not there"))
}

// Changes one byte of a reading, and returns the path of its segment.
pub fn damage(folder: Str, reading: Str) -> Text {
  path = segment_with(folder, reading)
  write_file(path, text_of(path).replace("{reading}\n", "X{reading[1..]}\n"))
  path
}

// Copies a folder, as `cp -r` does.
pub fn duplicate(from: Str, to: Str) {
  for name, contents in tree(from) {
    if not contents.is_empty() { write_file("{to}/{name}", contents) }
  }
}

pub fn set_readable(path: Str, is_readable: Bool) {
  main_host().run_function(() => {
    mode = if is_readable { 0o700 } else { 0 }
    file_details.chmod(system.any_path(path), mode) catch e { panic("{e}") }
  })
}
