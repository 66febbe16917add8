// Up to five incidents that go by the letters A to E, and helpers that run a command and put those
// letters in place of their names. Any other incident keeps its name.
import server/scenarios { CommandResult, run_command, wait }
import ./scene { send_fault, send_readings, start_recorder, stop }

// Leaves all five in box, each with its letter as its message. C has some missing time, and shares
// readings with D. E is waiting.
pub fn record_five() {
  recorder = start_recorder("--before 2s --after 2s --longest 1s --silence 1500ms")
  send_readings(recorder, 0, 3)
  send_fault(recorder, "info A")
  send_readings(recorder, 3, 8)
  send_fault(recorder, "critical B")
  send_readings(recorder, 8, 12)
  wait(2s)
  send_fault(recorder, "warning C")
  send_readings(recorder, 14, 17)
  send_fault(recorder, "critical D")
  send_readings(recorder, 17, 22)
  send_fault(recorder, "error E")
  send_readings(recorder, 22, 23)
  stop(recorder)
}

// Leaves one finished incident, A.
pub fn record_one() {
  recorder = start_recorder("--before 2s --after 2s")
  send_readings(recorder, 0, 3)
  send_fault(recorder, "info A")
  send_readings(recorder, 3, 6)
  stop(recorder)
}

const seconds: [(Str, Str); 5] = [("A", "03"), ("B", "08"), ("C", "14"), ("D", "17"), ("E", "22")]

pub fn name_of(letter: Str) -> Text {
  second = seconds.first_where(pair => pair.0 == letter) else panic("there are five incidents")
  "20270301T0900{second.1}.101Z"
}

pub fn original_of(letter: Str) -> Text { "box/incidents/{name_of(letter)}" }
pub fn copy_of(letter: Str) -> Text { "stick/moments-copies/{name_of(letter)}" }

// Puts the letters in place of the names.
pub fn lettered(output: Str) -> Text {
  var text = copy output
  for (letter, _) in seconds { text = text.replace(name_of(letter), letter) }
  text
}

// Returns the exit code, and the lines that were printed, with commas between them.
pub fn collect(arguments: Str) -> (Int, Text) { outcome_of(run_command("collect {arguments}")) }

pub fn outcome_of(result: CommandResult) -> (Int, Text) {
  if result.exit_code != 0 { expect not result.stderr.is_empty() }
  (result.exit_code, lettered(result.stdout).lines().join(", "))
}

// All that `list` and `export` print of each incident, by its letter.
pub fn shown(folder: Str) -> Map<Text, Text> {
  (plain, as_json) = (output_of("list {folder}"), output_of("list {folder} --json"))
  entries = plain.trim_end().replace("\n  ", "\t").lines()
  var all = Map<Text, Text>()
  for i, line in as_json.lines() {
    name = entries[i].cut(' ').0
    all[lettered(name)] = "{entries[i]}\n{line}\n{output_of("export {folder} {name}")}"
  }

  all
}

fn output_of(command: Str) -> Text {
  result = run_command(command)
  expect result.exit_code == 0
  result.stdout
}

pub fn only(all: Map<Text, Text>, letters: Str) -> Map<Text, Text> {
  Map.of(letters.words().list(), letter => (copy letter, copy all[letter]))
}
