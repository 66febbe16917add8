// The record of deletions stays within its room, however long the recorder runs.
import server/scenarios { HostProcess, main_host, power_loss, run_command, wait }
import ./audit { deleted, listed }
import ./files { text_of }
import ./scene { numbers, readings_in, send_fault, start_ready_recorder, start_recorder, stop }
import ./scene { with_robot }

with scenarios

const brief = "--before 100ms --after 100ms"

// Each is an incident of its own, whose message is its number and then `padding` bytes.
fn send_incidents(recorder: HostProcess, count: Int, padding: Int) {
  for number in 0..count {
    send_fault(recorder, "info {number} {"x".repeat(padding)}")
    wait(3s)
  }
}

fn number_in(message: Str) -> Int? { message.cut(' ').0.to_int() }
fn deleted_numbers() -> List<Int> { deleted().filter_map(gone => number_in(gone.message)) }
fn record_size() -> Int { text_of("box/deleted.jsonl").size }

// An incident's folder takes a block too.
fn used_kib() -> Int {
  main_host().edit_disk(disk => {
    disk.files
      .map((path, contents) => {
        4 * contents.size.ceil_div(4096) + if path.ends_with("/faults.jsonl") { 4 } else { 0 }
      })
      .sum()
  })
}

test "the oldest deletions are forgotten, and the record crowds nothing out" {
  set_time_limit(300s)
  with_robot(() => {
    (max_kib, room_kib, padding) = each((64, 32, 1000), (2048, 128, 12_000))
    recorder = start_ready_recorder("{brief} --max-size {max_kib}K")
    send_fault(recorder, "critical bumper")
    wait(3s)
    send_incidents(recorder, 150, padding)
    stop(recorder)

    // Those that are shown are the latest, with none left out.
    (left, gone) = (listed(), deleted_numbers())
    expect left[0].message == "bumper" and not recorder.stderr().contains("dropped")
    expect gone[0] > 0
    expect gone + left.filter_map(each => number_in(each.message)) == numbers(gone[0], 150)
    expect room_kib * 768 - padding - 300 < record_size() <= room_kib * 1024

    // These aren't counted: the record's first 32K, the spare and run.json.
    expect used_kib() <= max_kib + 32 + 8 + 4
  })
}

test "the newest deletion is shown whole, even if its message is larger than --max-size" {
  with_robot(() => {
    recorder = start_recorder("{brief} --max-size 16K")
    send_incidents(recorder, 2, padding: 50_000)
    wait(3s)
    expect deleted().map(gone => copy gone.message) == ["1 {"x".repeat(50_000)}"]
    recorder.type_text("r 1\n")
    wait(1s)
    expect readings_in("box/ring") == [1]
  })
}

test "whatever interrupts the forgetting, the newest deletions stay" {
  set_time_limit(300s)
  with_robot(() => {
    recorder = start_recorder("{brief} --max-size 28K")
    send_incidents(recorder, 6, padding: 6000)
    stop(recorder)
    expect deleted_numbers() == numbers(0, 5) and listed().size == 1

    _ = simulate(only: [:crash, :power_loss], () => run_command("record box {brief} --max-size 8K"))
    power_loss()
    expect run_command("record box {brief} --max-size 8K").exit_code == 0
    expect deleted_numbers() == [3, 4, 5]
  })
}
