// The system's date is corrected while the machine stays up, as on a robot that boots without one.
import server/scenarios { kill, move_clock, wait, write_file }
import ./scene { incident_folders, numbers, readings_in, send_fault, send_readings }
import ./scene { start_recorder, with_robot }

with scenarios

test "a quick restart after the date was set forward completes the waiting incident" {
  with_robot(() => {
    write_file("/proc/sys/kernel/random/boot_id", "first boot\n")
    recorder = start_recorder()
    send_readings(recorder, 0, 10)
    move_clock(1h)
    send_fault(recorder, "critical stall")
    send_readings(recorder, 10, 12)
    kill()
    send_readings(start_recorder(), 12, 30)
    expect incident_folders().map(folder => readings_in(folder)) == [numbers(4, 15)]
  })
}
