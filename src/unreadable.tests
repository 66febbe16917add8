// Files that can't be read, as after a bad sector or a change of permissions.
import file_details
import system
import server/scenarios { kill, main_host, run_command, wait }
import ./scene { count_faults, names_in, send_readings, start_recorder, stop, with_robot }

with scenarios

fn set_mode(path: Str, mode: u16) {
  main_host().run_function(() => {
    file_details.chmod(system.any_path(path), mode) catch e { panic("{e}") }
  })
}

test "an interrupted segment that can't be read doesn't keep the recorder from starting" {
  with_robot(() => {
    send_readings(start_recorder(), 0, 2)
    kill()
    set_mode("box/ring/{names_in("box/ring")[0]}", 0)
    expect run_command("record box").exit_code == 0
    expect count_faults("unclean stop") == 1
  })
}
