// Helpers that read and change the simulated machine's files, without the program's help.
import file_details
import io
import system
import server/scenarios { main_host, write_file }

pub fn names_in(folder: Str) -> List<Text> {
  main_host().run_function(() => io.list_names(system.any_path(folder)) catch e { panic("{e}") })
}

// The scene's own read_file finds a file under only one of its hard links.
pub fn text_of(path: Str) -> Text {
  main_host().run_function(() => io.read_text(system.any_path(path)) catch e { panic("{e}") })
}

// This takes no time, and works while the disk is failing.
pub fn is_on_disk(text: Str) -> Bool {
  main_host().edit_disk(disk => disk.files.any((_, contents) => contents.contains(text)))
}

// Each name below a folder, with what it holds if it's a file.
pub fn tree(folder: Str) -> Map<Text, Text> {
  entries = main_host().run_function(() => {
    io.walk(system.any_path(folder), _ => true) catch e { panic("{e}") }
  })

  Map.of(entries, entry => {
    (copy entry.name, if entry.stat.kind is :file { text_of("{folder}/{entry.name}") } else { "" })
  })
}

pub fn remove(path: Str) {
  main_host().run_function(() => io.remove_tree(system.any_path(path)) catch e { panic("{e}") })
}

// Like `mv`, this syncs nothing.
pub fn rename(from: Str, to: Str) {
  main_host().run_function(() => {
    io.rename(system.any_path(from), system.any_path(to), durable: false) catch e { panic("{e}") }
  })
}

pub fn link(target: Str, at: Str) {
  main_host().run_function(() => {
    file_details.make_symlink(system.any_path(target), system.any_path(at)) catch e { panic("{e}") }
  })
}

pub fn hard_link(from: Str, at: Str) {
  main_host().run_function(() => {
    file_details.make_hard_link(system.any_path(from), system.any_path(at)) catch e { panic("{e}") }
  })
}

// Copies a folder, as `cp -r` does.
pub fn duplicate(from: Str, to: Str) {
  for name, contents in tree(from) {
    if not contents.is_empty() { write_file("{to}/{name}", contents) }
  }
}

pub fn set_readable(path: Str, is_readable: Bool) {
  main_host().run_function(() => {
    mode = if is_readable { 0o700 } else { 0 }
    file_details.chmod(system.any_path(path), mode) catch e { panic("{e}") }
  })
}

// The segment of this incident that has a reading.
pub fn segment_with(folder: Str, reading: Str) -> Text {
  paths = names_in(folder).map(name => "{folder}/{name}")
  copy (paths.first_where(path => text_of(path).contains("{reading}\n")) else panic("not there"))
}

// Changes one byte of a reading, and returns the path of its segment.
pub fn damage(folder: Str, reading: Str) -> Text {
  path = segment_with(folder, reading)
  write_file(path, text_of(path).replace("{reading}\n", "X{reading[1..]}\n"))
  path
}

pub fn stat_of_size(size: Int) -> io.Stat {
  io.Stat { kind: :file, size, modified: system.FileTime.from_seconds(0), device: 1, inode: 1 }
}
