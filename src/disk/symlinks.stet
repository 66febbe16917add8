// Engineers keep an incident as NAME.keep, and may make NAME a symbolic link to that at any time.
//
// A Path would follow the link. So an incident's files are changed only through the open folder of
// incidents, whose calls fail with :link instead.
part of store

pub data Link { opened: Moment }

pub Link is Shown {
  fn text(self) -> LogLine { "incident {incidents.name(@opened)} is a link" }
}

fn is_link(path: Path) -> Bool { io.stat_no_follow(path)?.kind == :link }
pub fn Store.is_link(self, opened: Moment) -> Bool { is_link(@folder_of(opened)) }

pub fn Store.refuse_link(self, opened: Moment) {
  if @is_link(opened) { fail Link { opened } }
}

fn Store.incidents_to_read(self) -> io.Folder { io.Folder.open_to_read(@incidents_folder()) }
fn Store.incidents_to_edit(self) -> io.Folder { io.Folder.open_to_edit(@incidents_folder()) }

// These are relative to the folder of incidents.
fn file_of(opened: Moment, name: Str) -> Text { "{incidents.name(opened)}/{name}" }
fn log_of(opened: Moment) -> Text { file_of(opened, log_name) }

fn Store.remove_folder(self, opened: Moment) {
  if @is_link(opened) { return }
  @incidents_to_edit().remove_tree(incidents.name(opened)) catch e {
    if not @is_link(opened) { fail e }
  }
}
