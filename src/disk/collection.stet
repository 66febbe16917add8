// A collection is the DEST of `collect`. It needs no hard links, and may hold other people's files.
//
//     moments-copies/NAME/         a copy, with the same files as the incident's folder
//     moments-copies/NAME/update/  newer files of that copy, on their way into its folder
//     moments-copies/scratch/      a draft, or a folder that's being removed
//
// One rename turns a draft into a copy or an update. Readers look in the update first, so a copy
// changes all at once, however far its files have got.
import io
import ../incidents
import ../segments { Segment }
import ./shelf { Link, Shelf, file_no_follow, log_name, segments_in }

internal const update_name = "update"
internal const scratch_name = "scratch"

pub type Collection { internal readonly top: Path, pub readonly shelf: Shelf }

internal fn Collection.at(top: Path) -> Collection {
  Collection { top, shelf: Shelf.at("{top}/moments-copies") }
}

internal fn Collection.exists(self) -> Bool { io.exists(@shelf.path) }

fn Collection.update_folder(self, opened: Moment) -> Path {
  "{@shelf.folder_following_link(opened)}/{update_name}"
}

internal fn Collection.scratch_folder(self) -> Path { "{@shelf.path}/{scratch_name}" }

internal fn Collection.open_log(self, opened: Moment) -> io.File {
  io.open("{@update_folder(opened)}/{log_name}") catch io.Error { reason: :missing, .. } {
    io.open(@shelf.file_following_link(opened, log_name))
  }
}

pub fn Collection.segments_of(self, opened: Moment) -> List<Segment> {
  updated = segments_in(@update_folder(opened)) catch io.Error { reason: :missing, .. } { [] }
  Set.of(updated + @shelf.segments_of(opened)).keys()
}

pub fn Collection.read_segment(self, opened: Moment, segment: Segment) -> List<u8>? {
  @shelf.read_segment(opened, segment, first_place: "{@update_folder(opened)}/{segment.name()}")
}

pub fn Collection.clear_scratch(self) {
  if not io.exists(@scratch_folder()) { return }

  // If it was a copy, a power cut mustn't give it back its name once some of its files are gone.
  io.sync(@shelf.path)
  io.remove_tree(@scratch_folder())
}

// Deals with what an interrupted run left. Trouble with one copy mustn't hold up the others.
pub fn Collection.tidy(self) {
  for opened in @shelf.incident_folders() {
    @finish_update(opened) catch e {
      match e {
        Link(link) => Log.line("{link}")
        io.Error(failure) => Log.line("passed over {failure}")
      }
    }
  }

  {
    @clear_scratch()
    io.sync(@shelf.path)  // An earlier run may have done all but this.
  } catch e {
    Log.line("passed over {e}")
  }
}

internal fn Collection.finish_update(self, opened: Moment) {
  @shelf.refuse_link(opened)
  if not io.exists(@update_folder(opened)) { return }
  folder = @shelf.open_to_edit()
  update = file_no_follow(opened, update_name)

  // A killed run may not have synced it, and a power cut mustn't take back just a part.
  io.sync(@shelf.folder_following_link(opened))
  for name in folder.list_names(update) {
    folder.rename("{update}/{name}", file_no_follow(opened, name))
  }

  @throw_away(update)
}

// The copy goes all at once, with any update that it has.
pub fn Collection.remove_copy(self, opened: Moment) {
  @shelf.refuse_link(opened)
  @throw_away(incidents.name(opened))
}

// If this is interrupted, the next run finds the scratch folder, and makes the removal last.
fn Collection.throw_away(self, folder: Str) {
  @clear_scratch()
  @shelf.open_to_edit().rename(folder, scratch_name)
  @clear_scratch()
}
