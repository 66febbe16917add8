// Adds faults and pins to an incident's folder.
part of store

// The first faults are saved whole, so that a crash can't leave an incident that has none. Later
// ones fail with :missing if the incident has been removed, since its pins have gone with it.
pub fn Store.save_faults(self, opened: Moment, new_faults: [Fault], are_first: Bool) {
  claim if succeeds {
    io.Folder.append_lines(_, file_no_follow(opened, log_name)) returned _
      or io.Folder.save(_, file_no_follow(opened, log_name), durable: true) returned _
  }

  // The faults that are already there are never written over.
  claim never uses io.save
  claim before io.Folder.save(_) { are_first and Shelf.has_incident(_, opened) returned false }

  // Faults that are taken off the disk again are never reported as saved.
  claim if succeeds { io.Folder.remove never called and io.remove never called }

  lines = new_faults.map(fault => "{json.encode(fault)}\n").join("")
  removed = io.error(@shelf.file_following_link(opened, log_name), :missing)
  folder = @shelf.open_to_edit()
  if @shelf.has_incident(opened) {
    folder.append_lines(file_no_follow(opened, log_name), lines)
    if are_first or @shelf.log_size(opened) != lines.size { return }

    // The log has only these faults, so it was removed just before, and appending made a new one.
    folder.remove(file_no_follow(opened, log_name))
    fail removed
  }

  if not are_first { fail removed }
  folder.make_folders(incidents.name(opened))
  folder.save(file_no_follow(opened, log_name), lines) catch e {
    // A save reports the loss of its temporary file as :busy.
    fail if e.reason is :busy and not @shelf.has_incident(opened) { removed } else { e }
  }
}

// Links segments of the ring into an incident's folder. The links are durable when this returns.
pub fn Store.pin(self, opened: Moment, wanted: [Segment]) {
  claim if succeeds { link_all(_, _, wanted) returned _ }
  claim before link_all(from, to, _) {
    any io.Folder.open_to_edit(path) returned ring {
      identical(path, @ring_folder()) and identical(ring, from)
    }
      and any io.Folder.subfolder(_, name) returned folder {
        name == incidents.name(opened) and identical(folder, to)
      }
  }

  folder = @shelf.open_to_edit().subfolder(incidents.name(opened))
  link_all(io.Folder.open_to_edit(@ring_folder()), folder, wanted)
}

fn link_all(from: io.Folder, to: io.Folder, wanted: [Segment]) {
  claim if succeeds {
    every segment in wanted { link_one(from, to, segment) returned _ }
  }

  claim if succeeds {
    after link_one(_, _, _) returned _ { io.Folder.sync(to, "") returned _ }
  }

  claim if succeeds { io.Folder.sync(to, "") returned _ }

  for segment in wanted { link_one(from, to, segment) }
  to.sync()
}

fn link_one(from: io.Folder, to: io.Folder, segment: Segment) {
  claim if succeeds {
    any FileControl.link_in(old_folder, old_name, new_folder, new_name) returned answer {
      identical(old_folder, from.handle)
        and identical(new_folder, to.handle)
        and old_name == segment.name().bytes
        and new_name == old_name
        and answer is :done | :failed(:exists)
    }
  }

  name = segment.name()
  match FileControl.link_in(from.handle, name, to.handle, name) {
    :done | :failed(:exists) => {}  // An earlier try may have got this far.
    :failed(reason) => fail to.error(name, reason)
  }
}

// Links an incident's segments into the ring. The recorder has to start even if this can't be done.
pub fn Store.return_to_ring(self, opened: Moment, pinned: [Segment]) {
  for segment in pinned {
    file_details.make_hard_link(
      @shelf.file_following_link(opened, segment.name()),
      @ring_file(segment),
    ) catch e {
      if e.reason is not :exists { Log.line("passed over {e}") }
    }
  }

  io.sync(@ring_folder()) catch io.Error { reason: :full, .. } {}
}
