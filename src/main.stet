// moments record FOLDER
// moments fault FOLDER SEVERITY MESSAGE
// moments list FOLDER [--deleted]
// moments export FOLDER INCIDENT
// moments collect FOLDER DEST
//
// A rolling recorder that keeps the readings around each fault.
import cli
import io
import settings
import system
import ./archive { Retention }
import ./catalog
import ./collector
import ./control
import ./copying
import ./daemon
import ./deletion_record
import ./disk/collection
import ./disk/dest
import ./disk/store
import ./faults { Report, Severity }
import ./recorder { Pace }
import ./report
import ./spans { resolution }

// A segment leaves the ring only by `discard`, whose callers prove that every incident that needs
// it has pinned it. And only `pin`, which links it first, counts a segment as pinned.
claim never uses store.Store.remove_from_ring except [archive.Archive.discard]
claim never uses catalog.Catalog.add_pins except [archive.Archive.pin]

// Unless space has run out, a segment is discarded only by `expire`, whose callers prove that it's
// too old for any fault to come.
claim never uses archive.Archive.discard except [
  archive.Archive.expire,
  archive.Archive.delete_victim,
]

// Space has run out only if the count says so, or a save or a write finds the disk full.
claim never uses archive.Archive.delete_victim except [
  archive.Archive.make_room,
  archive.Archive.save_or_give_up,
  archive.Archive.note_failed_write,
]

// A fault joins an incident only by `add_fault`, which proves that it's within --longest.
claim never uses catalog.Catalog.add_fault except [archive.Archive.add_fault]

// run.json is saved only by the function whose callers prove that nothing is left undone.
claim never uses store.Store.save_run except [archive.Archive.save_run]

// An incident is deleted only by `delete_for_space`, whose callers prove that it's the one to go,
// or because it has been collected.
claim never uses store.Store.delete_for_space except [archive.Archive.delete_for_space]

claim never uses store.Store.remove_incident except [
  store.Store.remove_collected,
  store.Store.finish_removals,
]

claim never uses archive.Archive.delete_for_space except [archive.Archive.delete_victim]

// Only a deletion for space is recorded as one.
claim never uses store.Store.rename_log except [store.Store.delete_for_space]

claim never uses deletion_record.DeletionRecord.delete_for_space except [
  archive.Archive.delete_for_space,
]

claim never uses store.Store.append_deletion except [deletion_record.DeletionRecord.catch_up]

// A tombstone's segments go only once it has been made or found.
claim never uses store.Store.remove_pins except [
  store.Store.delete_for_space,
  deletion_record.DeletionRecord.load,
]

claim never uses store.Store.remove_tombstone except [
  deletion_record.DeletionRecord.catch_up,
  deletion_record.DeletionRecord.delete_for_space,
]

// An incident is removed for `collect` only by `take_out`, whose caller proves that the copy has
// been checked, or by a recorder that's asked to.
claim never uses store.Store.remove_collected except [collector.take_out, archive.Archive.release]
claim never uses collection.Collection.remove_copy except [collector.take_out]
claim never uses control.request_removal except [collector.take_out]
claim never uses collector.take_out except [collector.check_and_remove]

// A draft becomes part of a copy only by `copy_to`, which proves that the copy loses nothing.
claim never uses dest.Dest.publish except [copying.copy_to]

// Records a robot's readings, and keeps those around each fault.
type Command =
  | record(folder: cli.File, Record)  // record the lines of standard input
  // report a fault, whose severity is info, warning, error or critical
  | fault(folder: cli.File, severity: Severity, message: cli.AnyText)
  | list(folder: cli.File, Listing)                     // list the incidents and their coverage
  | export(folder: cli.File, incident: Text)            // print an incident's faults and readings
  | collect(folder: cli.File, dest: cli.File, Collect)  // copy the finished incidents to DEST

data Record {
  before: Length = 60s,  // how much to keep before a fault
  after: Length = 60s,  // how much to keep after it
  longest: Length = 10m,  // a fault this long after an incident's first opens a new one
  segment: Length = 5s,  // how long each segment file is
  silence: Length = 2s,  // a longer pause between readings counts as missing time
  max_size: ByteCount = ByteCount { bytes: 1 << 30 },  // the most disk space to use, such as 500M
  min_size: ByteCount?,  // a full disk costs no incident while the files take this much or less
} where (min_size?.bytes else 0) < max_size.bytes, "--min-size has to be less than --max-size"

data Listing {
  json: Bool,     // print a line of JSON for each incident
  deleted: Bool,  // list the incidents that were deleted for space instead
}

data Collect {
  at_least: Severity = :info,  // pass over the incidents that are less severe than this
  remove: Bool,                // take each incident out of FOLDER once its copy has been checked
}

Collect is cli.Cli { at_least as "--at-least SEVERITY" }
Command is cli.Cli
Listing is cli.Cli
Record is cli.Cli { max_size as "--max-size SIZE", min_size as "--min-size SIZE" }

type Length = Duration
  where resolution <= it <= 8760h and it.round_down(resolution) == it,
    "has to be a whole number of milliseconds, from 1ms to 8760h"

data ByteCount { bytes: Int }

ByteCount is Shown {
  fn text(self) -> Text { "{@bytes}" }
}

ByteCount is FromText {
  misfit = "has to be a size above 0, such as 500M or 2G"

  fn read(text: Str) -> ByteCount? {
    bytes = try settings.SizeBase.binary.parse_size(text)
    if bytes > 0 { ByteCount { bytes } } else { none }
  }
}

fn Record.retention(self) -> Retention {
  Retention {
    before: @before,
    after: @after,
    longest: @longest,
    max_bytes: @max_size.bytes,
    min_bytes: @min_size?.bytes,
  }
}

fn Record.pace(self) -> Pace { Pace { segment: @segment, silence: @silence } }

// Returns the exit code.
fn run(command: Command) -> u8 {
  match command {
    :record(folder, options) => daemon.record(folder.path(), options.retention(), options.pace())
    :fault(folder, severity, message) => {
      Console.print(control.send(folder.path(), Report { severity, message: message.text() }))
    }
    :list(folder, options) if options.deleted => {
      report.list_deleted(folder.path(), as_json: options.json)
    }
    :list(folder, options) => report.list(folder.path(), as_json: options.json)
    :export(folder, incident) => report.export(folder.path(), incident)
    :collect(folder, dest, options) => {
      if not collector.run(folder.path(), dest.path(), options.at_least, options.remove) {
        return 1
      }
    }
  }

  0
}

fn main() -> u8 {
  command = cli.read<Command>("moments") catch e { return cli.report(e) }
  run(command) catch e { io.report(1, "moments: {system.unquoted_line("{e}")}") }
}
