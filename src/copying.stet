// Makes one incident's copy, or brings it up to date.
import error
import io
import ./disk/collection { Collection }
import ./disk/dest { Dest, Draft }
import ./faults { Fault, is_among }
import ./original { Original }
import ./segments { Segment }

pub type Outcome = copied | updated | unchanged | waiting | failed

pub fn copy_to(dest: Dest, original: Original) -> Outcome {
  // The copy's log is replaced only by one that has all of its faults.
  claim before Draft.add_log(_, log) {
    Dest.read_log(dest, original.opened()) returned none
      or any Dest.read_log(read_from, opened) returned some(kept) {
        identical(read_from.copies, dest.copies)
          and opened == original.opened()
          and is_among(kept.faults, log.faults)
      }
  }

  opened = original.opened()
  kept_log = dest.read_log(opened)
  kept = Set.of(dest.copies.segments_of(opened) catch io.Error { reason: :missing, .. } { [] })

  var draft = dest.draft(), is_whole = not original.awaits_unreadable_segment()
  if gains_faults(kept_log?.faults else [], original.log.faults) { draft.add_log(original.log) }
  if are_at_odds(kept, Set.of(original.segments)) { fail other_readings() }
  for segment in original.segments {
    offered = original.read_segment(segment) else {
      is_whole = false
      continue
    }

    if not kept.has(segment) {
      draft.add_segment(segment, offered)
    } else if mend(segment, dest.copies.read_segment(opened, segment), offered) is some(mended) {
      draft.add_segment(segment, mended)
    }
  }

  outcome: Outcome = if draft.is_empty {
    :unchanged
  } else if kept_log is none {
    :copied
  } else {
    :updated
  }

  if not draft.is_empty { dest.publish(opened, draft) }
  if not is_whole { fail unreadable_segment() }
  outcome
}

// Whether the incident's log should take the place of the copy's.
fn gains_faults(kept: [Fault], offered: [Fault]) -> Bool {
  claim if succeeds {
    if result { is_among(kept, offered) } else { is_among(offered, kept) }
  }

  if faults.has_all(kept, offered) { return false }
  if faults.has_all(offered, kept) { return true }
  fail error.other("it and its copy each have a fault that the other lacks")
}

// Returns what should take the place of a segment's file in the copy, if anything should.
fn mend(segment: Segment, kept: List<u8>?, offered: [u8]) -> List<u8>? {
  claim if succeeds and result is some(mended) and kept is some(contents) {
    segment.has_readings_of(mended, contents)
  }

  contents = kept else {
    // It may be only the stick's reader or a permission that's at fault.
    if segment.intact(offered).size == segment.size { return copy offered }
    fail error.other("it has a damaged segment whose copy can't be read")
  }

  match segment.mend(contents, offered) {
    :nothing => none
    :mended(mended) => mended
    :at_odds => fail other_readings()
  }
}

// One recorder makes only one segment for any time, but twins of a folder can each make their own.
fn are_at_odds(kept: Set<Segment>, offered: Set<Segment>) -> Bool {
  only_offered = offered.difference(kept)
  kept.difference(offered).any(ours => {
    only_offered.any(theirs => ours.extent().overlaps(theirs.extent()))
  })
}

fn other_readings() -> error.Error {
  error.other("it and its copy have different readings for the same time")
}

// Fails unless the copy is on the disk, and reads back with all that the incident has.
pub fn check(dest: Dest, original: Original) {
  claim before Dest.read_log(_, _) { Dest.sync_copy(dest, original.opened()) returned _ }
  claim before check_segment(_, _, _) { Dest.sync_copy(dest, original.opened()) returned _ }
  claim if succeeds {
    any Dest.read_log(read_from, opened) returned some(kept) {
      identical(read_from.copies, dest.copies)
        and opened == original.opened()
        and is_among(original.log.faults, kept.faults)
    }
  }

  claim if succeeds {
    every segment in original.segments { check_segment(dest, original, segment) returned _ }
  }

  opened = original.opened()
  dest.sync_copy(opened)
  kept_log = dest.read_log(opened) else fail misread()
  if not dest.copies.shelf.has_incident(opened)
      or not faults.has_all(kept_log.faults, original.log.faults) {
    fail misread()
  }

  for segment in original.segments { check_segment(dest, original, segment) }
}

fn check_segment(dest: Dest, original: Original, segment: Segment) {
  claim if succeeds {
    any Original.read_segment(_, wanted) returned some(offered) {
      wanted == segment
        and any Collection.read_segment(copies, opened, read) returned some(kept) {
          identical(copies, dest.copies)
            and opened == original.opened()
            and read == segment
            and segment.has_readings_of(kept, offered)
        }
    }
  }

  offered = original.read_segment(segment) else fail unreadable_segment()
  kept = dest.copies.read_segment(original.opened(), segment) else fail misread()
  if segment.mend(kept, offered) is not :nothing { fail misread() }
}

fn misread() -> error.Error { error.other("its copy didn't read back as it should") }
fn unreadable_segment() -> error.Error { error.other("it has a segment that can't be read") }
