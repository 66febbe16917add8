// Makes one incident's copy.
import error
import ./original { Original }
import ./store { Collection }

pub type Outcome = copied | waiting | failed

pub fn copy_to(dest: Collection, original: Original) -> Outcome {
  var draft = dest.draft(), is_whole = true
  draft.add_log(original.log)
  for segment in original.segments {
    match original.read_segment(segment) {
      some(contents) => draft.add_segment(segment, contents)
      none => is_whole = false
    }
  }

  dest.publish(original.opened(), draft)
  if not is_whole {
    fail error.other("it was copied without a segment that can't be read")
  }

  :copied
}
