// The files that record which incidents were deleted for space.
//
//     deleted.jsonl    the deletions, one to a line, oldest first
part of store

fn Store.history_file(self) -> Path { "{@top}/deleted.jsonl" }

pub fn Store.add_to_history(self, deletion: Deletion) {
  io.append_lines(@history_file(), deletion.line())
}

// A crash can tear a line, so one that can't be read is reported and passed over.
pub fn Store.read_history(self) -> List<Deletion> {
  contents = read_or_pass_over(@history_file()) else return []
  contents.split('\n').filter(line => not line.is_empty()).filter_map(line => {
    json.decode<Deletion>(line) catch _ {
      Log.line("deleted.jsonl has a line that can't be read")
      return none
    }
  })
}
