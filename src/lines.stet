// Cuts the input, which arrives in pieces of any size, into whole lines.

// An input with no line breaks would otherwise fill the memory and never reach the disk.
pub const max_unfinished_bytes = 1 << 20

pub type Splitter {
  unfinished: List<u8>,
  // The bytes since the last line break, including any that have been broken off a long line.
  pub readonly line_size: Int = 0,
}

pub fn Splitter.new() -> Splitter { Splitter { unfinished: [] } }

// Returns the lines that `piece` completes, each with its line break.
pub fn Splitter.add(edit self, piece: [u8]) -> List<u8> {
  last_break = piece.find_last('\n') else {
    @unfinished.extend(piece)
    @line_size += piece.size
    return if @unfinished.size > max_unfinished_bytes { @finish() } else { [] }
  }

  var whole = replace(edit @unfinished, copy piece[last_break + 1..])
  whole.extend(piece[..last_break + 1])
  @line_size = @unfinished.size
  whole
}

// Returns the unfinished line, if there is one, with a line break added.
pub fn Splitter.finish(edit self) -> List<u8> {
  var line = replace(edit @unfinished, [])
  if not line.is_empty() { line.push('\n') }
  line
}

test "only whole lines come out, wherever the input is cut" {
  input = "one\n\ntwo\r\nthree".bytes
  cut = each(0..=input.size)
  var splitter = Splitter.new()
  parts = [splitter.add(input[..cut]), splitter.add(input[cut..]), splitter.finish()]
  expect parts.all(part => part.is_empty() or part.ends_with("\n"))
  expect parts[0] + parts[1] + parts[2] == "one\n\ntwo\r\nthree\n".bytes
}

test "a line that never ends is broken up" {
  var splitter = Splitter.new()
  expect splitter.add(List.filled(max_unfinished_bytes, u8('x'))).is_empty()
  expect splitter.add("x").size == max_unfinished_bytes + 2
  expect splitter.finish().is_empty() and splitter.line_size == max_unfinished_bytes + 1
}
