// How far a file has been read, and how to recognize that file by what was read.
import bytes { Bytes }

// A longer line is counted once like any other, but only this much of it is looked at.
pub const max_line_bytes = 16_384

// How much of each end of the bytes that were read is kept, to recognize them.
pub const sample_bytes = 1024

pub type Position {
  pub readonly offset: Size = 0,
  // The first and the last bytes before `offset`.
  pub readonly head: List<u8> = [],
  pub readonly tail: List<u8> = [],
  // The start of a line whose end hasn't been written yet.
  unfinished: List<u8> = [],
}
  claim @tail.size <= @offset

pub Position is Bytes

pub fn Position.start() -> Position { Position {} }

pub fn Position.after(offset: Size, take head: List<u8>, take tail: List<u8>) -> Position {
  require tail.size <= offset

  Position { offset, head, tail }
}

// Moves past the file's next bytes, and returns the lines that they complete.
pub fn Position.advance(edit self, chunk: [u8]) -> List<List<u8>> {
  claim result.size == chunk.count(byte => byte == '\n')
  claim @offset == old @offset + chunk.size

  var complete = List<List<u8>>(), start = 0
  for at, byte in chunk {
    if byte != '\n' { continue }

    extend_line(edit @unfinished, chunk[start..at])
    complete.push(replace(edit @unfinished, []))
    start = at + 1
  }

  extend_line(edit @unfinished, chunk[start..])
  @offset += chunk.size
  @head.extend(chunk.first_items(max(sample_bytes - @head.size, 0)))
  @tail = concat([@tail, chunk.last_items(sample_bytes)]).last_items(sample_bytes)
  complete
}

const zeros = ascii_set("\0")

fn extend_line(edit line: List<u8>, piece: [u8]) {
  // A writer that keeps its offset when the log is truncated leaves zeros before its next line.
  start = if line.is_empty() { piece.skip(0, zeros) } else { 0 }
  line.extend(piece[start..].first_items(max(max_line_bytes - line.size, 0)))
}
