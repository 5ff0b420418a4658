// How far a file has been read, and how to recognize that file by what was read.
part proofs/position

import bytes { Bytes }

// A longer line is counted once like any other, but only this much of it is looked at.
pub const max_line_bytes = 16_384

// How much of each end of the bytes that were read is kept, to recognize them.
pub const sample_bytes = 1024

pub type Position {
  pub readonly offset: Size = 0,
  // The first and the last bytes before `offset`.
  pub readonly head: List<u8> = [],
  pub readonly tail: List<u8> = [],
  // The start of a line whose end hasn't been written yet.
  pub readonly unfinished: List<u8> = [],
}
  claim @tail.size <= @offset

pub Position is Bytes

pub fn Position.start() -> Position {
  claim result.is_after([])

  Position {}
}

pub fn Position.after(offset: Size, take head: List<u8>, take tail: List<u8>) -> Position {
  require tail.size <= offset

  Position { offset, head, tail }
}

// Moves past the file's next bytes, and returns the lines that they complete.
pub fn Position.advance(edit self, chunk: [u8]) -> List<List<u8>> {
  claim result.size == chunk.count(byte => byte == '\n')
  claim @offset == old @offset + chunk.size

  // However a file is cut into chunks, each of its complete lines is returned once, in order.
  claim every before: List<u8> {
    if (old self).is_after(before) {
      @is_after(before + chunk)
        and complete_lines(before + chunk) == complete_lines(before) + result
    }
  }

  var complete = List<List<u8>>(), start = 0
  for at, byte in chunk {
    invariant every before: List<u8> {
      if (old self).is_after(before) { has_cut(before, chunk[..start], complete, @unfinished) }
    }

    if byte != '\n' { continue }

    extend_line(edit @unfinished, chunk[start..at])
    complete.push(replace(edit @unfinished, []))
    proof ends_line(chunk, start, at)
    start = at + 1
  }

  extend_line(edit @unfinished, chunk[start..])
  proof ends_chunk(chunk, start)
  @offset += chunk.size
  @head.extend(chunk.first_items(max(sample_bytes - @head.size, 0)))
  @tail = concat([@tail, chunk.last_items(sample_bytes)]).last_items(sample_bytes)
  complete
}

// Whether reading just these bytes from the start of a file leads here.
spec fn Position.is_after(self, file: [u8]) -> Bool {
  sample = min(file.size, 1024)
  @offset == file.size
    and @head == file[..sample]
    and @tail == file[file.size - sample..]
    and @unfinished == kept(half_line(file))
}

spec fn complete_lines(file: [u8]) -> [[u8]] {
  parts = file.parts('\n')
  parts[..parts.size - 1].map(part => kept(part))
}

spec fn half_line(file: [u8]) -> [u8] { file.parts('\n').last() else [] }

// What's looked at of a line: its first 16 KB, after any zeros.
spec fn kept(line: [u8]) -> [u8] {
  start = line.find_where(byte => byte != 0) else line.size
  line[start..min(start + 16_384, line.size)]
}

const zeros = ascii_set("\0")

// Adds a piece to what's kept of a line.
pub fn extend_line(edit line: List<u8>, piece: [u8]) {
  claim every begun: List<u8> {
    if old line == kept(begun) { line == kept(begun + piece) }
  }

  // A writer that keeps its offset when the log is truncated leaves zeros before its next line.
  start = if line.is_empty() { piece.skip(0, zeros) } else { 0 }
  line.extend(piece[start..].first_items(max(max_line_bytes - line.size, 0)))
}
