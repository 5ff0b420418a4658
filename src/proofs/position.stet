// Why cutting a file a chunk at a time gives the lines of the whole file.
part of position

// Whether `complete` and `unfinished` are what `added` makes of a file that had `before`.
spec fn has_cut(before: [u8], added: [u8], complete: [List<u8>], unfinished: [u8]) -> Bool {
  complete_lines(before + added) == complete_lines(before) + complete
    and unfinished == kept(half_line(before + added))
}

proof fn ends_line(chunk: [u8], start: Int, at: Int) {
  require 0 <= start <= at < chunk.size, chunk[at] == '\n', not chunk[start..at].has('\n')
  claim every before: List<u8> {
    done = before + chunk[..start]
    complete_lines(before + chunk[..at + 1])
        == complete_lines(done) + [kept(half_line(done) + chunk[start..at])]
      and half_line(before + chunk[..at + 1]).size == 0
  } by {
    with_piece(before + chunk[..start], chunk[start..at])
    with_newline(before + chunk[..start] + chunk[start..at])
  }
}

proof fn ends_chunk(chunk: [u8], start: Int) {
  require 0 <= start <= chunk.size, not chunk[start..].has('\n')
  claim every before: List<u8> {
    done = before + chunk[..start]
    complete_lines(before + chunk) == complete_lines(done)
      and half_line(before + chunk) == half_line(done) + chunk[start..]
  } by {
    with_piece(before + chunk[..start], chunk[start..])
  }
}

proof fn with_newline(file: [u8]) {
  claim complete_lines(file + ['\n']) == complete_lines(file) + [kept(half_line(file))]
  claim half_line(file + ['\n']).size == 0
}

proof fn with_piece(file: [u8], piece: [u8]) {
  require not piece.has('\n')
  claim complete_lines(file + piece) == complete_lines(file)
  claim half_line(file + piece) == half_line(file) + piece

  if file.find_last('\n') is some(at) {
    (done, rest) = (file[..at], file[at + 1..])
    prove file == done + ['\n'] + rest and file + piece == done + ['\n'] + (rest + piece)
    parts_join(done, '\n', rest + piece)
  }
}
