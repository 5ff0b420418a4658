// Reads the log from where the last run stopped.
import bytes { Bytes }
import file_details
import io
import ./position { Position }

const chunk_bytes = 256 * 1024

pub data Bookmark { position: Position }

pub Bookmark is Bytes

pub type LogFiles { file: io.File, position: Position, end: Size }

pub fn LogFiles.open(path: Path, bookmarks: [Bookmark]) -> LogFiles {
  file = file_details.open_regular_file(path)
  var position = Position.start()
  if bookmarks.first() is some(saved) and holds(file, saved.position) { position = saved.position }
  LogFiles { end: file.size(), file, position }
}

// Returns the next lines, or none once all has been read. Count them before saving the bookmarks.
pub fn LogFiles.read(edit self) -> List<List<u8>>? {
  if @position.offset >= @end { return none }
  size = min(@end - @position.offset, chunk_bytes)
  chunk = @file.read_exact(@position.offset, size) else fail @file.error(:changed)
  @position.advance(chunk)
}

pub fn LogFiles.bookmarks(self) -> List<Bookmark> { [Bookmark { position: @position }] }

// Whether the file has the bytes that were read up to this position, going by both their ends.
fn holds(file: io.File, position: Position) -> Bool {
  has_bytes(file, 0, position.head)
    and has_bytes(file, position.offset - position.tail.size, position.tail)
}

fn has_bytes(file: io.File, at: Size, expected: [u8]) -> Bool {
  file.read_exact(at, expected.size) is some(found) and found == expected
}
