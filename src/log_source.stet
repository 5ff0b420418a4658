// One file that's open for reading, which is the log or one of its rotated files.
import bytes { Bytes }
import io
import ./position { Position }

pub type Role =
  // It was the last to be found under the log's name. A new log may well begin as an old one did,
  // so it's read even if it repeats another file.
  | log
  // It has the log's name, but a rotated file has all its lines, and is read in its place. A mirror
  // is like that from when the rotated file arrives until the new log does.
  | superseded_log
  | rotated

pub data Source {
  file: io.File,

  // What has been read of it. These are saved in its Bookmark.
  position: Position = Position.start(),
  modified: Moment? = none,
  is_truncation_copy: Bool = false,

  // What the last survey found.
  stat: io.Stat,
  role: Role = :rotated,
  // Whether it was under the log's name or a rotated one, and not removed or moved away.
  is_listed: Bool = false,
  // Whether another source has all of its bytes, so that it isn't read.
  is_redundant: Bool = false,
  // Where a rotated file with more to read belongs among the others.
  first_time: Moment? = none,

  needs_sync: Bool = true,
  // When it was last listed or read.
  active_at: MonotonicTime,
  // Only for an old state: whether it has been found under a dated name.
  is_dated: Bool = false,
}

// A position as it's saved, or as it's kept once it has lost its file. Then it's called a stray.
pub data Bookmark {
  position: Position,
  // This is none once the file has been seen without those bytes.
  inode: Int?,
  // Whether this was the position in the log itself at the last survey.
  was_current: Bool,
  // When the file had last been written, as of the latest read. The first releases didn't save
  // this.
  modified: Moment? = none,
  // Whether the file is the copy that logrotate's copytruncate made.
  is_truncation_copy: Bool = false,
}

pub Bookmark is Bytes { is_truncation_copy as "is_copied" }

// Whether it's the log itself, and hasn't been rotated.
pub fn Source.is_current(self) -> Bool { @role is not :rotated }

pub fn Source.is_unread(self) -> Bool { @position.offset == 0 }

pub fn Source.has_more(self) -> Bool { not @is_redundant and @position.offset < @stat.size }

pub fn Source.bookmark(self, inode: Int?) -> Bookmark {
  Bookmark {
    position: @position,
    inode,
    was_current: @is_current(),
    modified: @modified,
    is_truncation_copy: @is_truncation_copy,
  }
}

// The position that reading all of it would lead to.
pub fn Source.end(self) -> Position {
  size = min(@stat.size, position.sample_bytes)
  head = @file.read_exact(0, size) else fail @file.error(:changed)
  tail = @file.read_exact(@stat.size - size, size) else fail @file.error(:changed)
  Position.after(@stat.size, head, tail)
}

// Whether the file has the bytes that were read up to this position, going by both their ends.
pub fn holds(file: io.File, reached: Position) -> Bool {
  has_bytes(file, 0, reached.head)
    and has_bytes(file, reached.offset - reached.tail.size, reached.tail)
}

fn has_bytes(file: io.File, at: Size, expected: [u8]) -> Bool {
  file.read_exact(at, expected.size) is some(found) and found == expected
}
