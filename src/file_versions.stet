// Tells whether one file is a version of another, which has the same lines with more or fewer at
// the end. Nothing here changes a position. LogFiles asks, and acts on the answers.
//
// When the follower starts, `is_file_of` matches each bookmark with the file that has its inode.
// After that, a file that has a position needs no matching. So the other questions are only about
// an unread file, and each survey asks them in this order:
//
// 1. `replaced_by`: Is the log a new version of a file that has lost its name? Then it takes that
//    file's position.
// 2. `is_log_left_behind`: Is the log a shorter version of a file that was written later? Then it's
//    superseded, and from here on it counts as a rotated file.
// 3. `is_redundant`: Is a rotated file no more than the start of another file? Then it isn't read.
// 4. `head_start`: Otherwise, was the file's start read already, up to a stray (`position_from`) or
//    in a shorter file that's still open (`continues`)? Then it goes on from the furthest of those.
import io
import ./log_source { Bookmark, Source, holds }
import ./position { Position }
import ./read_order

// How long after it has reached the end of its original a copy may seem to have been written.
const max_copy_delay = 5s

// Whether the file that has this bookmark's inode is still the one that it was made in.
pub fn is_file_of(file: io.File, bookmark: Bookmark, all: [Bookmark]) -> Bool {
  holds(file, bookmark.position) and not is_outrun(file, bookmark, all)
}

// Whether the file was read further than this, as when a mirror's longer version of it has been
// given a shorter one's inode.
fn is_outrun(file: io.File, bookmark: Bookmark, all: [Bookmark]) -> Bool {
  size = file.size()
  not bookmark.was_current and bookmark.position.offset < size and all.any(other => {
    bookmark.position.offset < other.position.offset <= size and holds(file, other.position)
  })
}

// Finds the file that the log has replaced. An editor or rsync does that with a new file that
// starts with the same bytes.
pub fn replaced_by(log: Source, sources: [Source]) -> Size? {
  if not log.is_unread() { return none }

  sources.find_where(other => {
    not other.is_listed and not other.is_unread() and holds(log.file, other.position)
  })
}

// Whether the log is only the start of a file that was written after it, as a mirror's is from when
// its rotated file arrives until its own turn comes.
pub fn is_log_left_behind(sources: [Source]) -> Bool {
  log = sources.first_where(source => source.is_current() and source.is_unread()) else return false
  if log.stat.size == 0 { return false }

  sources.any(other => {
    (other.stat.size > log.stat.size or not other.is_unread())
      and other.stat.modified > log.stat.modified
      and holds(other.file, log.end())
      and not is_monotonous(log)
  })
}

// Whether a rotated file is only the start of another file, as while logrotate is copying the log.
// Of two equal ones, the first is read.
pub fn is_redundant(sources: [Source], at: Size) -> Bool {
  source = sources[at]
  if source.role is :log or not source.is_unread() { return false }
  if source.stat.size == 0 { return true }

  end = source.end()
  for index, other in sources {
    comes_first = other.role is :log or not other.is_unread() or index < at
    if index != at
        and (comes_first or other.stat.size > source.stat.size)
        and holds(other.file, end) {
      return true
    }
  }

  false
}

// How much of an unread file was read in other versions of it.
pub data HeadStart {
  // The furthest position in any of them, and when that one had last been written.
  position: Position = Position.start(),
  modified: Moment? = none,
  // The indexes of the stray that goes furthest in it, and of the sources that it continues.
  stray: Size? = none,
  shorter_versions: List<Size> = [],
}

pub fn head_start(source: Source, sources: [Source], strays: [Bookmark]) -> HeadStart {
  var start = HeadStart {}
  for index, stray in reverse strays {
    if position_from(source, stray) is some(found) and found.offset > start.position.offset {
      start = HeadStart { position: found, modified: stray.modified, stray: index }
    }
  }

  for index, other in sources {
    if not continues(source, other) { continue }

    start.shorter_versions.push(index)
    if other.position.offset > start.position.offset {
      (start.position, start.modified) = (other.position, other.modified)
    }
  }

  start
}

// Returns where to go on, if this is the stray's own file come back, or a copy of it such as
// copytruncate makes.
fn position_from(source: Source, stray: Bookmark) -> Position? {
  // A new log may well begin as some other, older file did.
  if source.role is :log and not stray.was_current and stray.inode != source.stat.inode {
    return none
  }

  if holds(source.file, stray.position) { return stray.position }

  // We may have read further after the copy was made, so that it has nothing new. Only its start
  // can be compared, which a later file may share, but that one would have been written later.
  is_earlier = if stray.modified is some(last_write) {
    source.stat.modified.moment() <= last_write + max_copy_delay
  } else {
    stray.was_current  // Only for an old state, which has no such time.
  }

  if source.role is :log or not is_earlier or source.stat.size >= stray.position.offset {
    return none
  }

  end = source.end()
  if stray.position.head.starts_with(end.head) { end } else { none }
}

// Whether a rotated file is a longer version of one that has been read from, as a mirror gets.
fn continues(source: Source, other: Source) -> Bool {
  source.role is not :log
    and not other.is_unread()
    and other.stat.size < source.stat.size
    and holds(source.file, other.position)
    and holds(source.file, other.end())
    and not (other.is_listed and is_monotonous(other))
}

// Whether it has no time and ends by repeating itself, so that another file may well say the same.
fn is_monotonous(source: Source) -> Bool {
  tail = source.end().tail
  tail.size > 1
    and tail[..tail.size - 1].contains(tail[tail.size / 2..])
    and read_order.first_time(source) is none
}
