// Reads a log and its rotated files, so that each byte is read once whatever it's called by then.
//
// A renamed file is known by its inode. But inodes are reused, and logrotate's copytruncate moves
// the lines to another one, so a position only ever applies to a file that has the bytes it read.
//
// Each pass begins with a survey, which is in log_survey.stet. This file reads what that found, and
// turns positions into bookmarks and back.
part log_survey, upgrades/log_files

import bytes { Bytes }
import file_details
import io
import system
import zone { Zone }
import ./file_versions
import ./log_clock { Origin }
import ./log_source { Bookmark, Source, holds }
import ./position { Position }
import ./read_order { Stretch }
import ./rotated_names

const chunk_bytes = 64 * 1024

// What the last survey found under the log's own name.
pub data Current {
  inode: Int? = none,
  // Whether its role is `superseded_log`.
  is_superseded: Bool = false,
}

pub Current is Bytes

// Some lines of one file.
pub data Batch { lines: List<List<u8>>, origin: Origin }

pub type LogFiles {
  path: Path,
  pub readonly folder: Path,
  pub readonly name: Text,
  // Only for an old state: dated files that were last written before this are left unread, unless
  // they have a bookmark.
  dated_since: Moment,
  pub readonly current: Current,
  // Oldest first.
  sources: List<Source> = [],
  // What's left to read of what the last survey found.
  stretches: Deque<Stretch> = Deque(),
  // The positions that have lost their files, oldest first.
  strays: List<Bookmark> = [],
  // The rotated files that there's been a warning about.
  unreadable: Set<Text> = Set(),
  // Every line that a position has moved past since this was opened.
  pub readonly lines_read: ProofOnly<List<List<u8>>> = proof_only([]),
}

pub fn LogFiles.open(
  take path: Path,
  bookmarks: [Bookmark],
  dated_since: Moment = Moment.epoch(),
  current: Current = Current {},
) -> LogFiles {
  claim if succeeds { result.lines_read.size == 0 }

  name = system.decode_file_name((path.name() else fail io.error(path, :is_folder)).bytes)
  folder = path.parent() else "."
  var log = LogFiles { path, folder, name, dated_since, current }

  // Whatever a file has been renamed to, it's still ours if it has the same inode and bytes.
  var candidates = io.list(log.folder).map(entry => (log.sibling(entry.name), entry.stat))
  if io.stat(log.path) is some(stat) {
    candidates.push((log.path, stat))
  } else if bookmarks.is_empty() {
    // A log that has been read before may be between two files, but this is more likely a typo.
    fail io.error(log.path, :missing)
  }

  for bookmark in bookmarks {
    found = candidates.first_where(((_, stat)) => stat.inode == bookmark.inode)
    opened = if found is some((found_path, _)) { log.open_rotated(found_path) } else { none }
    file = take opened else {
      log.strays.push(bookmark)
      continue
    }

    if file_versions.is_file_of(file, bookmark, bookmarks) {
      at = log.add(file)
      log.sources[at].position = bookmark.position
      log.sources[at].modified = bookmark.modified
      log.sources[at].is_truncation_copy = bookmark.is_truncation_copy
      log.sources[at].role = if bookmark.was_current { :log } else { :rotated }
    } else {
      log.strays.push(Bookmark { ..bookmark, inode: none })
    }
  }

  log
}

// Returns the next lines, or none once it has read all that the survey found. Count them before
// saving the bookmarks.
pub fn LogFiles.read(edit self) -> Batch? {
  // A position only moves if the lines that it passes are returned.
  claim Position.advance.calls.size <= 1
  claim if succeeds and result is some(batch) {
    last Position.advance returned cut
      and cut == batch.lines
      and @lines_read == old @lines_read + batch.lines
  } else {
    Position.advance never called and @lines_read == old @lines_read
  }

  // It moves over the bytes that the file has there, just after those that were read last.
  claim before Position.advance(reached, next) {
    any io.File.read_exact(_, at, _) returned found {
      at + reached.tail.size == reached.offset
        and found is some(both)
        and both == reached.tail + next
    }
  }

  stretch = try @stretches.first()
  edit source = @sources[stretch.source]
  size = min(stretch.end - source.position.offset, chunk_bytes)

  // Reading the last bytes again in the same call shows that the new ones follow them.
  known = source.position.tail.size
  chunk = source.file.read_exact(source.position.offset - known, known + size)
    else fail source.file.error(:changed)
  if chunk[..known] != source.position.tail { fail source.file.error(:changed) }

  source.needs_sync = true
  origin = Origin {
    written_at: source.stat.modified.moment(),
    is_truncation_copy: source.is_truncation_copy,
  }

  source.modified = origin.written_at
  source.active_at = Clock.monotonic()
  complete = source.position.advance(chunk[known..])
  if source.position.offset == stretch.end { _ = @stretches.pop_front() }
  @lines_read = proof_only(@lines_read + complete)
  Batch { lines: complete, origin }
}

// When the newest file that has been read from was last written, as of the survey.
pub fn LogFiles.written_at(self) -> Moment? {
  @sources
    .filter_map(source => if source.position.offset > 0 {
      some(source.stat.modified.moment())
    } else {
      none
    })
    .max()
}

// Makes what has been read durable. If a power cut took it from the log but left it in the state,
// the log would seem to have been truncated, and all of it would be counted again.
pub fn LogFiles.sync(edit self) {
  for edit source in @sources {
    if not source.needs_sync { continue }
    source.file.sync() catch e {
      if e.reason is :canceled { fail e }
      if e.reason is not :unsupported | :read_only { Log.line("unseen: can't sync {e}") }
    }

    source.needs_sync = false
  }
}

pub fn LogFiles.bookmarks(self) -> List<Bookmark> {
  // No position is left out, or its file would be counted again after a restart.
  claim every stray in @strays { result.has(stray) }
  claim every source in @sources {
    if source.position.offset > 0 {
      any saved in result {
        saved.position == source.position and saved.inode == source.stat.inode
      }
    }
  }

  var all = copy @strays
  for source in @sources {
    if source.position.offset > 0 { all.push(source.bookmark(source.stat.inode)) }
  }

  all
}

// Returns the index of the file's source, which is added unless the file is already open.
fn LogFiles.add(edit self, take file: io.File) -> Size {
  stat = file.stat()
  if @sources.find_where(source => source.stat.is_same_file(stat)) is some(at) { return at }
  @sources.push(Source { file, stat, active_at: Clock.monotonic() })
  @sources.size - 1
}

// Returns none if the file has just been renamed, or isn't ours to read.
fn LogFiles.open_rotated(edit self, path: Path) -> io.File? {
  some(file_details.open_regular_file(path)) catch e {
    if e.reason is not :missing | :denied | :is_folder | :not_file { fail e }
    if e.reason is :denied and not @unreadable.has(e.path) {
      @unreadable.add(e.path)
      Log.line("unseen: skipping {e}")
    }

    none
  }
}

fn LogFiles.sibling(self, name: Str) -> Path { "{@folder}/{name}" }
