// Reads a log and its rotated files, so that each byte is read once whatever it's called by then.
//
// A renamed file is known by its inode. But inodes are reused, and logrotate's copytruncate moves
// the lines to another one, so a position only ever applies to a file that has the bytes it read.
import bytes { Bytes }
import file_details
import io
import system
import zone { Zone }
import ./file_versions
import ./log_clock { Origin }
import ./log_source { Bookmark, Source, holds }
import ./position { Position }
import ./read_order { Stretch }
import ./rotated_names

const chunk_bytes = 64 * 1024

// A writer may go on using a file that was removed or moved away, so it stays open this long.
const linger = 5m

// How many positions to keep for files that have gone, in case one comes back.
const max_strays = 32

// What the last survey found under the log's own name.
pub data Current {
  inode: Int? = none,
  // Whether its role is `superseded_log`.
  is_superseded: Bool = false,
}

pub Current is Bytes

// Some lines of one file.
pub data Batch { lines: List<List<u8>>, origin: Origin }

pub type LogFiles {
  path: Path,
  pub readonly folder: Path,
  pub readonly name: Text,
  // Dated files that were last written before this are left unread, unless they have a bookmark.
  dated_since: Moment,
  pub readonly current: Current,
  // Oldest first.
  sources: List<Source> = [],
  // What's left to read of what the last survey found.
  stretches: Deque<Stretch> = Deque(),
  // The positions that have lost their files, oldest first.
  strays: List<Bookmark> = [],
  // The rotated files that there's been a warning about.
  unreadable: Set<Text> = Set(),
  // Every line that a position has moved past since this was opened.
  pub readonly lines_read: ProofOnly<List<List<u8>>> = proof_only([]),
}

pub fn LogFiles.open(
  take path: Path,
  bookmarks: [Bookmark],
  dated_since: Moment = Moment.epoch(),
  current: Current = Current {},
) -> LogFiles {
  claim if succeeds { result.lines_read.size == 0 }

  name = system.decode_file_name((path.name() else fail io.error(path, :is_folder)).bytes)
  folder = path.parent() else "."
  var log = LogFiles { path, folder, name, dated_since, current }

  // Whatever a file has been renamed to, it's still ours if it has the same inode and bytes.
  var candidates = io.list(log.folder).map(entry => (log.sibling(entry.name), entry.stat))
  if io.stat(log.path) is some(stat) {
    candidates.push((log.path, stat))
  } else if bookmarks.is_empty() {
    // A log that has been read before may be between two files, but this is more likely a typo.
    fail io.error(log.path, :missing)
  }

  for bookmark in bookmarks {
    found = candidates.first_where(((_, stat)) => stat.inode == bookmark.inode)
    opened = if found is some((found_path, _)) { log.open_rotated(found_path) } else { none }
    file = take opened else {
      log.strays.push(bookmark)
      continue
    }

    if file_versions.is_file_of(file, bookmark, bookmarks) {
      at = log.add(file)
      log.sources[at].position = bookmark.position
      log.sources[at].modified = bookmark.modified
      log.sources[at].is_truncation_copy = bookmark.is_truncation_copy
      log.sources[at].role = if bookmark.was_current { :log } else { :rotated }
    } else {
      log.strays.push(Bookmark { ..bookmark, inode: none })
    }
  }

  log
}

// Looks at what has been written and rotated, so that `read` can return everything up to now. Both
// fail with :changed if a file is truncated under them, and then it takes another survey.
pub fn LogFiles.survey(edit self, local_zone: Zone) {
  claim @lines_read == old @lines_read

  @stretches.clear()
  _ = @release_truncated()
  @open_listed()
  for edit source in @sources { source.stat = source.file.stat() }
  read_order.sort_oldest_first(edit @sources)
  is_superseded = @current.is_superseded or file_versions.is_log_left_behind(@sources)
  for edit source in @sources {
    if source.is_current() {
      source.role = if is_superseded { :superseded_log } else { :log }
    }
  }

  for at in 0..@sources.size {
    @sources[at].is_redundant = file_versions.is_redundant(@sources, at)
  }

  // A copy would look like a file of its own if the log had been truncated since the first check.
  if @release_truncated() { fail io.error(@path, :changed) }

  @mark_truncated_copies()
  @resume_unread()
  @review_strays()
  @close_idle()
  @stretches = read_order.plan(@sources, local_zone)
}

// Returns the next lines, or none once it has read all that the survey found. Count them before
// saving the bookmarks.
pub fn LogFiles.read(edit self) -> Batch? {
  // A position only moves if the lines that it passes are returned.
  claim Position.advance.calls.size <= 1
  claim if succeeds and result is some(batch) {
    last Position.advance returned cut
      and cut == batch.lines
      and @lines_read == old @lines_read + batch.lines
  } else {
    Position.advance never called and @lines_read == old @lines_read
  }

  // It moves over the bytes that the file has there, just after those that were read last.
  claim before Position.advance(reached, next) {
    any io.File.read_exact(_, at, _) returned found {
      at + reached.tail.size == reached.offset
        and found is some(both)
        and both == reached.tail + next
    }
  }

  stretch = try @stretches.first()
  edit source = @sources[stretch.source]
  size = min(stretch.end - source.position.offset, chunk_bytes)

  // Reading the last bytes again in the same call shows that the new ones follow them.
  known = source.position.tail.size
  chunk = source.file.read_exact(source.position.offset - known, known + size)
    else fail source.file.error(:changed)
  if chunk[..known] != source.position.tail { fail source.file.error(:changed) }

  source.needs_sync = true
  origin = Origin {
    written_at: source.stat.modified.moment(),
    is_truncation_copy: source.is_truncation_copy,
  }

  source.modified = origin.written_at
  source.active_at = Clock.monotonic()
  complete = source.position.advance(chunk[known..])
  if source.position.offset == stretch.end { _ = @stretches.pop_front() }
  @lines_read = proof_only(@lines_read + complete)
  Batch { lines: complete, origin }
}

// When the newest file that has been read from was last written, as of the survey.
pub fn LogFiles.written_at(self) -> Moment? {
  @sources
    .filter_map(source => if source.position.offset > 0 {
      some(source.stat.modified.moment())
    } else {
      none
    })
    .max()
}

// Makes what has been read durable. If a power cut took it from the log but left it in the state,
// the log would seem to have been truncated, and all of it would be counted again.
pub fn LogFiles.sync(edit self) {
  for edit source in @sources {
    if not source.needs_sync { continue }
    source.file.sync() catch e {
      if e.reason is :canceled { fail e }
      if e.reason is not :unsupported | :read_only { Log.line("unseen: can't sync {e}") }
    }

    source.needs_sync = false
  }
}

pub fn LogFiles.bookmarks(self) -> List<Bookmark> {
  // No position is left out, or its file would be counted again after a restart.
  claim every stray in @strays { result.has(stray) }
  claim every source in @sources {
    if source.position.offset > 0 {
      any saved in result {
        saved.position == source.position and saved.inode == source.stat.inode
      }
    }
  }

  var all = copy @strays
  for source in @sources {
    if source.position.offset > 0 { all.push(source.bookmark(source.stat.inode)) }
  }

  all
}

// Starts again in each file that no longer has what was read from it, and says if there was one.
fn LogFiles.release_truncated(edit self) -> Bool {
  var was_truncated = false
  for edit source in @sources {
    if holds(source.file, source.position) { continue }
    @strays.push(source.bookmark(none))
    (source.position, source.needs_sync, was_truncated) = (Position.start(), true, true)
  }

  was_truncated
}

fn LogFiles.open_listed(edit self) {
  current = some(file_details.open_regular_file(@path)) catch io.Error { reason: :missing, .. } {
    none
  }

  rotated = io.list_names(@folder).filter(name => rotated_names.is_rotated_name(name, @name))
  for edit source in @sources { source.is_listed = false }
  for name in rotated {
    at = @add(@open_rotated(@sibling(name)) else continue)
    @sources[at].is_listed = true
    if rotated_names.is_dated_name(name, @name) { @sources[at].is_dated = true }
  }

  at = @add(take current else return)
  for index, edit source in @sources {
    source.role = if index == at { :log } else { :rotated }
  }

  @sources[at].is_listed = true
  @take_over_replaced(at)
}

fn LogFiles.take_over_replaced(edit self, current: Size) {
  at = file_versions.replaced_by(@sources[current], @sources) else return
  @sources[current].position = @sources[at].position
  @sources[current].modified = @sources[at].modified
  _ = @sources.remove(at)
}

// If the log was truncated, any unread rotated file is a copy of it. Where nothing had been read of
// the log, that only shows in its being the same file, and having changed since the other did.
fn LogFiles.mark_truncated_copies(edit self) {
  log = @sources.first_where(source => source.is_current() and source.is_unread()) else return
  (is_same_file, changed_at) = (@current.inode == log.stat.inode, log.stat.modified)
  was_truncated = @strays.any(stray => stray.was_current and stray.inode is none)
  for edit source in @sources {
    if source.is_current() or not source.has_more() or source.position.offset > 0 { continue }
    if was_truncated or (is_same_file and source.stat.modified <= changed_at) {
      source.is_truncation_copy = true
    }
  }
}

// Starts each unread file after what was read of it before, in itself or in its original.
fn LogFiles.resume_unread(edit self) {
  // The log has the first claim on its own position.
  if @sources.find_where(source => source.is_current()) is some(at) { @resume(at) }
  for at in 0..@sources.size {
    if not @sources[at].is_current() { @resume(at) }
  }

  log = @sources.first_where(source => source.is_current()) else return
  @current = Current {
    inode: log.stat.inode,
    is_superseded: log.is_redundant and log.stat.size > 0,
  }
}

fn LogFiles.resume(edit self, at: Size) {
  source = @sources[at]
  if not source.is_unread() or source.is_redundant { return }

  var start = file_versions.head_start(source, @sources, @strays)
  if @may_have_been_counted(source) {
    (start.position, start.modified) = (source.end(), source.stat.modified.moment())
  }

  // Nothing fails from here on. The position moves, so no two files are read for the same lines.
  (@sources[at].position, @sources[at].modified) = (start.position, start.modified)
  for index in start.shorter_versions { @supersede(index) }
  if start.stray is some(index) { @settle_stray(index, at) }
}

// Whether an older release may have counted this file as the log, and then dropped its stray.
// Starting at its end gives it a bookmark, so that only what's added is read, whatever happens to
// its time.
fn LogFiles.may_have_been_counted(self, source: Source) -> Bool {
  source.is_dated and not source.is_current() and source.stat.modified.moment() < @dated_since
}

// A longer version has taken this file's position, so it's left unread until it has something else.
fn LogFiles.supersede(edit self, at: Size) {
  (@sources[at].position, @sources[at].is_redundant) = (Position.start(), true)
  if @sources[at].is_current() { @current.is_superseded = true }
}

// The source at `heir` has gone on from this stray. The stray is kept if its original may come
// back, or a fuller copy may need it. An early copy only shows that nothing was missed if the
// original was truncated.
fn LogFiles.settle_stray(edit self, index: Size, heir: Size) {
  source = @sources[heir]
  edit stray = @strays[index]
  is_whole = source.position.offset >= stray.position.offset
  if is_whole or stray.inode is none { stray.was_current = false }
  if is_whole and (stray.inode is none or stray.inode == source.stat.inode) {
    _ = @strays.remove(index)
  }
}

// Warns if the log's position has found no file, and forgets the oldest of those that haven't.
fn LogFiles.review_strays(edit self) {
  for edit stray in @strays {
    if stray.was_current {
      end = stray.position.offset
      Log.line("unseen: the old {@name} is gone. Lines after byte {end} may have been missed")
    }

    stray.was_current = false
  }

  // While the log is missing, its whole folder may be, and every file in it may come back.
  if @sources.any(source => source.is_current() and source.is_listed) {
    @strays.remove_range(0, max(@strays.size - max_strays, 0))
  }
}

fn LogFiles.close_idle(edit self) {
  now = Clock.monotonic()
  for edit source in @sources {
    if source.is_listed or source.has_more() { source.active_at = now }
    if now - source.active_at > linger and source.position.offset > 0 {
      @strays.push(Bookmark { ..source.bookmark(source.stat.inode), was_current: false })
    }
  }

  @sources.retain(source => now - source.active_at <= linger)
}

// Returns the index of the file's source, which is added unless the file is already open.
fn LogFiles.add(edit self, take file: io.File) -> Size {
  stat = file.stat()
  if @sources.find_where(source => source.stat.is_same_file(stat)) is some(at) { return at }
  @sources.push(Source { file, stat, active_at: Clock.monotonic() })
  @sources.size - 1
}

// Returns none if the file has just been renamed, or isn't ours to read.
fn LogFiles.open_rotated(edit self, path: Path) -> io.File? {
  some(file_details.open_regular_file(path)) catch e {
    if e.reason is not :missing | :denied | :is_folder | :not_file { fail e }
    if e.reason is :denied and not @unreadable.has(e.path) {
      @unreadable.add(e.path)
      Log.line("unseen: skipping {e}")
    }

    none
  }
}

fn LogFiles.sibling(self, name: Str) -> Path { "{@folder}/{name}" }
