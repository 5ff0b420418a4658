// Finds the log's files, and decides which position belongs to each.
part of log_files

// A writer may go on using a file that was removed or moved away, so it stays open this long.
const linger = 5m

// How many positions to keep for files that have gone, in case one comes back.
const max_strays = 32

// Looks at what has been written and rotated, so that `read` can return everything up to now. Both
// fail with :changed if a file is truncated under them, and then it takes another survey.
pub fn LogFiles.survey(edit self, local_zone: Zone) {
  claim @lines_read == old @lines_read

  // The stretches know their sources by index, and the steps below add, remove and sort those.
  @stretches.clear()

  // This comes first, since the other steps trust a source to have the bytes up to its position.
  _ = @release_truncated()

  // The rest of the survey goes by one set of sizes, and `read` stops at those.
  @open_listed()
  for edit source in @sources { source.stat = source.file.stat() }

  // Of two equal files the first is read, so they're sorted before they're compared. The log's role
  // decides whether it can be redundant itself.
  read_order.sort_oldest_first(edit @sources)
  @decide_log_role()
  for at in 0..@sources.size {
    @sources[at].is_redundant = file_versions.is_redundant(@sources, at)
  }

  // A copy would look like a file of its own if the log had been truncated since the first check.
  if @release_truncated() { fail io.error(@path, :changed) }

  // A copy is known by being unread, by the log's stray and by what the last survey found. The two
  // steps after the marking change all of those.
  @mark_truncation_copies()
  @resume_unread()
  @note_current()

  // Only now is it known which strays have found no file, and which files have more to read.
  @review_strays()
  @close_idle()
  @stretches = read_order.plan(@sources, local_zone)
}

// Starts again in each file that no longer has what was read from it, and says if there was one.
fn LogFiles.release_truncated(edit self) -> Bool {
  var was_truncated = false
  for edit source in @sources {
    if holds(source.file, source.position) { continue }
    @strays.push(source.bookmark(none))
    (source.position, source.needs_sync, was_truncated) = (Position.start(), true, true)
  }

  was_truncated
}

// Opens the files that have the log's name or a rotated one. The others stay open, as unlisted.
fn LogFiles.open_listed(edit self) {
  current = some(file_details.open_regular_file(@path)) catch io.Error { reason: :missing, .. } {
    none
  }

  rotated = io.list_names(@folder).filter(name => rotated_names.is_rotated_name(name, @name))
  for edit source in @sources { source.is_listed = false }
  for name in rotated {
    at = @add(@open_rotated(@sibling(name)) else continue)
    @sources[at].is_listed = true
    if rotated_names.is_dated_name(name, @name) { @sources[at].is_dated = true }
  }

  at = @add(take current else return)
  for index, edit source in @sources {
    source.role = if index == at { :log } else { :rotated }
  }

  @sources[at].is_listed = true
  @take_over_replaced(at)
}

fn LogFiles.take_over_replaced(edit self, current: Size) {
  at = file_versions.replaced_by(@sources[current], @sources) else return
  @sources[current].position = @sources[at].position
  @sources[current].modified = @sources[at].modified
  _ = @sources.remove(at)
}

// A superseded log stays so for as long as each survey finds it redundant.
fn LogFiles.decide_log_role(edit self) {
  is_superseded = @current.is_superseded or file_versions.is_log_left_behind(@sources)
  for edit source in @sources {
    if source.is_current() {
      source.role = if is_superseded { :superseded_log } else { :log }
    }
  }
}

// If the log was truncated, any unread rotated file is a copy of it. Where nothing had been read of
// the log, that only shows in its being the same file, and having changed since the other did.
fn LogFiles.mark_truncation_copies(edit self) {
  log = @sources.first_where(source => source.is_current() and source.is_unread()) else return
  (is_same_file, changed_at) = (@current.inode == log.stat.inode, log.stat.modified)
  was_truncated = @strays.any(stray => stray.was_current and stray.inode is none)
  for edit source in @sources {
    if source.is_current() or not source.has_more() or not source.is_unread() { continue }
    if was_truncated or (is_same_file and source.stat.modified <= changed_at) {
      source.is_truncation_copy = true
    }
  }
}

// Starts each unread file after what was read of it before, in itself or in its original.
fn LogFiles.resume_unread(edit self) {
  // The log has the first claim on its own position.
  if @sources.find_where(source => source.is_current()) is some(at) { @resume(at) }
  for at in 0..@sources.size {
    if not @sources[at].is_current() { @resume(at) }
  }
}

fn LogFiles.resume(edit self, at: Size) {
  source = @sources[at]
  if not source.is_unread() or source.is_redundant { return }

  var start = file_versions.head_start(source, @sources, @strays)
  @skip_legacy_lines(source, edit start)

  // Nothing fails from here on. The position moves, so no two files are read for the same lines.
  (@sources[at].position, @sources[at].modified) = (start.position, start.modified)
  for index in start.shorter_versions { @supersede(index) }
  if start.stray is some(index) { @settle_stray(index, at) }
}

// A longer version has taken this file's position, so it's left unread until it has something else.
fn LogFiles.supersede(edit self, at: Size) {
  (@sources[at].position, @sources[at].is_redundant) = (Position.start(), true)
  if @sources[at].is_current() { @current.is_superseded = true }
}

// The source at `heir` has gone on from this stray. The stray is kept if its original may come
// back, or a fuller copy may need it. An early copy only shows that nothing was missed if the
// original was truncated.
fn LogFiles.settle_stray(edit self, index: Size, heir: Size) {
  source = @sources[heir]
  edit stray = @strays[index]
  is_whole = source.position.offset >= stray.position.offset
  if is_whole or stray.inode is none { stray.was_current = false }
  if is_whole and (stray.inode is none or stray.inode == source.stat.inode) {
    _ = @strays.remove(index)
  }
}

fn LogFiles.note_current(edit self) {
  log = @sources.first_where(source => source.is_current()) else return
  @current = Current {
    inode: log.stat.inode,
    is_superseded: log.is_redundant and log.stat.size > 0,
  }
}

// Warns if the log's position has found no file, and forgets the oldest of those that haven't.
fn LogFiles.review_strays(edit self) {
  for edit stray in @strays {
    if stray.was_current {
      end = stray.position.offset
      Log.line("unseen: the old {@name} is gone. Lines after byte {end} may have been missed")
    }

    stray.was_current = false
  }

  // While the log is missing, its whole folder may be, and every file in it may come back.
  if @sources.any(source => source.is_current() and source.is_listed) {
    @strays.remove_range(0, max(@strays.size - max_strays, 0))
  }
}

fn LogFiles.close_idle(edit self) {
  now = Clock.monotonic()
  for edit source in @sources {
    if source.is_listed or source.has_more() { source.active_at = now }
    if now - source.active_at > linger and source.position.offset > 0 {
      @strays.push(Bookmark { ..source.bookmark(source.stat.inode), was_current: false })
    }
  }

  @sources.retain(source => now - source.active_at <= linger)
}
