// What the log's files need only if an older release saved their bookmarks.
part of log_files

// A release that didn't read dated files may have counted this one while it was the log, and then
// dropped its stray. Starting at its end gives it a bookmark, so that only what's added is read,
// whatever happens to its time.
fn LogFiles.skip_legacy_lines(self, source: Source, edit start: file_versions.HeadStart) {
  last_write = source.stat.modified.moment()
  if source.is_dated and not source.is_current() and last_write < @dated_since {
    (start.position, start.modified) = (source.end(), last_write)
  }
}
