// Moves lines from the log to the tally, saves the result, and sends out digests.
import io
import tasks
import zone { Zone }
import ./digest { Digest }
import ./findings { Rules }
import ./lines
import ./log_files { LogFiles }
import ./log_watch { LogWatch }
import ./store { State }

// After a crash, the lines since the last save are read again.
const save_interval = 5s

const retry_interval = 5s

pub type Follower {
  folder: Path,
  local_zone: Zone,
  rules: Rules,
  log: LogFiles,
  state: State,
  has_unsaved_lines: Bool = false,
  save_tried_at: MonotonicTime,
  reported_at: MonotonicTime? = none,
}

// The caller has to hold the folder's lock.
pub fn Follower.open(
  log_path: Path,
  take folder: Path,
  take local_zone: Zone,
  rules: Rules,
) -> Follower {
  state = store.load(folder) else State {}
  log = LogFiles.open(log_path, state.bookmarks)
  Follower { folder, local_zone, rules, log, state, save_tried_at: Clock.monotonic() }
}

// Reads what's there, and reports on it.
pub fn Follower.run_once(edit self) {
  @round(0s) catch e {
    if not tasks.is_canceled() { fail e }
  }

  as_cleanup(() => @save())
}

// Follows the log until the task is canceled.
pub fn Follower.run(edit self, digest_interval: Duration) {
  watch = LogWatch.start(@log.folder, @log.name)

  // A failure at the start is probably in the setup, so it's fatal.
  @round(digest_interval) catch e {
    if not tasks.is_canceled() { fail e }
  }

  // A later one may pass, such as a full disk, or a new log that hasn't been given its owner yet.
  var last_failure: io.Error? = none
  while not tasks.is_canceled() {
    watch.wait()
    @round(digest_interval) catch e {
      if tasks.is_canceled() { break }
      if e.reason is :closed { fail e }
      if last_failure != e { Log.line("unseen: {e}. It will keep trying") }
      last_failure = e
      _ = tasks.sleep(retry_interval)
      continue
    }

    last_failure = none
  }

  as_cleanup(() => @save())
}

fn Follower.round(edit self, digest_interval: Duration) {
  @catch_up()
  if @reported_at is none
      or (@reported_at is some(last) and Clock.monotonic() - last >= digest_interval) {
    @report()
    @reported_at = Clock.monotonic()
  }

  @save_if_due()
}

// Counts every line that's in the log now.
fn Follower.catch_up(edit self) {
  loop {
    @count_new_lines() catch io.Error { reason: :changed, .. } { continue }
    return
  }
}

fn Follower.count_new_lines(edit self) {
  surveyed_at = Clock.now()
  @log.survey()
  while @log.read() is some(batch) {
    // The position is already past these lines, so nothing may fail or save until they're counted.
    now = Clock.now()
    for raw in batch {
      line = lines.parse(raw, @local_zone, now, @state.tally.clock.now)
      @state.tally.count(line, surveyed_at, @rules)
    }

    @has_unsaved_lines = true
    @save_if_due()
    if not tasks.yield_now() { fail io.error(@log.folder, :canceled) }
  }

  if @state.tally.lines > 0 {
    @state.tally.catch_up(surveyed_at, @log.written_at() else surveyed_at)
  }
}

fn Follower.report(edit self) {
  @send_outbox()
  findings = @state.tally.take_findings(@rules)
  if findings.is_empty() { return }

  @state.digests_made += 1
  @state.outbox = Digest { number: @state.digests_made, at: Clock.now(), findings }
  @send_outbox()
}

// The digest is saved first, so after a crash the same one is sent again under the same name.
fn Follower.send_outbox(edit self) {
  claim if succeeds { @state.outbox is none }
  claim before store.save_digest(_, _, _) { store.save returned _ }
  claim before io.write_stdout(_) { store.save_digest returned _ }

  digest = copy @state.outbox else return
  @save()
  store.save_digest(@folder, digest.file_name(), digest.full_text(@local_zone))
  io.write_stdout(digest.summary(@local_zone))
  @state.outbox = none
  @save()
}

fn Follower.save_if_due(edit self) {
  if @has_unsaved_lines and Clock.monotonic() - @save_tried_at >= save_interval { @save() }
}

fn Follower.save(edit self) {
  (@has_unsaved_lines, @save_tried_at) = (true, Clock.monotonic())
  @log.sync()
  @state.bookmarks = @log.bookmarks()
  store.save(@folder, @state)
  (@has_unsaved_lines, @save_tried_at) = (false, Clock.monotonic())
}
