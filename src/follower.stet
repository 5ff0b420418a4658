// Moves lines from the log to the tally, saves the result, and sends out digests.
import io
import zone { Zone }
import ./digest { Digest }
import ./findings { Rules }
import ./lines
import ./log_files { LogFiles }
import ./store { State }

// After a crash, the lines since the last save are read again.
const save_interval = 5s

pub type Follower {
  folder: Path,
  local_zone: Zone,
  rules: Rules,
  log: LogFiles,
  state: State,
  saved_at: MonotonicTime,
}

// The caller has to hold the folder's lock.
pub fn Follower.open(
  log_path: Path,
  take folder: Path,
  take local_zone: Zone,
  rules: Rules,
) -> Follower {
  state = store.load(folder) else State {}
  log = LogFiles.open(log_path, state.bookmarks)
  Follower { folder, local_zone, rules, log, state, saved_at: Clock.monotonic() }
}

pub fn Follower.run_once(edit self) {
  @send_outbox()
  @catch_up()
  @report()
  @save()
}

fn Follower.report(edit self) {
  require @state.outbox is none

  findings = @state.tally.take_findings(@rules)
  if findings.is_empty() { return }

  @state.digests_made += 1
  @state.outbox = Digest { number: @state.digests_made, at: Clock.now(), findings }
  @send_outbox()
}

// The digest is saved first, so after a crash the same one is sent again under the same name.
fn Follower.send_outbox(edit self) {
  digest = copy @state.outbox else return
  @save()
  store.save_digest(@folder, digest.file_name(), digest.full_text(@local_zone))
  io.write_stdout(digest.summary(@local_zone))
  @state.outbox = none
  @save()
}

// Counts every line that's in the log now.
fn Follower.catch_up(edit self) {
  loop {
    @count_new_lines() catch io.Error { reason: :changed, .. } { continue }
    return
  }
}

fn Follower.count_new_lines(edit self) {
  surveyed_at = Clock.now()
  @log.survey()
  while @log.read() is some(batch) {
    now = Clock.now()
    for raw in batch {
      @state.tally.count(lines.parse(raw, @local_zone, now, @state.tally.clock.now), @rules)
    }

    if Clock.monotonic() - @saved_at >= save_interval { @save() }
  }

  if @state.tally.lines > 0 {
    @state.tally.catch_up(surveyed_at, @log.written_at() else surveyed_at)
  }
}

fn Follower.save(edit self) {
  @log.sync()
  @state.bookmarks = @log.bookmarks()
  store.save(@folder, @state)
  @saved_at = Clock.monotonic()
}
