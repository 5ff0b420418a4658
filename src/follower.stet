// Moves lines from the log to the tally, saves the result, and sends out digests.
import io
import tasks
import zone { Zone }
import ./digest { Digest }
import ./findings { Rules }
import ./lines { Line }
import ./log_files { Batch, LogFiles }
import ./log_watch { LogWatch }
import ./store { State }
import ./tally { Tally }

// After a crash, the lines since the last save are read again.
const save_interval = 5s

const retry_interval = 5s

// How often in a row a file may turn out to have changed under us before that's a failure.
const max_retries = 100

pub type Follower {
  folder: Path,
  local_zone: Zone,
  rules: Rules,
  log: LogFiles,
  state: State,
  has_unsaved_changes: Bool = false,
  save_tried_at: MonotonicTime,
  reported_at: MonotonicTime? = none,
  // The tally as it was when the follower started, and the lines that it has counted since.
  loaded: ProofOnly<Tally>,
  counted: ProofOnly<List<Line>> = proof_only([]),
}
  // Each line that has been read is in the tally, once. That holds whenever a method is called or
  // fails, and so at every save.
  claim are_read_from(@counted, @log.lines_read, @local_zone)
  claim has_added(@state.tally, @loaded, @counted)

spec fn are_read_from(parsed: [Line], raw: [List<u8>], local_zone: Zone) -> Bool {
  parsed.size == raw.size and every at, line in parsed { line.is_read_from(raw[at], local_zone) }
}

spec fn has_added(after: Tally, before: Tally, added: [Line]) -> Bool {
  opaque

  after.lines == before.lines + added.size and every earlier: List<Line> {
    if before.is_true_of(earlier) and earlier.size + added.size <= Size.max_items() {
      after.is_true_of(earlier + added)
    }
  }
}

// The caller has to hold the folder's lock.
pub fn Follower.open(
  log_path: Path,
  take folder: Path,
  take local_zone: Zone,
  rules: Rules,
) -> Follower {
  state = store.load(folder) else State.new()
  dated_since = state.dated_since else panic("loading a state sets it")
  log = LogFiles.open(log_path, state.bookmarks, dated_since, state.current)
  loaded: ProofOnly<Tally> = proof_only(state.tally)
  Follower { folder, local_zone, rules, log, state, loaded, save_tried_at: Clock.monotonic() }
}

// Reads what's there, and reports on it.
pub fn Follower.run_once(edit self) {
  @round(0s) catch e {
    if not tasks.is_canceled() { fail e }
  }

  as_cleanup(() => @save())
}

// Follows the log until the task is canceled.
pub fn Follower.run(edit self, digest_interval: Duration) {
  watch = LogWatch.start(@log.folder, @log.name)

  // A failure at the start is probably in the setup, so it's fatal.
  @round(digest_interval) catch e {
    if not tasks.is_canceled() { fail e }
  }

  // A later one may pass, such as a full disk, or a new log that hasn't been given its owner yet.
  var last_failure: io.Error? = none
  while not tasks.is_canceled() {
    watch.wait()
    @round(digest_interval) catch e {
      if tasks.is_canceled() { break }
      if e.reason is :closed { fail e }
      if last_failure != e { Log.line("unseen: {e}. It will keep trying") }
      last_failure = e
      _ = tasks.sleep(retry_interval)
      continue
    }

    last_failure = none
  }

  as_cleanup(() => @save())
}

fn Follower.round(edit self, digest_interval: Duration) {
  // Partway through a backlog, a message would seem to have stopped.
  claim before Follower.report(_) { Follower.catch_up returned _ }

  @catch_up()
  if @reported_at is none
      or (@reported_at is some(last) and Clock.monotonic() - last >= digest_interval) {
    @report()
    @reported_at = Clock.monotonic()
  }

  @save_if_due()
}

// Counts every line that's in the log now.
fn Follower.catch_up(edit self) {
  claim Follower.count_new_lines.calls.size <= max_retries + 1
  claim if succeeds { Follower.count_new_lines returned _ }

  for _ in 0..max_retries {
    @count_new_lines() catch io.Error { reason: :changed, .. } { continue }
    return
  }

  @count_new_lines()
}

fn Follower.count_new_lines(edit self) {
  claim @state.outbox == old @state.outbox

  surveyed_at = Clock.now()
  @log.survey(@local_zone)
  if @log.current != @state.current { @has_unsaved_changes = true }
  while @log.read() is some(batch) {
    // The position is already past these lines, so nothing may fail or save until they're counted.
    added = count_batch(edit @state.tally, batch, @local_zone, surveyed_at, @rules)
    @counted = proof_only(@counted + added)
    @has_unsaved_changes = true
    @save_if_due()
    if not tasks.yield_now() { fail io.error(@log.folder, :canceled) }
  }

  if @state.tally.lines > 0 {
    // The lines may have been saved already. Without this, the clock would stand still after a
    // crash.
    if not @state.tally.clock.is_running() { @has_unsaved_changes = true }
    written_at = min(@log.written_at() else surveyed_at, surveyed_at)
    @state.tally.catch_up(surveyed_at, written_at, @rules)
  }
}

fn count_batch(
  edit counts: Tally,
  batch: Batch,
  local_zone: Zone,
  read_at: Moment,
  rules: Rules,
) -> ProofOnly<List<Line>> {
  claim are_read_from(result, batch.lines, local_zone) and has_added(counts, old counts, result)
  claim before Tally.count(_, line, _, _, _) { last lines.parse returned parsed and parsed == line }

  now = Clock.now()
  spec var added = List<Line>()
  for raw in batch.lines {
    line = lines.parse(raw, local_zone, now, counts.clock.now)
    counts.count(line, batch.origin, read_at, rules)
    spec added = added + [line]
  }

  proof_only(added)
}

fn Follower.report(edit self) {
  // Findings leave the tally only for an empty outbox, and nothing is saved until they're in it.
  claim before Tally.take_findings(_, _) { Follower.send_outbox returned _ }
  claim Tally.take_findings.calls.size <= 1
  claim never uses Follower.save except [Follower.send_outbox]
  claim after Tally.take_findings returned found { found.is_empty() or Follower.send_outbox called }
  claim before Follower.send_outbox(sender) {
    if last Tally.take_findings returned found {
      sender.state.outbox is some(digest)
        and digest.findings == found
        and digest.number == old @state.digests_made + 1
        and sender.state.digests_made == digest.number
    } else {
      sender.state.outbox == old @state.outbox
    }
  }

  @send_outbox()
  findings = @state.tally.take_findings(@rules)
  if findings.is_empty() { return }

  @state.digests_made += 1
  @state.outbox = Digest { number: @state.digests_made, at: Clock.now(), findings }
  @send_outbox()
}

// The digest is saved first, so after a crash the same one is sent again under the same name.
fn Follower.send_outbox(edit self) {
  claim if succeeds { @state.outbox is none }
  claim @state.digests_made == old @state.digests_made

  // Until it has been printed, it stays in the outbox, here and in every save.
  claim @state.outbox == old @state.outbox or io.write_stdout returned _
  claim before store.save(_, saved) {
    saved.outbox == old @state.outbox or io.write_stdout returned _
  }

  claim before store.save_digest(_, name, text) {
    store.save returned _
      and (last Digest.file_name(named) returned given
        and given == name
        and named == old @state.outbox)
      and (last Digest.full_text(written, _) returned full
        and full == text
        and written == old @state.outbox)
  }

  claim before io.write_stdout(text) {
    store.save_digest returned _
      and (last Digest.summary(printed, _) returned summary
        and summary.bytes == text
        and printed == old @state.outbox)
  }

  digest = copy @state.outbox else return
  @save()
  store.save_digest(@folder, digest.file_name(), digest.full_text(@local_zone))
  io.write_stdout(digest.summary(@local_zone))
  @state.outbox = none
  @save()
}

fn Follower.save_if_due(edit self) {
  if @has_unsaved_changes and Clock.monotonic() - @save_tried_at >= save_interval { @save() }
}

fn Follower.save(edit self) {
  // The counts are saved with the positions of that same moment, once the log has been synced.
  claim before store.save(_, saved) {
    identical(saved.tally, old @state.tally)
      and saved.outbox == old @state.outbox
      and saved.current == old @log.current
      and (last LogFiles.bookmarks returned taken and taken == saved.bookmarks)
      and LogFiles.sync returned _
  }

  (@has_unsaved_changes, @save_tried_at) = (true, Clock.monotonic())
  @log.sync()
  (@state.bookmarks, @state.current) = (@log.bookmarks(), @log.current)
  store.save(@folder, @state)
  (@has_unsaved_changes, @save_tried_at) = (false, Clock.monotonic())
}
