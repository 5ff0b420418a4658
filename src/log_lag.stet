// The rule for how far behind ours the log's clock runs, which is its lag.
//
// The lag is settled at the end of the log, and holds until a later line comes. It's how long after
// its own time the latest line was written, as the time of the last write shows. But that write may
// have been another: one that made a copy, or added a line with no time. Then nothing shows the
// lag, so the earlier one is kept, though the clock is never put behind the latest line.
//
// - `lag` is none from a later line until the end of the log.
// - `earlier_lag` is what it was before that line.
// - `other_write` is the time of such another write, if one has come since the latest line's.
part of log_clock

// A line that's written as it happens is no further than this behind our clock.
const max_delay = 1m

// With a kept lag, the clock skips ahead from the latest line's time. A line that was read after
// that one may have been written at any time `from` there `to` the last write, by the log's clock.
pub data Jump { from: Moment, to: Moment }

// A line with this time is about to become the latest.
fn LogClock.unsettle_lag(edit self, at: Moment) {
  // An old date in a log that had no times says nothing of how far behind its other lines are.
  is_old_date = @latest is none and @now is some(now) and now - at > max_delay
  if @is_running() and not is_old_date { @earlier_lag = @lag else 0s }
  @lag = none
}

// Notes what the write that a line came from shows. Its own time, `at`, has been seen already.
fn LogClock.note_write(edit self, at: Moment?, origin: Origin) {
  if at is not none and at != @latest { return }
  if at is none or origin.is_truncation_copy {
    @other_write = max(@other_write else origin.written_at, origin.written_at)
  } else if @other_write is some(other) and other <= origin.written_at {
    @other_write = none
  }
}

// The end of the log has been reached at `now`, and its last write was at `written_at`.
fn LogClock.settle_lag(edit self, now: Moment, written_at: Moment) -> Jump? {
  has_other_write = @other_write.take() is not none
  latest = try @latest
  if @lag is not none { return none }

  if has_other_write and @earlier_lag is some(earlier) {
    kept = min(earlier, max(now - latest, 0s))
    @lag = kept
    return Jump { from: latest, to: written_at - kept }
  }

  @lag = max(min(written_at, now) - latest, 0s)
  none
}
