// What time it is in the log. Lines set this clock, and it only runs by itself while there's
// nothing left to read. So it's behind ours in a backlog, whether that's the follower's or the
// writer's.
part log_lag

import bytes { Bytes }

// The file that a line was read from.
pub data Origin {
  written_at: Moment,
  // Whether it's a copy that the log was truncated after, so that's only when it was copied.
  is_truncation_copy: Bool = false,
}

pub type LogClock {
  // This is none until a line has been read.
  pub readonly now: Moment? = none,
  began: Moment? = none,
  // The latest of the lines' own times.
  latest: Moment? = none,
  // These three say how far behind ours it runs. Only log_lag.stet changes them.
  lag: Duration? = none,
  earlier_lag: Duration? = none,
  other_write: Moment? = none,
  // What had elapsed when `now` was last set. A late line sets that back, and the learning period
  // mustn't begin again.
  reached: Duration = 0s,
}
  claim (@began is none) == (@now is none)
  claim if @now is none { @reached == 0s }
  claim if @latest is some(latest) { @now is some(now) and latest <= now } else { @lag is none }

pub LogClock is Bytes

pub fn LogClock.new() -> LogClock {
  claim result.now is none and result.elapsed() == 0s

  LogClock {}
}

// The time since the first line.
pub fn LogClock.elapsed(self) -> Duration { @elapsed_at(@now) }

// The same, for a line that has no time and is read at `read_at`. It goes with the timed line
// before it, unless the end of the log was reached in between. Then the clock has run on, whether
// or not the follower was there to see it.
pub fn LogClock.elapsed_when_read(self, read_at: Moment) -> Duration {
  claim result
    == if @began is some(began) and (@latest is none or @lag is not none) {
      max(@elapsed(), read_at - (@lag else 0s) - began)
    } else {
      @elapsed()
    }

  if not @is_running() { return @elapsed() }
  max(@elapsed(), @elapsed_at(read_at - (@lag else 0s)))
}

// What the clock would show if the end of the log were reached at `read_at`, with no later line.
pub fn LogClock.time_when_read(self, read_at: Moment) -> Moment? {
  now = try @now
  if @is_running() { max(now, read_at - (@lag else 0s)) } else { now }
}

// Whether it's keeping time by our clock, as it does from the end of the log to the next later
// line.
pub fn LogClock.is_running(self) -> Bool {
  @began is not none and (@latest is none or @lag is not none)
}

fn LogClock.elapsed_at(self, time: Moment?) -> Duration {
  since_began = if @began is some(began) and time is some(at) { at - began } else { 0s }
  max(max(since_began, @reached), 0s)
}

// `at` is the line's own time.
pub fn LogClock.see_line(edit self, at: Moment?, origin: Origin) {
  claim @follows_line(old self, at, origin)

  if at is some(own) { @see_time(own) }
  @note_write(at, origin)
}

fn LogClock.see_time(edit self, at: Moment) {
  claim @follows_time(old self, at)

  if @latest is some(latest) and at <= latest { return }
  @unsettle_lag(at)

  // Until the first time, it went by our clock, which may be years ahead of the log's.
  @reached = @elapsed()
  if @latest is none { @began = min(@began else at, at - @reached) }
  (@now, @latest) = (at, at)
}

// Everything that had been written by `now` has been read, and the last write was at `written_at`.
// Returns the jump that this makes, if the lag had to be kept.
pub fn LogClock.catch_up(edit self, now: Moment, written_at: Moment) -> Jump? {
  claim @follows_catch_up(old self, now, written_at)

  // So no time has passed since a line that was read just now, however long the follower was away.
  claim if (old self).is_running() {
    (old self).time_when_read(now) is some(heard) and @now is some(after) and after <= heard
  }

  // From the first time that the end of the log is reached, the learning period runs out as fast
  // as our own time passes, whether the log's dates are old or missing.
  claim if old @lag is none and (old self).began_before(now) {
    every later: Moment { @elapsed_when_read(later) >= later - now }
  }

  @reached = @elapsed()
  jump = @settle_lag(now, written_at)
  if @latest is some(latest) and @lag is some(lag) {
    @now = max(now - lag, latest)
  } else {
    (@now, @began) = (now, @began else now)
  }

  jump
}

spec fn LogClock.began_before(self, now: Moment) -> Bool {
  @began is none or (@began is some(began) and began <= (@latest else began) <= now)
}

// What a line does to the clock. Only its own time moves it, and its origin is only noted.
pub spec fn LogClock.follows_line(self, before: LogClock, at: Moment?, origin: Origin) -> Bool {
  moved = LogClock { ..self, other_write: before.other_write }
  (if at is some(own) { moved.follows_time(before, own) } else { identical(moved, before) })
    and if at is none or (at == @latest and origin.is_truncation_copy) { @other_write is not none }
}

spec fn LogClock.follows_time(self, before: LogClock, at: Moment) -> Bool {
  began = @began else return false
  keeps_start = if before.latest is not none {
    @began == before.began
  } else if before.began is none {
    began == at
  } else {
    began == min(before.began else at, at - before.elapsed())
  }

  keeps_start
    and @elapsed() == max(before.elapsed(), at - began)
    and if before.latest is some(latest) and at <= latest {
      identical(self, before)
    } else {
      @now == at
        and @latest == at
        and @lag is none
        and if before.latest is not none { @earlier_lag == (before.lag else before.earlier_lag) }
    }
}

// What reaching the end of the log does to it.
pub spec fn LogClock.follows_catch_up(
  self,
  before: LogClock,
  now: Moment,
  written_at: Moment,
) -> Bool {
  log_time = @now else return false
  began = before.began else now
  is_on_time = if before.latest is some(latest) {
    if before.lag is none
        and before.other_write is not none
        and before.earlier_lag is some(earlier) {
      // It stays as far behind ours as it was, but never behind the latest line.
      log_time == max(now - earlier, latest) and @lag == min(earlier, max(now - latest, 0s))
    } else {
      // It's the latest line's time, plus how long ago that was written.
      lag = before.lag else min(written_at, now) - min(latest, min(written_at, now))
      @lag == lag and log_time == max(now - lag, latest)
    }
  } else {
    log_time == now
  }

  is_on_time
    and @began == began
    and @latest == before.latest
    and @elapsed() == max(before.elapsed(), log_time - began)
}
