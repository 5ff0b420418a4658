// What time it is in the log. Lines set this clock, and it only runs by itself while there's
// nothing left to read. So it's behind ours in a backlog, whether that's the follower's or the
// writer's.
import bytes { Bytes }

pub type LogClock {
  // This is none until a line has been read.
  pub readonly now: Moment? = none,
  began: Moment? = none,
  // The latest of the lines' own times.
  latest: Moment? = none,
  // How long after its own time the latest line was written. It's measured at the end of the log.
  lag: Duration? = none,
  // What had elapsed when `now` was last set. A late line sets that back, and the learning period
  // mustn't begin again.
  reached: Duration = 0s,
}

pub LogClock is Bytes

pub fn LogClock.new() -> LogClock { LogClock {} }

// The time since the first line.
pub fn LogClock.elapsed(self) -> Duration { @elapsed_at(@now) }

// The same, for a line that has no time and is read at `read_at`. It goes with the timed line
// before it, unless the end of the log was reached in between. Then the clock has run on, whether
// or not the follower was there to see it.
pub fn LogClock.elapsed_when_read(self, read_at: Moment) -> Duration {
  lag = if @latest is none { 0s } else { @lag else return @elapsed() }
  max(@elapsed(), @elapsed_at(read_at - lag))
}

fn LogClock.elapsed_at(self, time: Moment?) -> Duration {
  since_began = if @began is some(began) and time is some(at) { at - began } else { 0s }
  max(max(since_began, @reached), 0s)
}

pub fn LogClock.see_line(edit self, at: Moment) {
  if @latest is some(latest) and at <= latest { return }

  // Until the first time, it went by our clock, which may be years ahead of the log's.
  @reached = @elapsed()
  if @latest is none { @began = min(@began else at, at - @reached) }
  (@now, @latest, @lag) = (at, at, none)
}

// Everything that had been written by `now` has been read, and the last write was at `written_at`.
pub fn LogClock.catch_up(edit self, now: Moment, written_at: Moment) {
  @reached = @elapsed()
  if @latest is some(latest) {
    lag = @lag else max(min(written_at, now) - latest, 0s)
    (@now, @lag) = (max(now - lag, latest), lag)
  } else {
    (@now, @began) = (now, @began else now)
  }
}
