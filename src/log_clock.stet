// What time it is in the log. Lines set this clock, and it only runs by itself while there's
// nothing left to read. So it's behind ours in a backlog, whether that's the follower's or the
// writer's.
import bytes { Bytes }

pub type LogClock {
  // This is none until a line has been read.
  pub readonly now: Moment? = none,
  began: Moment? = none,
  // The latest of the lines' own times.
  latest: Moment? = none,
  // How long after its own time the latest line was written. It's measured at the end of the log.
  lag: Duration? = none,
}

pub LogClock is Bytes

pub fn LogClock.new() -> LogClock { LogClock {} }

// The time since the first line.
pub fn LogClock.elapsed(self) -> Duration {
  if @began is some(began) and @now is some(now) { max(now - began, 0s) } else { 0s }
}

pub fn LogClock.see_line(edit self, at: Moment) {
  if @latest is some(latest) and at <= latest { return }
  (@now, @latest, @lag) = (at, at, none)
  @began = @began else at
}

// Everything that had been written by `now` has been read, and the last write was at `written_at`.
pub fn LogClock.catch_up(edit self, now: Moment, written_at: Moment) {
  if @latest is some(latest) {
    lag = @lag else max(min(written_at, now) - latest, 0s)
    (@now, @lag) = (max(now - lag, latest), lag)
  } else {
    (@now, @began) = (now, @began else now)
  }
}
