import ./helpers { monday }

test "a late line doesn't turn the clock back" {
  var clock = LogClock.new()
  for offset in [1h, 3h, 2h] {
    clock.see_line(monday + offset, Origin { written_at: monday + offset })
  }

  expect clock.now == monday + 3h and clock.elapsed() == 2h
}

test "the clock runs on when nothing is written" {
  var clock = LogClock.new()
  clock.see_line(monday, Origin { written_at: monday })
  _ = clock.catch_up(monday + 5h, written_at: monday)
  expect clock.elapsed() == 5h
}

test "a writer that's behind keeps the clock behind" {
  var clock = LogClock.new()
  clock.see_line(monday, Origin { written_at: monday })
  _ = clock.catch_up(monday + 5h, written_at: monday + 5h)
  expect clock.now == monday
  _ = clock.catch_up(monday + 6h, written_at: monday + 6h)
  expect clock.now == monday + 1h
}

test "a log without times goes by our clock" {
  var clock = LogClock.new()
  _ = clock.catch_up(monday, written_at: monday - 9h)
  _ = clock.catch_up(monday + 2h, written_at: monday - 9h)
  expect clock.elapsed() == 2h
}

// A line is written `delay` after its time. The next comes at 2h, and the file changes at 9h.
fn after_change(delay: Duration, is_first_run: Bool) -> LogClock {
  var clock = LogClock.new()
  clock.see_line(monday, Origin { written_at: monday + delay })
  if not is_first_run {
    _ = clock.catch_up(monday + delay, written_at: monday + delay)
  }

  origin = Origin { written_at: monday + 9h, is_truncation_copy: each(true, false) }
  clock.see_line(monday + 2h, origin)
  if not origin.is_truncation_copy { clock.see_line(none, origin) }
  _ = clock.catch_up(monday + 9h, written_at: monday + 9h)
  clock
}

test "if nothing shows when the latest line was written, the clock stays as far behind as it was" {
  expect after_change(1h, is_first_run: false).now == monday + 8h
}

test "a clock that keeps its lag is never behind the latest line, and runs on from it" {
  var clock = after_change(8h, is_first_run: false)
  expect clock.now == monday + 2h
  _ = clock.catch_up(monday + 10h, written_at: monday + 9h)
  expect clock.now == monday + 3h
}

test "a first run goes by the file's time" {
  expect after_change(1h, is_first_run: true).now == monday + 2h
}

test "a later line in the log itself shows the lag again" {
  var clock = after_change(1h, is_first_run: false)
  clock.see_line(monday + 3h, Origin { written_at: monday + 10h, is_truncation_copy: true })
  clock.see_line(none, Origin { written_at: monday + 11h })
  clock.see_line(monday + 4h, Origin { written_at: monday + 11h })
  _ = clock.catch_up(monday + 12h, written_at: monday + 11h)
  expect clock.now == monday + 5h
}

test "a log that had no times keeps to our clock, unless its first time is an old one" {
  var clock = LogClock.new()
  _ = clock.catch_up(monday, written_at: monday)
  (first, expected) = each((monday + 1h, monday + 2h), (monday - 900h, monday - 900h))
  for at in [some(first), none] { clock.see_line(at, Origin { written_at: monday + 2h }) }
  _ = clock.catch_up(monday + 2h, written_at: monday + 2h)
  expect clock.now == expected and clock.elapsed() <= 2h
}
