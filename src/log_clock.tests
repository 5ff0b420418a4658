import ./helpers { monday }

test "a late line doesn't turn the clock back" {
  var clock = LogClock.new()
  for offset in [1h, 3h, 2h] { clock.see_line(monday + offset) }
  expect clock.now == monday + 3h and clock.elapsed() == 2h
}

test "the clock runs on when nothing is written" {
  var clock = LogClock.new()
  clock.see_line(monday)
  clock.catch_up(monday + 5h, written_at: monday)
  expect clock.elapsed() == 5h
}

test "a writer that's behind keeps the clock behind" {
  var clock = LogClock.new()
  clock.see_line(monday)
  clock.catch_up(monday + 5h, written_at: monday + 5h)
  expect clock.now == monday
  clock.catch_up(monday + 6h, written_at: monday + 6h)
  expect clock.now == monday + 1h
}

test "a log without times goes by our clock" {
  var clock = LogClock.new()
  clock.catch_up(monday, written_at: monday - 9h)
  clock.catch_up(monday + 2h, written_at: monday - 9h)
  expect clock.elapsed() == 2h
}
