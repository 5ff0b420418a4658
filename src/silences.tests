import ./helpers { monday }

// Adds a line at each step from one time to another. The first day is the learning period.
fn Rhythm.beat(edit self, step: Duration, from: Duration, to: Duration) {
  var offset = from
  while offset <= to {
    @see_line(monday + offset, "", is_learning: offset < 24h, Rules {})
    offset += step
  }
}

fn beating(step: Duration, from: Duration, to: Duration) -> Rhythm {
  var rhythm = Rhythm.new()
  rhythm.beat(step, from, to)
  rhythm
}

fn Rhythm.is_quiet(edit self, offset: Duration) -> Bool {
  @take_ongoing(monday + offset, "", Rules {}) is not none
}

test "an hourly message is quiet after three hours, once each time it stops" {
  var rhythm = beating(1h, 0s, 30h)
  expect not rhythm.is_quiet(33h) and rhythm.is_quiet(33h + 1s) and not rhythm.is_quiet(40h)
  rhythm.beat(1h, 41h, 42h)
  expect rhythm.take_ended() is none
  expect rhythm.is_quiet(45h + 1s)
}

test "a frequent message gets ten minutes" {
  var rhythm = beating(1m, 0s, 30h)
  expect not rhythm.is_quiet(30h + 10m) and rhythm.is_quiet(30h + 11m)
}

test "the longest silence in a backlog is reported, though it has ended" {
  var rhythm = beating(1m, 0s, 30h)
  for offset in [31h, 34h, 36h] { rhythm.beat(1m, offset, offset) }
  expect rhythm.take_ended()
    == Silence { from: monday + 31h, to: monday + 34h, has_ended: true, usual_gap: 1m, example: "" }
}

test "bursts and rare messages aren't routine" {
  var burst = beating(1s, 1h, 2h), rare = beating(6h, 0s, 24h)
  expect not burst.is_quiet(100h) and not rare.is_quiet(100h)
  burst.beat(1s, 200h, 201h)
  expect burst.take_ended() is none and not burst.is_quiet(300h)
}

test "a message that begins after the learning period becomes routine" {
  var rhythm = beating(1h, 100h, 170h)
  expect rhythm.is_quiet(174h)
}

test "a message that stops every night is learned" {
  var rhythm = Rhythm.new()
  for day in 0..10 {
    rhythm.beat(1m, 24h * day + 6h, 24h * day + 22h)
    if day >= 4 {
      expect rhythm.take_ended() is none and not rhythm.is_quiet(24h * day + 29h)
    }

    _ = rhythm.take_ended()
  }

  expect rhythm.is_quiet(24h * 11)
}

test "a line without a time excuses the gap" {
  var rhythm = beating(1h, 0s, 30h)
  rhythm.see_untimed_line()
  expect not rhythm.is_quiet(40h)
}

test "it takes 8 usual gaps and half the learning period to be routine" {
  var seven = beating(2h, 0s, 14h), eight = beating(2h, 0s, 16h)
  expect not seven.is_quiet(100h) and eight.is_quiet(100h)
  var brief = beating(1m, 0s, 12h - 1m), half = beating(1m, 0s, 12h)
  expect not brief.is_quiet(100h) and half.is_quiet(100h)
}

test "a message with no usual gap yet isn't routine" {
  var rhythm = beating(1m, 25h, 47h)
  expect not rhythm.is_quiet(100h)
}
