import ./helpers { monday }

data Step { at: Moment, is_learning: Bool, has_digest: Bool }

fn reported_floods(steps: [Step], min_lines: Int) -> List<Flood> {
  var rate = Rate.new(), reported = List<Flood>()
  for step in steps {
    rate.count(step.at, "", step.is_learning, min_lines)
    if step.has_digest and rate.take_flood() is some(flood) { reported.push(flood) }
  }

  reported
}

// The sizes of the floods, given the lines in each minute. It learns from the first minute, and
// there's a digest after each.
fn floods_in(minutes: [Size]) -> List<Size> {
  var steps = List<Step>()
  for minute, lines in minutes {
    for line in 0..lines {
      at = monday + 1m * minute + 1ms * line
      steps.push(Step { at, is_learning: minute == 0, has_digest: line == lines - 1 })
    }
  }

  reported_floods(steps, 60).map(flood => flood.lines)
}

test floods_in {
  [1000]                                     => []
  [1, 59]                                    => []
  [1, 60]                                    => [60]
  [20, 100, 20]                              => []
  [20, 101, 20]                              => [101]
  [1, 100, 100, 0, 500]                      => [100]
  [1, 100, 501]                              => [100, 501]
  [1, 100, 0, 0, 0, 0, 0, 0, 0, 0, 0, 0, 90] => [100, 90]
}

test "late lines aren't added to the current minute" {
  steps = List.filled_by(1000, back => Step {
    at: monday - 10s * back,
    is_learning: false,
    has_digest: true,
  })

  expect reported_floods(steps, 7).is_empty()
}
