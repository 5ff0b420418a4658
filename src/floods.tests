import ./helpers { monday }

data Step { at: Moment, is_learning: Bool, has_digest: Bool }

fn reported_floods(steps: [Step], min_lines: Int) -> List<Flood> {
  var rate = Rate.new(), reported = List<Flood>()
  for step in steps {
    rate.count(step.at, "", step.is_learning, min_lines)
    if step.has_digest and rate.take_flood() is some(flood) { reported.push(flood) }
  }

  reported
}

// The sizes of the floods, given the lines in each minute. It learns from the first minute, and
// there's a digest after each.
fn floods_in(minutes: [Size]) -> List<Size> {
  var steps = List<Step>()
  for minute, lines in minutes {
    for line in 0..lines {
      at = monday + 1m * minute + 1ms * line
      steps.push(Step { at, is_learning: minute == 0, has_digest: line == lines - 1 })
    }
  }

  reported_floods(steps, 60).map(flood => flood.lines)
}

test floods_in {
  [1000]                                     => []
  [1, 59]                                    => []
  [1, 60]                                    => [60]
  [20, 100, 20]                              => []
  [20, 101, 20]                              => [101]
  [1, 100, 100, 0, 500]                      => [100]
  [1, 100, 501]                              => [100, 501]
  [1, 100, 0, 0, 0, 0, 0, 0, 0, 0, 0, 0, 90] => [100, 90]
}

test "late lines aren't added to the current minute" {
  steps = List.filled_by(1000, back => Step {
    at: monday - 10s * back,
    is_learning: false,
    has_digest: true,
  })

  expect reported_floods(steps, 7).is_empty()
}

test "a flood is the same one until it has paused for over 10 minutes" {
  expect floods_in([1, 100] + List.filled(9, 0) + [100]) == [100]
  expect floods_in([1, 100] + List.filled(10, 0) + [100]) == [100, 100]
  expect floods_in([1] + List.filled(30, 100)) == [100]
}

test "a flood that goes on isn't hidden by a worse one that was in the last digest" {
  var rate = Rate.new()
  for (offset, lines) in [(0m, 1000), (30m, 100)] {
    for _ in 0..lines {
      rate.count(monday + offset, "", is_learning: false, min_lines: 60)
    }
  }

  expect rate.take_flood()?.lines == 1000
  for _ in 0..100 {
    rate.count(monday + 31m, "", is_learning: false, min_lines: 60)
  }

  expect rate.take_flood()?.minute == monday + 31m
}

test "a minute that began in the learning period is usual to its end" {
  steps = List.filled_by(100, at => Step { at: monday, is_learning: at == 0, has_digest: true })
  expect reported_floods(steps, 60).is_empty()
}

type Minute = Int where 0 <= it < 6

test "a digest has the worst minute since the last, counting the lines that weren't late" (
  minutes: List<Minute>,
  is_sorted: Bool,
) {
  order = if is_sorted { minutes.sorted() } else { copy minutes }
  var rate = Rate.new(), on_time = List<Minute>()
  for minute in order {
    rate.count(monday + 1m * minute + 59s, "", is_learning: false, min_lines: 3)
    if on_time.all(earlier => earlier <= minute) { on_time.push(minute) }
  }

  sizes = List.filled_by(6, minute => on_time.count(other => other == minute))
  worst = sizes.max() else panic("there are six")
  flood = rate.take_flood()
  if worst < 3 {
    expect flood is none
  } else {
    expect flood?.lines == worst and flood?.minute == sizes.find(worst).map(at => monday + 1m * at)
  }
}

data Burst { lines: Lines, follows_pause: Bool, has_digest: Bool }
type Lines = Int where 1 <= it <= 40

test "a digest has a flood exactly if one has gone on that wasn't reported, or is much worse" (
  bursts: List<Burst>,
) {
  // The minutes since the last digest, and the size that was last reported for each flood.
  var waiting = List<(Int, Lines)>(), reported = Map<Int, Int>()
  var rate = Rate.new(), at = monday, flood = 0
  for burst in bursts.first_items(100) {
    at += if burst.follows_pause { 11m } else { 10m }
    flood += Int(burst.follows_pause)
    for _ in 0..burst.lines { rate.count(at, "", is_learning: false, min_lines: 1) }
    waiting.push((flood, burst.lines))
    if not burst.has_digest { continue }

    waiting.retain(((number, lines)) => lines > 5 * (reported.get(number) else 0))
    worst = waiting.sorted_by(((_, lines)) => -lines).first()
    expect rate.take_flood()?.lines == worst?.1
    if worst is some((number, lines)) { reported[number] = lines }
    waiting.clear()
  }
}
