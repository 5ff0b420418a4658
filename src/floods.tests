import ./helpers { monday }

data Step { at: Moment, is_learning: Bool, has_digest: Bool }

fn reported_floods(steps: [Step], min_lines: Int) -> List<Flood> {
  var rate = Rate.new(), reported = List<Flood>()
  for step in steps {
    rate.count(step.at, "", step.is_learning, min_lines)
    if step.has_digest and rate.take_flood() is some(flood) { reported.push(flood) }
  }

  reported
}

// The sizes of the floods, given the lines in each minute. It learns from the first minute, and
// there's a digest after each.
fn floods_in(minutes: [Size]) -> List<Size> {
  var steps = List<Step>()
  for minute, lines in minutes {
    for line in 0..lines {
      at = monday + 1m * minute + 1ms * line
      steps.push(Step { at, is_learning: minute == 0, has_digest: line == lines - 1 })
    }
  }

  reported_floods(steps, 60).map(flood => flood.lines)
}

test floods_in {
  [1000]                                     => []
  [1, 59]                                    => []
  [1, 60]                                    => [60]
  [20, 100, 20]                              => []
  [20, 101, 20]                              => [101]
  [1, 100, 100, 0, 500]                      => [100]
  [1, 100, 501]                              => [100, 501]
  [1, 100, 0, 0, 0, 0, 0, 0, 0, 0, 0, 0, 90] => [100, 90]
}

test "late lines aren't added to the current minute" {
  steps = List.filled_by(1000, back => Step {
    at: monday - 10s * back,
    is_learning: false,
    has_digest: true,
  })

  expect reported_floods(steps, 7).is_empty()
}

test "a flood is the same one until it has paused for over 10 minutes" {
  expect floods_in([1, 100] + List.filled(9, 0) + [100]) == [100]
  expect floods_in([1, 100] + List.filled(10, 0) + [100]) == [100, 100]
  expect floods_in([1] + List.filled(30, 100)) == [100]
}

test "a flood that goes on isn't hidden by a worse one that was in the last digest" {
  var rate = Rate.new()
  for (offset, lines) in [(0m, 1000), (30m, 100)] {
    for _ in 0..lines {
      rate.count(monday + offset, "", is_learning: false, min_lines: 60)
    }
  }

  expect rate.take_flood()?.lines == 1000
  for _ in 0..100 {
    rate.count(monday + 31m, "", is_learning: false, min_lines: 60)
  }

  expect rate.take_flood()?.minute == monday + 31m
}

test "a minute that began in the learning period is usual to its end" {
  steps = List.filled_by(100, at => Step { at: monday, is_learning: at == 0, has_digest: true })
  expect reported_floods(steps, 60).is_empty()
}

type Offset = Int where 0 <= it < 14

test "a digest has the worst minute since the last, counting the lines that weren't too late" (
  minutes: List<Offset>,
  is_sorted: Bool,
) {
  order = if is_sorted { minutes.sorted() } else { copy minutes }
  var rate = Rate.new(), on_time = List<Offset>()
  for minute in order {
    rate.count(monday + 1m * minute + 59s, "", is_learning: false, min_lines: 3)
    if on_time.all(earlier => earlier <= minute + 10) { on_time.push(minute) }
  }

  sizes = List.filled_by(14, minute => on_time.count(other => other == minute))
  worst = sizes.max() else panic("there are 14")
  flood = rate.take_flood()
  if worst < 3 {
    expect flood is none
  } else {
    // Of equal minutes, it's the first to get that many.
    first = List
      .filled_by(on_time.size, at => on_time[..at + 1])
      .first_where(so_far => so_far.count(other => other == so_far.last()) == worst)
      ?.last()
    expect flood?.lines == worst and flood?.minute == first.map(at => monday + 1m * at)
  }
}

data Burst { lines: Lines, follows_pause: Bool, has_digest: Bool }
type Lines = Int where 1 <= it <= 40

test "a digest has a flood exactly if one has gone on that wasn't reported, or is much worse" (
  bursts: List<Burst>,
) {
  // The minutes since the last digest, and the size that was last reported for each flood.
  var waiting = List<(Int, Lines)>(), reported = Map<Int, Int>()
  var rate = Rate.new(), at = monday, flood = 0
  for burst in bursts.first_items(100) {
    at += if burst.follows_pause { 11m } else { 10m }
    flood += Int(burst.follows_pause)
    for _ in 0..burst.lines { rate.count(at, "", is_learning: false, min_lines: 1) }
    waiting.push((flood, burst.lines))
    if not burst.has_digest { continue }

    waiting.retain(((number, lines)) => lines > 5 * (reported.get(number) else 0))
    worst = waiting.sorted_by(((_, lines)) => -lines).first()
    expect rate.take_flood()?.lines == worst?.1
    if worst is some((number, lines)) { reported[number] = lines }
    waiting.clear()
  }
}

// A plain model of the rules, which remembers everything. Minutes are numbered from Monday.
type Model {
  counts: Map<Int, Int> = Map(),
  learned: Set<Int> = Set(),
  flooded: Set<Int> = Set(),
  waiting: List<Flood> = [],
  reported: List<Flood> = [],
}

fn Model.count(edit self, minute: Int, is_learning: Bool, min_lines: Int) {
  if @counts.any((other, _) => other > minute + 10) { return }
  if is_learning and not @counts.has(minute) { @learned.add(minute) }
  @counts.increment(minute)
  (lines, usual) = (@counts.get(minute) else panic("it was just counted"), @usual_before(minute))
  if is_learning or @learned.has(minute) or lines < min_lines or lines <= 5 * usual { return }

  @flooded.add(minute)
  @waiting.push(Flood { minute: monday + 1m * minute, lines, usual, example: "" })
}

fn Model.usual_before(self, minute: Int) -> Int {
  var usual = 0
  for first, lines in @counts {
    if @learned.has(first) { usual = max(usual, lines) }
    for second, others in @counts {
      if second < minute and second / 1440 > first / 1440 + 1 {
        usual = max(usual, min(lines, others))
      }
    }
  }

  usual
}

// The first minute of the flood that this is part of.
fn Model.start_of(self, flood: Flood) -> Int {
  var start = (flood.minute - monday).seconds() / 60
  while @flooded.keys().first_where(other => start - 10 <= other < start) is some(earlier) {
    start = earlier
  }

  start
}

fn Model.take_flood(edit self) -> Flood? {
  news = replace(edit @waiting, []).filter(flood => {
    @reported.all(told => flood.lines > 5 * told.lines or @start_of(told) != @start_of(flood))
  })

  worst = copy try news.sorted_by(flood => -flood.lines).first()
  @reported.push(worst)
  worst
}

// A writer's lines in one minute, which is given from the latest minute so far.
data Batch { when: When, lines: Lines, has_digest: Bool }
type When = behind(Gap) | ahead(Gap) | days_later
type Gap = Int where 0 <= it <= 13
type Batches = List<Batch> where it.size <= 14  // So no day is forgotten.
type Few = Int where 0 <= it <= 3

test "whatever order minutes come in, each digest has the flood that the plain model has" (
  batches: Batches,
  learned_batches: Few,
) {
  // It starts just before midnight, and two days on it's the same time again.
  var rate = Rate.new(), model = Model {}, latest = 1435
  for number, batch in batches {
    minute = match batch.when {
      :behind(gap) => latest - gap
      :ahead(gap) => latest + gap
      :days_later => latest + 2 * 1440
    }

    latest = max(latest, minute)
    for line in 0..batch.lines {
      rate.count(monday + 1m * minute + 1s * line, "", number < learned_batches, min_lines: 3)
      model.count(minute, number < learned_batches, min_lines: 3)
    }

    if batch.has_digest { expect rate.take_flood() == model.take_flood() }
  }

  expect rate.take_flood() == model.take_flood()
}

fn Rate.add(edit self, offset: Duration, lines: Size) {
  for _ in 0..lines {
    @count(monday + offset, "", is_learning: false, min_lines: 60)
  }
}

test "two floods are one if a late minute fills the pause between them" {
  var rate = Rate.new()
  rate.add(0m, 100)
  expect rate.take_flood()?.lines == 100
  second = each(500, 501)
  rate.add(15m, second)
  rate.add(8m, 100)
  expect rate.take_flood()?.lines == if second > 500 { some(second) } else { none }
}

test "a flood's interleaved minutes don't make each other usual on its second day" {
  var rate = Rate.new()
  rate.add(0m, 100)
  expect rate.take_flood()?.lines == 100
  for line in 0..300 { rate.add(48h + 1m * (line % 3), 1) }
  expect rate.take_flood() is some(flood) and flood.minute == monday + 48h and flood.lines == 100
}
