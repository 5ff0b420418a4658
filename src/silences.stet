// Notices when a template that comes regularly stops coming.
import bytes { Bytes }
import ./findings { Rules }
import ./lines { Line }
import ./usual { Usual }

// A silence is more than this many times the longest usual gap.
const factor = 3

// A template is routine once it has kept coming for this many of its longest usual gaps.
const routine_gaps = 8

pub data Silence {
  from: Moment,
  to: Moment,
  has_ended: Bool,
  usual_gap: Duration,
  // The last line before it.
  example: Text,
}

pub type Rhythm {
  // When the current run of lines began, and its latest line.
  since: Moment = Moment.epoch(),
  pub readonly last: Moment? = none,
  // The log's clock when a line last came. That's later than `last` if the writer's clock is
  // behind.
  pub readonly heard_at: Moment? = none,
  gap_seconds: Usual = Usual.new(),
  // Whether the gap since the last line has been reported, or shouldn't be.
  is_settled: Bool = false,
  // The longest silence that began and ended since the last digest, as happens in a backlog.
  pub readonly ended: Silence? = none,
}

pub Rhythm is Bytes

pub fn Rhythm.new() -> Rhythm { Rhythm {} }

pub fn Rhythm.see_line(edit self, at: Moment, last_example: Str, is_learning: Bool, rules: Rules) {
  claim @last == max(old @last else at, at)
  claim if is_learning { @ended == old @ended }

  last = @last else {
    (@since, @last, @is_settled) = (at, at, false)
    return
  }

  if at <= last { return }
  if not is_learning and @silence(at, last_example, rules) is some(found) {
    if @ended is none or (@ended is some(other) and at - last > other.to - other.from) {
      @ended = Silence { ..found, has_ended: true }
    }
  }

  // Two bursts with a long time between them aren't a routine. In the learning period any gap
  // is a usual one, so it only makes a routine take longer.
  if not is_learning and at - last > @allowed_gap(rules) and not @is_routine(rules) { @since = at }

  @gap_seconds.record(at, (at - last).seconds(), is_learning)
  (@last, @is_settled) = (at, false)
}

pub fn Rhythm.hear(edit self, log_time: Moment?) { @heard_at = log_time }

// If it was last heard at `latest` with a time far behind that, takes it to have been heard as late
// as `at`.
pub fn Rhythm.hear_if_behind(edit self, latest: Moment, at: Moment, rules: Rules) {
  if @heard_at == latest and @last is some(last) and latest - last > @allowed_gap(rules) {
    @heard_at = max(latest, at)
  }
}

// A line whose time isn't known still shows that the message hasn't stopped.
pub fn Rhythm.see_untimed_line(edit self) { @is_settled = true }

// No silence so far is to be reported, nor the one that the next line ends.
pub fn Rhythm.excuse_silences(edit self) { (@ended, @is_settled) = (none, true) }

pub fn Rhythm.take_ended(edit self) -> Silence? { @ended.take() }

pub fn Rhythm.take_ongoing(edit self, now: Moment, last_example: Str, rules: Rules) -> Silence? {
  // A message that came lately is never called quiet.
  claim if result is some(found) {
    @last == found.from
      and now - found.from > rules.min_silence
      and now - found.from > 3 * found.usual_gap
      and now - (@heard_at else found.from) > max(rules.min_silence, 3 * found.usual_gap)
  }

  // One silence isn't reported twice.
  claim if old @is_settled { result is none }
  claim if result is not none { @is_settled }

  if @heard_at is some(heard) and now - heard <= @allowed_gap(rules) { return none }
  found = try @silence(now, last_example, rules)
  @is_settled = true
  found
}

fn Rhythm.silence(self, now: Moment, example: Str, rules: Rules) -> Silence? {
  last = try @last
  if @is_settled or now - last <= @allowed_gap(rules) or not @is_routine(rules) { return none }
  Silence { from: last, to: now, has_ended: false, usual_gap: @usual_gap(), example }
}

fn Rhythm.usual_gap(self) -> Duration { Duration.from_seconds(@gap_seconds.level) }

fn Rhythm.allowed_gap(self, rules: Rules) -> Duration {
  max(@usual_gap() * factor, rules.min_silence)
}

fn Rhythm.is_routine(self, rules: Rules) -> Bool {
  span = (@last else return false) - @since
  @usual_gap() > 0s and span >= @usual_gap() * routine_gaps and span >= rules.learning_period / 2
}

pub spec fn Rhythm.is_same_but_for_hearing(self, before: Rhythm) -> Bool {
  identical(self, Rhythm { ..before, heard_at: @heard_at })
}

// Whether all that it has noted is true of these lines, which are all of its template's.
pub spec fn Rhythm.is_true_of(self, seen: [Line]) -> Bool {
  (every line in seen {
    if line.at is some(at) { @last is some(last) and at <= last }
  })
    and (if @last is some(last) { has_time(seen, last) })
    and if @ended is some(gap) {
      gap.has_ended and is_real(gap.from, gap.to, true, gap.example, seen)
    }
}

// A silence begins at one of the template's lines. It ends at another, or else none has come since.
pub spec fn is_real(from: Moment, to: Moment, has_ended: Bool, example: Str, seen: [Line]) -> Bool {
  has_time(seen, from)
    and (any line in seen { line.example == example })
    and if has_ended {
      has_time(seen, to)
    } else {
      every line in seen {
        if line.at is some(at) { at <= from }
      }
    }
}

spec fn has_time(seen: [Line], at: Moment) -> Bool {
  any line in seen { line.at == at }
}
