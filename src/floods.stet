// Notices when a template gets far more lines in a minute than it usually does. It only ever sees
// the lines' own times, so it can't matter when or how fast they're read.
import bytes { Bytes }
import ./lines { Line }
import ./usual { Usual }

// A flood has more than this many times the lines of the busiest usual minute.
const factor = 5

// A flood that pauses for no longer than this is still the same one.
const max_pause = 10m

// The worst minute since the last digest.
pub data Flood { minute: Moment, lines: Size, usual: Size, example: Text }

pub type Rate {
  // The start of the latest minute that has a line, and how many it has.
  minute: Moment = Moment.epoch(),
  lines: Size = 0,
  is_learning: Bool = true,
  usual: Usual = Usual.new(),
  // The first and the latest minute of the current flood.
  first_flood_minute: Moment = Moment.epoch(),
  last_flood_minute: Moment = Moment.epoch(),
  // How bad the current flood was said to be. It's only reported again if it gets much worse.
  reported_lines: Size = 0,
  pub readonly unreported: Flood? = none,
}

pub Rate is Bytes

pub fn Rate.new() -> Rate { Rate {} }

pub fn Rate.count(edit self, at: Moment, example: Str, is_learning: Bool, min_lines: Int) {
  claim if is_learning { @unreported == old @unreported }
  claim @unreported == old @unreported or (@unreported is some(flood) and flood.lines >= min_lines)

  minute = Moment.from_seconds(at.seconds().floor_div(60) * 60)

  // Adding a late line to the current minute would let a replay pass for a flood.
  if minute < @minute { return }
  if minute > @minute {
    if @lines > 0 { @usual.record(@minute, @lines, @is_learning) }
    (@minute, @lines, @is_learning) = (minute, 0, is_learning)
  }

  @lines += 1
  if is_learning or @is_learning { return }
  if @lines < min_lines or @lines <= factor * @usual.level { return }

  if minute - @last_flood_minute > max_pause {
    (@first_flood_minute, @reported_lines) = (minute, 0)
  }

  @last_flood_minute = minute
  if @lines > factor * @reported_lines and @lines > (@unreported?.lines else 0) {
    @unreported = Flood { minute, lines: @lines, usual: @usual.level, example }
  }
}

pub fn Rate.take_flood(edit self) -> Flood? {
  flood = try @unreported.take()
  if flood.minute >= @first_flood_minute { @reported_lines = flood.lines }
  flood
}

// Whether all that it has noted is true of these lines, which are all of its template's.
pub spec fn Rate.is_true_of(self, seen: [Line]) -> Bool {
  @lines <= lines_in(@minute, seen)
    and if @unreported is some(flood) {
      is_real(flood.minute, flood.lines, flood.usual, seen)
        and is_example(flood.minute, flood.example, seen)
    }
}

// The rule about backlogs: a flood only has lines whose own times are in its minute.
pub spec fn is_real(minute: Moment, count: Int, usual: Int, seen: [Line]) -> Bool {
  5 * usual < count <= lines_in(minute, seen)
}

// A flood's example is one of the lines that it's made of.
pub spec fn is_example(minute: Moment, example: Str, seen: [Line]) -> Bool {
  any line in seen { is_in(minute, line) and line.example == example }
}

spec fn lines_in(minute: Moment, seen: [Line]) -> Int { seen.count(line => is_in(minute, line)) }

spec fn is_in(minute: Moment, line: Line) -> Bool { line.at is some(at) and 0s <= at - minute < 1m }
