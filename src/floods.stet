// Notices when a template gets far more lines in a minute than it usually does. It only ever sees
// the lines' own times, so it can't matter when or how fast they're read.
part upgrades/floods

import bytes { Bytes }
import ./lines { Line }
import ./usual { Usual }

// A flood has more than this many times the lines of the busiest usual minute.
const factor = 5

// A flood that pauses for no longer than this is still the same one.
const max_pause = 10m

// How far a minute may be behind its template's latest, and still be added to.
const max_lateness = 10m

// The worst minute since the last digest.
pub data Flood { minute: Moment, lines: Size, usual: Size, example: Text }

// `is_learning` is whether its first line came in the learning period.
data Minute { start: Moment, lines: Size = 0, is_learning: Bool }

// The first and the last minute of one flood.
data Spell {
  first: Moment,
  last: Moment,
  // How bad it was said to be. It's only reported again if it gets much worse.
  reported_lines: Size = 0,
}

// It's saved, as upgrades/floods.stet says.
pub type Rate {
  // The minutes that may still be added to, oldest first.
  recent: List<Minute> = [],
  // What was usual in the minutes before those.
  usual: Usual = Usual.new(),
  // The latest flood, and the one before it, which a late minute may yet show to be the same.
  spell: Spell? = none,
  previous_spell: Spell? = none,
  pub readonly unreported: Flood? = none,
}

pub fn Rate.new() -> Rate {
  claim result.remembers([])

  Rate {}
}

pub fn Rate.count(edit self, at: Moment, example: Str, is_learning: Bool, min_lines: Int) {
  claim if is_learning { @unreported == old @unreported }
  claim if @unreported is some(flood) { flood == old @unreported or flood.lines >= min_lines }
  claim @drops_no_news(old self)
  claim every seen: List<Line> {
    every line: Line {
      if (old self).is_true_of(seen) and line.at == at and line.example == example {
        @is_true_of(seen + [line])
      }
    }
  }

  start = Moment.from_seconds(at.seconds().floor_div(60) * 60)
  if @recent.last() is some(latest) and latest.start - start > max_lateness { return }

  minute = @add_line(start, is_learning)
  if is_learning or minute.is_learning or minute.lines < min_lines { return }

  usual = @usual_for(start)
  if minute.lines <= factor * usual { return }

  reported_lines = @join_spell(start)
  if minute.lines > factor * reported_lines and minute.lines > (@unreported?.lines else 0) {
    @unreported = Flood { minute: start, lines: minute.lines, usual, example }
  }
}

// Returns the minute as it is with that line.
fn Rate.add_line(edit self, start: Moment, is_learning: Bool) -> Minute {
  claim result.start == start and @recent.has(result)
  claim every minute in @recent {
    (old @recent).has(minute)
      or (minute.start == start
        and (minute.lines == 1 or any before in old @recent {
          before.start == start and before.lines + 1 == minute.lines
        }))
  }

  while @recent.first() is some(oldest) and start - oldest.start > max_lateness {
    invariant every minute in @recent { (old @recent).has(minute) }

    @usual.record(oldest.start, oldest.lines, oldest.is_learning)
    _ = @recent.remove(0)
  }

  var at = @recent.size
  while at > 0 and @recent[at - 1].start >= start { at -= 1 }
  if @recent.get(at)?.start != start { @recent.insert(at, Minute { start, is_learning }) }
  @recent[at].lines += 1
  @recent[at]
}

// A minute is judged by those before it, and by the learning period. If later ones counted too, the
// minutes of one flood could make each other usual.
fn Rate.usual_for(self, start: Moment) -> Size {
  var usual = copy @usual
  for other in @recent {
    if other.start < start or other.is_learning {
      usual.record(other.start, other.lines, other.is_learning)
    }
  }

  usual.level
}

// Makes this minute part of a flood, and returns how bad that flood has been said to be.
fn Rate.join_spell(edit self, minute: Moment) -> Size {
  // No minute is late enough to be over a pause before the latest flood.
  var spell = @spell else Spell { first: minute, last: minute }
  if minute - spell.last > max_pause {
    @previous_spell = replace(edit spell, Spell { first: minute, last: minute })
  }

  (spell.first, spell.last) = (min(spell.first, minute), max(spell.last, minute))

  // If it fills the pause between two floods, they were one, and the second may be no news.
  if @previous_spell is some(previous) and minute - previous.last <= max_pause {
    spell.first = min(spell.first, previous.first)
    spell.reported_lines = max(spell.reported_lines, previous.reported_lines)
    @previous_spell = none
    if @unreported is some(flood) and flood.lines <= factor * spell.reported_lines {
      @unreported = none
    }
  }

  @spell = spell
  spell.reported_lines
}

pub fn Rate.take_flood(edit self) -> Flood? {
  claim result == old @unreported and @has_reported(old self)

  flood = try @unreported.take()
  if edit @spell is some(spell) { spell.note_report(flood) }
  if edit @previous_spell is some(spell) { spell.note_report(flood) }
  flood
}

fn Spell.note_report(edit self, flood: Flood) {
  if @first <= flood.minute <= @last { @reported_lines = flood.lines }
}

// A flood that was waiting for a digest still is, unless a worse one has taken its place, or it has
// turned out to be part of one that was reported, and isn't over 5 times as bad.
pub spec fn Rate.drops_no_news(self, before: Rate) -> Bool {
  opaque

  every reported: List<Flood> {
    if before.remembers(reported) {
      @remembers(reported)
        and if before.unreported is some(waiting) {
          @unreported == waiting
            or (@unreported is some(worse) and worse.lines > waiting.lines)
            or (@spell is some(spell)
              and spell.covers(waiting)
              and any told in reported { spell.covers(told) and waiting.lines <= 5 * told.lines })
        }
    }
  }
}

// The flood that was waiting has joined those that were reported.
pub spec fn Rate.has_reported(self, before: Rate) -> Bool {
  every reported: List<Flood> {
    if before.remembers(reported) {
      @remembers(if before.unreported is some(flood) { reported + [flood] } else { reported })
    }
  }
}

// Whether these could be all the floods that have been taken from it.
pub spec fn Rate.remembers(self, reported: [Flood]) -> Bool {
  spell = @spell else return @previous_spell is none and @unreported is none
  spell.remembers(reported)
    and (if @previous_spell is some(previous) {
      previous.remembers(reported) and previous.last < spell.first
    })
    and if @unreported is some(waiting) {
      // No flood that began after the one that's waiting can have been reported.
      waiting.lines > 0
        and (spell.covers(waiting)
          or (spell.reported_lines == 0
            and if @previous_spell is some(previous) {
              previous.covers(waiting) or previous.reported_lines == 0
            }))
    }
}

spec fn Spell.remembers(self, reported: [Flood]) -> Bool {
  @first <= @last
    and (@reported_lines == 0
      or any told in reported { @covers(told) and told.lines == @reported_lines })
}

spec fn Spell.covers(self, flood: Flood) -> Bool { @first <= flood.minute <= @last }

// Whether all that it has noted is true of these lines, which are all of its template's.
pub spec fn Rate.is_true_of(self, seen: [Line]) -> Bool {
  (every minute in @recent { minute.lines <= lines_in(minute.start, seen) })
    and if @unreported is some(flood) {
      is_real(flood.minute, flood.lines, flood.usual, seen)
        and is_example(flood.minute, flood.example, seen)
    }
}

// The rule about backlogs: a flood only has lines whose own times are in its minute.
pub spec fn is_real(minute: Moment, count: Int, usual: Int, seen: [Line]) -> Bool {
  5 * usual < count <= lines_in(minute, seen)
}

// A flood's example is one of the lines that it's made of.
pub spec fn is_example(minute: Moment, example: Str, seen: [Line]) -> Bool {
  any line in seen { is_in(minute, line) and line.example == example }
}

spec fn lines_in(minute: Moment, seen: [Line]) -> Int { seen.count(line => is_in(minute, line)) }

spec fn is_in(minute: Moment, line: Line) -> Bool { line.at is some(at) and 0s <= at - minute < 1m }
