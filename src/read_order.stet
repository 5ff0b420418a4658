// Decides in what order to read the lines of several files.
//
// 1. `sort_oldest_first` ranks whole files, by their `first_time`.
// 2. `plan` keeps to that order, except that a line goes ahead of those at the end of older files
//    that are all later than it. It starts from each file's `next_time`.
//
// So files that are each in order come out in order of time. And if a writer's clock is behind the
// others', its lines still don't overtake its own earlier ones. A line with no time goes with the
// timed line before it in its file, or else with the next.
//
// A survey decides where each file is read from between the two steps. It needs the ranks for that,
// and the plan needs the positions.
import io
import tasks
import zone { Zone }
import ./lines
import ./log_source { Source }
import ./position { Position }

const chunk_bytes = 16 * 1024

// Says to read the source with this index up to `end`.
pub data Stretch { source: Size, end: Size }

// The part of a source from its position up to `end`.
data Unread { source: Size, file: read io.File, from: read Position, end: Size }

// A stretch whose lines go together, as if they all had this time.
data Piece { stretch: Stretch, at: Moment }

// The log comes last. A file's time of writing is a last resort, since a late line or a copy
// changes it.
pub fn sort_oldest_first(edit sources: List<Source>) {
  for edit source in sources {
    is_waiting = not source.is_current() and source.position.offset < source.stat.size
    source.first_time = if is_waiting { first_time(source) } else { none }
  }

  sources.sort_by(source => {
    (
      source.is_current(),
      source.first_time else source.stat.modified.moment(),
      source.stat.modified,
    )
  })
}

// Returns the first time in the file's first 16 KB. It starts at the top, so that a file keeps its
// rank however much of it has been read. A rough time is better for a rank than none, so it reads
// times as UTC, in which no hour repeats, and allows for a zone that's ahead of that.
pub fn first_time(source: Source) -> Moment? {
  size = min(source.stat.size, position.max_line_bytes)
  start = source.file.read_exact(0, size) else fail source.file.error(:changed)
  (utc, tomorrow) = (Zone.new_utc(), Clock.now() + 24h)
  for line in start.split('\n') {
    if lines.certain_time(line, utc, tomorrow) is some(at) { return at }
  }

  none
}

// Returns the time of the first unread line that has one. This decides between single lines, so it
// has to be just the time that the tally will give that line, which is in the local zone.
fn Unread.next_time(self, local_zone: Zone) -> Moment? {
  var next: Moment? = none
  @scan(@from.offset, local_zone, (_, at) => {
    next = at
    false
  })

  next
}

// The sources are given oldest first.
pub fn plan(sources: [Source], local_zone: Zone) -> Deque<Stretch> {
  files = unread_parts(sources)

  // A log with no times would be searched from end to end for nothing.
  if files.size < 2 or not files.any(unread => unread.has_time_near_an_end(local_zone)) {
    return Deque.of(files.map(unread => unread.up_to(unread.end)))
  }

  next_times = files.map(unread => unread.next_time(local_zone))
  var horizons = List<Moment?>(), earliest: Moment? = none
  for next in reverse next_times {
    horizons.push(earliest)
    if next is some(at) { earliest = min(earliest else at, at) }
  }

  horizons.reverse()
  var planner = Planner {}
  for at, unread in files {
    planner.horizon = horizons[at]
    if next_times[at] is some(next) {
      planner.add_file(unread, next, local_zone)
    } else {
      planner.settle(unread.up_to(unread.end))
    }
  }

  planner.stretches
}

fn unread_parts(sources: [Source]) -> List<Unread> {
  var parts = List<Unread>()
  for at, source in sources {
    if not source.has_more() { continue }
    parts.push(Unread {
      source: at,
      file: source.file,
      from: source.position,
      end: source.stat.size,
    })
  }

  parts
}

type Planner {
  stretches: Deque<Stretch> = Deque(),
  // The pieces to follow those, which a later file's lines may yet go ahead of.
  held: List<Piece> = [],
  // The earliest time that a later file's unread lines begin with.
  horizon: Moment? = none,
}

fn Planner.add_file(edit self, unread: Unread, next: Moment, local_zone: Zone) {
  var older = Deque.of(replace(edit @held, [])), time = next
  last = unread.last_time(local_zone)
  unread.scan(unread.from.offset, local_zone, (start, at) => {
    if at != time {
      @merge(Piece { stretch: unread.up_to(start), at: time }, edit older)
      time = at
    }

    // Once nothing more can come between its lines, the rest needn't be looked at.
    if older.is_empty() and last is some(end) and not @may_be_overtaken(end) {
      time = end
      return false
    }

    true
  })

  @merge(Piece { stretch: unread.up_to(unread.end), at: time }, edit older)
  while older.pop_front() is some(piece) { @add(piece) }

  // To go ahead of a piece is to go ahead of all that follow it.
  for at in reverse 1..@held.size { @held[at - 1].at = min(@held[at - 1].at, @held[at].at) }
}

// Adds the piece, after those of the older files that it doesn't go ahead of.
fn Planner.merge(edit self, piece: Piece, edit older: Deque<Piece>) {
  while older.first() is some(first) and first.at <= piece.at {
    @add(first)
    _ = older.pop_front()
  }

  @add(piece)
}

fn Planner.add(edit self, piece: Piece) {
  @held.push(piece)
  if @may_be_overtaken(piece.at) { return }
  for ready in replace(edit @held, []) { @settle(ready.stretch) }
}

fn Planner.may_be_overtaken(self, at: Moment) -> Bool { @horizon is some(horizon) and horizon < at }

fn Planner.settle(edit self, stretch: Stretch) {
  if @stretches.last()?.source == stretch.source { _ = @stretches.pop_back() }
  @stretches.push_back(stretch)
}

fn Unread.up_to(self, end: Size) -> Stretch { Stretch { source: @source, end } }

fn Unread.has_time_near_an_end(self, local_zone: Zone) -> Bool {
  start = Unread { ..self, end: min(@end, @from.offset + chunk_bytes) }
  start.next_time(local_zone) is not none or @last_time(local_zone) is not none
}

// Returns none if there's no time near the end.
fn Unread.last_time(self, local_zone: Zone) -> Moment? {
  var last: Moment? = none
  near_end = max(@end - chunk_bytes, @from.offset)
  @scan(near_end, local_zone, (start, at) => {
    if start > near_end { last = at }  // The first may be only the end of a line.
    true
  })

  last
}

// Passes on where each complete line with a time starts, and that time, until told to stop.
fn Unread.scan(self, from: Size, local_zone: Zone, goes_on: fn(Size, Moment) -> Bool) {
  var line: List<u8> = if from == @from.offset { @from.unfinished } else { [] }
  var start = from
  for offset in from..@end by chunk_bytes {
    chunk =
      @file.read_exact(offset, min(@end - offset, chunk_bytes)) else fail @file.error(:changed)
    now = Clock.now()
    var done = 0
    while chunk[done..].find('\n') is some(size) {
      position.extend_line(edit line, chunk[done..done + size])
      if lines.certain_time(line, local_zone, now) is some(at) and not goes_on(start, at) { return }
      line.clear()
      done += size + 1
      start = offset + done
    }

    position.extend_line(edit line, chunk[done..])
    if not tasks.yield_now() { fail @file.error(:canceled) }
  }
}
