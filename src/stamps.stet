// Finds the time at which a line says it was written.
import time
import zone { LocalTime, Zone }

// A time as a log writes it, which may leave out the zone and the year.
pub type Stamp =
  | exact(Moment)
  | local(LocalTime)
  | yearless(month: Int, day: Int, time: time.TimeOfDay)

// `stamp` is the line's own time. `start..end` is the first one that might have been, which is the
// one to mask: saved templates depend on that.
pub data Found { start: Size, end: Size, stamp: Stamp }

// How far the log's clock may be ahead of ours. A later time can't be when the line was written.
const max_skew = 5m

// A machine whose clock isn't set writes 1970.
const first_year = 2000

const time_keys: [Str; 7] = ["time", "timestamp", "ts", "t", "date", "datetime", "asctime"]
const weekdays: [Str; 7] = ["Mon ", "Tue ", "Wed ", "Thu ", "Fri ", "Sat ", "Sun "]

// Finds the line's own time, as opposed to one that its message mentions. That comes before any
// lower-case text, after `[` or `| `, or under a key such as "time". If the first of those may be
// part of a record's message or data, a time field of the record itself comes before it.
pub fn find(line: [u8]) -> Found? {
  var first: Found? = none, follows_text = false, nesting = Nesting {}
  for start, byte in line {
    if byte is 'a'..='z' { follows_text = true }
    if byte is not '0'..='9' | 'A'..='Z' { continue }
    if start > 0 and line[start - 1] is '0'..='9' | 'A'..='Z' | 'a'..='z' { continue }

    before = line[..start]
    key = time_key_ending(before)
    begins_part = not follows_text or before.ends_with("[") or before.ends_with("| ")
    if key is none and not (begins_part and first is none) { continue }

    var reader = Reader { line, at: start }
    stamp = reader.stamp(key is not none) else continue
    found = first else Found { start, end: reader.at, stamp }
    nesting.read_to(line, key?.separator else start)
    is_own_field = key is none or key?.own_depth == nesting.depth
    if is_own_field and not nesting.is_quoted { return Found { ..found, stamp } }
    first = found
  }

  first
}

// Returns none for a time that's in the future or never happened. In the hour that repeats when
// summer time ends, it chooses the reading that's closer to `near`.
pub fn Stamp.moment(self, local_zone: Zone, now: Moment, near: Moment?) -> Moment? {
  claim if result is some(at) { at <= now + 5m and @can_mean(at, local_zone) }
  claim if self is :exact(at) and at <= now + 5m { result == at }

  local = match self {
    :exact(at) => return unless_future(at, now)
    :local(given) => given
    :yearless(month, day, time_of_day) => {
      LocalTime { date: try latest_date(month, day, time.date(now + 48h)), time: time_of_day }
    }
  }

  at = match local_zone.to_moment(local) {
    :unique(only) => only
    :ambiguous(first, second) => {
      if near is some(last) and last - first > second - last { second } else { first }
    }
    :skipped(_, _) => return none
  }

  unless_future(at, now)
}

// Whether this is the time as it was written, in some year if it has none.
pub spec fn Stamp.can_mean(self, at: Moment, local_zone: Zone) -> Bool {
  match self {
    :exact(written) => at == written
    :local(written) => is_shown_at(written, at, local_zone)
    :yearless(month, day, time_of_day) => any written: LocalTime {
      written.date.month == month
        and written.date.day == day
        and written.time == time_of_day
        and is_shown_at(written, at, local_zone)
    }
  }
}

spec fn is_shown_at(written: LocalTime, at: Moment, local_zone: Zone) -> Bool {
  match local_zone.to_moment(written) {
    :unique(only) => at == only
    :ambiguous(first, second) => at == first or at == second
    :skipped(_, _) => false
  }
}

fn unless_future(at: Moment, now: Moment) -> Moment? {
  if at <= now + max_skew { at } else { none }
}

fn latest_date(month: Int, day: Int, limit: time.Date) -> time.Date? {
  is_this_year = (month, day) <= (Int(limit.month), Int(limit.day))
  time.Date.of(if is_this_year { limit.year } else { limit.year - 1 }, month, day)
}

data FoundKey {
  // Where its `=` or `:` is.
  separator: Size,
  // How many braces are around it if it's the record's own time. This is none for a key that's as
  // likely to be data: "date", or the end of a longer one, as in `start-time` or `/day?t`.
  own_depth: Int?,
}

// Matches the ends of `ts=`, `time="` and `"@timestamp": "`.
fn time_key_ending(before: [u8]) -> FoundKey? {
  var end = before.size
  while end > 0 and before[end - 1] is '"' | ' ' { end -= 1 }
  is_json = before[..end].ends_with("\":")
  key = try before[..end].strip_suffix(if is_json { "\":" } else { "=" })
  start = if key.find_last_where(byte => not byte.is_letter() and byte != '_') is some(at) {
    at + 1
  } else {
    0
  }

  name = try time_keys.first_where(each => key[start..].equals_no_case_ascii(each))
  is_whole = start == 0 or key[start - 1] is not '-' | '.' | '?' | '&' | '$'
  FoundKey {
    separator: end - 1,
    own_depth: if is_whole and name != "date" { Int(is_json) } else { none },
  }
}

// Whether a place in a line is inside quotes, and inside how many braces.
type Nesting { at: Size = 0, is_quoted: Bool = false, is_escaped: Bool = false, depth: Int = 0 }

fn Nesting.read_to(edit self, line: [u8], end: Size) {
  for byte in line[@at..end] {
    if byte == '"' and not @is_escaped { @is_quoted = not @is_quoted }
    if byte == '{' and not @is_quoted { @depth += 1 }
    if byte == '}' and not @is_quoted { @depth -= 1 }
    @is_escaped = byte == '\\' and not @is_escaped
  }

  @at = end
}

type Reader { line: [u8], at: Size }

fn Reader.stamp(edit self, has_key: Bool) -> Stamp? {
  start = @at
  if @year_first() is some(stamp) { return stamp }
  @at = start
  if @day_first() is some(stamp) { return stamp }
  @at = start
  if @month_first() is some(stamp) { return stamp }
  @at = start
  if has_key { @since_1970() } else { none }
}

// 2027-01-06T09:04:08.123Z or 2027/01/06 09:04:08
fn Reader.year_first(edit self) -> Stamp? {
  year = try @number(4)
  try @separator("-/")
  month = try @number(2)
  try @separator("-/")
  day = try @number(2)
  try @separator("T ")
  time_of_day = try @time_of_day()
  dated(year, month, day, time_of_day, @offset())
}

// 06/Jan/2027:09:04:08 +0100 or 06 Jan 2027 09:04:08.123
fn Reader.day_first(edit self) -> Stamp? {
  day = try @number(2)
  try @separator("-/ ")
  month = try @month()
  try @separator("-/ ")
  year = try @number(4)
  try @separator(": ")
  time_of_day = try @time_of_day()
  dated(year, month, day, time_of_day, @offset())
}

// Jan  6 09:04:08 or Wed Jan 06 09:04:08.123456 2027
fn Reader.month_first(edit self) -> Stamp? {
  has_weekday = weekdays.any(name => @line[@at..].starts_with(name))
  if has_weekday { @at += 4 }
  month = try @month()
  try @separator(" ")
  _ = @skip(" ")
  day = try (@number(2) else @number(1))
  try @separator(" ")
  time_of_day = try @time_of_day()
  if not has_weekday { return :yearless(month, day, time_of_day) }

  try @separator(" ")
  dated(try @number(4), month, day, time_of_day, none)
}

// 1799226248.123 in seconds, or 1799226248123 in milliseconds
fn Reader.since_1970(edit self) -> Stamp? {
  seconds = try @number(10)
  _ = @number(3)
  if @is_at_digit(0) { return none }
  @skip_fraction()
  :exact(Moment.from_seconds(seconds))
}

fn dated(
  year: Int,
  month: Int,
  day: Int,
  time_of_day: time.TimeOfDay,
  offset: Duration?,
) -> Stamp? {
  if year < first_year { return none }
  date = try time.Date.of(year, month, day)
  if offset is some(ahead) {
    :exact(date.at(time_of_day) - ahead)
  } else {
    :local(LocalTime { date, time: time_of_day })
  }
}

fn Reader.time_of_day(edit self) -> time.TimeOfDay? {
  hour = try @number(2)
  try @separator(":")
  minute = try @number(2)
  try @separator(":")
  second = try @number(2)
  @skip_fraction()
  time.TimeOfDay.of(hour, minute, second)
}

// Z, UTC, +01, +0100 or +01:00. After a space, it takes the minutes to tell an offset from a
// number.
fn Reader.offset(edit self) -> Duration? {
  if @skip("Z") or @skip(" UTC") or @skip(" GMT") { return 0s }

  start = @at
  is_apart = @skip(" ")
  is_behind = @skip("-")
  if (is_behind or @skip("+")) and @number(2) is some(hours) and hours <= 14 {
    if @line.get(@at) == ':' and @is_at_digit(1) { @at += 1 }
    minutes = @number(2) else if is_apart { none } else { some(0) }
    if minutes is some(0 | 30 | 45) and not @is_at_digit(0) {
      size = 1h * hours + 1m * (minutes else 0)
      return if is_behind { 0s - size } else { size }
    }
  }

  @at = start
  none
}

fn Reader.month(edit self) -> Int? {
  name = try @line.slice(@at, @at + 3)
  index = try time.month_names.find_where(month => month.bytes.starts_with(name))
  @at += 3
  index + 1
}

fn Reader.number(edit self, digits: Size) -> Int? {
  value = try (try @line.slice(@at, @at + digits)).parse_digits(10)
  @at += digits
  value
}

fn Reader.skip_fraction(edit self) {
  if @line.get(@at) is some('.' | ',') and @is_at_digit(1) {
    @at += 1
    while @is_at_digit(0) { @at += 1 }
  }
}

fn Reader.is_at_digit(self, ahead: Size) -> Bool { @line.get(@at + ahead) is some('0'..='9') }

fn Reader.separator(edit self, choices: [u8]) -> ()? {
  if not choices.has(try @line.get(@at)) { return none }
  @at += 1
  some(())
}

fn Reader.skip(edit self, text: [u8]) -> Bool {
  is_there = @line[@at..].starts_with(text)
  if is_there { @at += text.size }
  is_there
}
