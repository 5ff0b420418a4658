// Turns the bytes of a line into what the rest of the program needs to know about it.
import printf
import zone { Zone }
import ./stamps
import ./statuses
import ./words

const max_example_bytes = 400

pub data Line {
  words: List<Text>,
  // The line's own time.
  at: Moment?,
  // The start of the line, for a person to read.
  example: Text,
  // Three digits, which are masked in the words.
  status: Text? = none,
  // Only for an old state: its words as an older release split them, if those may be different.
  legacy_words: List<Text>? = none,
}

// `now` and `near` only help to read the line's time. Its words depend on nothing but its bytes.
pub fn parse(raw: [u8], local_zone: Zone, now: Moment, near: Moment?) -> Line {
  claim result.is_read_from(raw, local_zone)
  claim if stamps.find(words.plain_text(raw)) is some(written) {
    result.at == written.stamp.moment(local_zone, now, near)
  }

  text = words.plain_text(raw)
  example = shortened(text.trim_end())
  status = statuses.find(text)
  found = stamps.find(text)

  // The time is masked as one number, or each month's name would make new shapes.
  message = if found is some(time) { "{text[..time.start]}0{text[time.end..]}" } else { text }
  Line {
    words: words.split(message),
    at: found?.stamp.moment(local_zone, now, near),
    example,
    status,
    legacy_words: words.legacy_split(message),
  }
}

// Returns the line's time, unless it's in the hour that repeats when summer time ends. Only the
// lines before it can say which of the two that is.
pub fn certain_time(raw: [u8], local_zone: Zone, now: Moment) -> Moment? {
  stamp = (try stamps.find(words.plain_text(raw))).stamp
  at = try stamp.moment(local_zone, now, none)
  if stamp.moment(local_zone, now, at + 24h) == at { at } else { none }
}

// Its time is one that's written in these bytes, and its example is their text or the start of it.
pub spec fn Line.is_read_from(self, raw: [u8], local_zone: Zone) -> Bool {
  opaque

  if raw.size > Size.max_items() { return false }
  text = words.plain_text(raw)
  has_own_time = if @at is some(at) {
    stamps.find(text) is some(found) and found.stamp.can_mean(at, local_zone)
  } else {
    true
  }

  has_own_time and is_start_of(@example, text.trim_end())
}

spec fn is_start_of(example: [u8], text: [u8]) -> Bool {
  if text.size <= 400 { return example == text }
  397 <= example.size <= 400 and example == text[..example.size - 3] + ['.', '.', '.']
}

// So a message that has been seen isn't new because of when or where it's read again.
pub proof fn words_depend_only_on_bytes(
  raw: [u8],
  a: (Zone, Moment, Moment?),
  b: (Zone, Moment, Moment?),
) {
  claim if parse(raw, a.0, a.1, a.2) returns first and parse(raw, b.0, b.1, b.2) returns second {
    first.words == second.words and first.legacy_words == second.legacy_words
  }
}

// Makes a log's text short, and safe to show on a terminal.
pub fn printable(text: Str) -> Text {
  printf.replace_control_chars(shortened(text).replace("\t", " "))
}

fn shortened(text: Str) -> Text {
  if text.size <= max_example_bytes { text } else { "{text.first_bytes(max_example_bytes - 3)}..." }
}
