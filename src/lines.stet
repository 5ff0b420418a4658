// Turns the bytes of a line into what the rest of the program needs to know about it.
import printf
import zone { Zone }
import ./stamps
import ./words

const max_example_bytes = 400

pub data Line {
  words: List<Text>,
  // The line's own time.
  at: Moment?,
  // The start of the line, for a person to read.
  example: Text,
}

// `now` and `near` only help to read the line's time. Its words depend on nothing but its bytes.
pub fn parse(raw: [u8], local_zone: Zone, now: Moment, near: Moment?) -> Line {
  text = words.plain_text(raw)
  example = shortened(text.trim_end())
  found = stamps.find(text) else return Line { words: words.split(text), at: none, example }

  // The time is masked as one number, or each month's name would make new shapes.
  Line {
    words: words.split("{text[..found.start]}0{text[found.end..]}"),
    at: found.stamp.moment(local_zone, now, near),
    example,
  }
}

// Makes a log's text short, and safe to show on a terminal.
pub fn printable(text: Str) -> Text {
  printf.replace_control_chars(shortened(text).replace("\t", " "))
}

fn shortened(text: Str) -> Text {
  if text.size <= max_example_bytes { text } else { "{text.first_bytes(max_example_bytes - 3)}..." }
}
