// Tells the log's rotated files from the other files beside it, by their names.
import time

const date_bytes = ascii_set("0123456789.-_T")

// Matches app.log.1, app.log-20270106, app.log.old and dated names, but not app.log.2.gz.
pub fn is_rotated_name(name: Str, log_name: Str) -> Bool {
  if is_dated_name(name, log_name) { return true }
  suffix = name.strip_prefix(log_name) else return false
  if suffix == ".old" { return true }
  suffix.bytes is ['.' | '-' | '_', '0'..='9', ..]
    and suffix.bytes.skip(0, date_bytes) == suffix.size
}

// Matches app.2027-01-06.log and app-20270106T12.0.log, but not app-2.log, which is another log.
pub fn is_dated_name(name: [u8], log_name: [u8]) -> Bool {
  dot = log_name.find_last('.') else return false
  middle = name.strip_prefix(log_name[..dot])?.strip_suffix(log_name[dot..]) else return false
  middle is ['.' | '-' | '_', ..]
    and middle.skip(0, date_bytes) == middle.size
    and leading_date(middle[1..]) is some(date)
    and date.year >= 2000
}

// Reads 2027-01-06 or 20270106, whatever follows it.
fn leading_date(text: [u8]) -> time.Date? {
  if text.get(4) == '-' { return time.Date.parse(text.first_items(10)) }
  digits = try text.slice(0, 8)?.parse_digits(10)
  time.Date.of(digits / 10_000, digits / 100 % 100, digits % 100)
}
