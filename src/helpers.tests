import zone { Zone }
import ./lines { Line }

// Midnight at the start of Monday 4 January 2027.
pub const monday = Moment.from_seconds(1_799_020_800)

// Reads a line in UTC, long after that Monday.
pub fn line(text: Str) -> Line { lines.parse(text, Zone.new_utc(), monday + 24h * 100, none) }

// The time this long after the start of that Monday, as a log would write it.
pub fn stamp(offset: Duration) -> Text { zone.format("%F %T", monday + offset) }

pub fn line_at(offset: Duration, message: Str) -> Line { line("{stamp(offset)} {message}") }
