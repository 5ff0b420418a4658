// What's worth reporting, and the settings that decide it.
import bytes { Bytes }

pub data Rules {
  learning_period: Duration = 24h,
  min_flood_lines: Int = 60,
  min_silence: Duration = 10m,
}

// Where a value comes from. A blank is known by its place among a line's words.
pub type Source = blank(place: Size) | status

// A word that's new to its blank, or a status that's new to its template.
pub data Change {
  source: Source,
  value: Text,
  first_at: Moment?,
  count: Size,
  // In the order that they were first seen.
  earlier: List<Text>,
}

pub type Event =
  | new(first_at: Moment?, count: Size)
  | flood(minute: Moment, lines: Size, usual: Size)
  | quiet(from: Moment, to: Moment, has_ended: Bool, usual_gap: Duration)
  | changed(Change)
  // The blank is numbered from 1, as in the finding's shape.
  | freed(blank: Size)

pub data Finding {
  template: Size,
  shape: Text,
  // Whether the shape has a word such as "error".
  is_alarming: Bool,
  event: Event,
  example: Text,
}

pub Finding is Bytes
