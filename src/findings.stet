// What's worth reporting, and the settings that decide it.
import bytes { Bytes }

pub data Rules {
  learning_period: Duration = 24h,
  min_flood_lines: Int = 60,
  min_silence: Duration = 10m,
}

pub type Event =
  | new(first_at: Moment?, count: Size)
  | flood(minute: Moment, lines: Size, usual: Size)
  | quiet(from: Moment, to: Moment, has_ended: Bool, usual_gap: Duration)

pub data Finding {
  template: Size,
  shape: Text,
  // Whether the shape has a word such as "error".
  is_alarming: Bool,
  event: Event,
  example: Text,
}

pub Finding is Bytes
