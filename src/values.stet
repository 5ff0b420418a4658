// Counts what a template's shape hides: the statuses of its lines.
import bytes { Bytes }
import ./lines { Line }

data Value { count: Size = 0 }

// These are in the order that they were first seen.
type Counts = Map<Text, Value>

pub type Values { statuses: Counts = Map() }

pub Values is Bytes

pub fn Values.new() -> Values { Values {} }

pub fn Values.count(edit self, line: Line) {
  if line.status is some(status) { @statuses.get_or_insert(status, Value {}).count += 1 }
}

// Has a row for each value, with its count.
pub fn Values.listing(self) -> Text { rows("status", @statuses) }

fn rows(label: Str, counts: Counts) -> Text {
  counts.map((text, value) => "    {label} x{value.count} {lines.printable(text)}\n").join("")
}
