import random
import ./findings { Rules }
import ./helpers { monday }
import ./tally { Tally }
import ./log_clock { Origin }

// A line as the model keeps it. `is_one_of_many` is whether it made a blank in that way.
data Kept { line: Line, is_learning: Bool, is_one_of_many: Bool }

// A plain model of one template, which keeps every line and works everything out from them.
type Model { kept: List<Kept> = [], reported_lines: Size = 0 }

fn value_in(line: Line, source: Source) -> Text? {
  match source {
    :blank(place) => line.words[place]
    :status => line.status
  }
}

fn distinct(kept: [Kept], source: Source) -> List<Text> {
  Set.of(kept.filter_map(each_line => value_in(each_line.line, source))).keys()
}

// A blank is wherever the lines differ.
fn Model.blanks(self) -> List<Source> {
  List
    .filled_by(@kept[0].line.words.size, place => Source.blank(place))
    .filter(source => distinct(@kept, source).size > 1)
}

fn Model.lines_with(self, source: Source, value: Str) -> Size {
  @kept.count(each_line => value_in(each_line.line, source) == value)
}

// The number of the line that freed a blank.
fn Model.freed_at(self, source: Source) -> Size? {
  if source is :status { return none }
  var seen = Set<Text>()
  for number, each_line in @kept {
    is_new = seen.add(try value_in(each_line.line, source))
    if is_new and (seen.size == 9 or (seen.size == 2 and each_line.is_one_of_many)) {
      return number
    }
  }

  none
}

fn Model.take_events(edit self) -> List<(Event, Text)> {
  var events = List<(Event, Text)>()
  for number in replace(edit @reported_lines, @kept.size)..@kept.size {
    Kept { line, is_learning, .. } = @kept[number]
    if is_learning { continue }
    for index, source in @blanks() + [Source.status] {
      if @freed_at(source) is some(freed_at) {
        if freed_at == number { events.push((:freed(index + 1), line.example)) }
        continue
      }

      value = value_in(line, source) else continue
      earlier = distinct(@kept[..number], source)
      if earlier.is_empty() or earlier.has(value) { continue }
      change = Change {
        source,
        value,
        first_at: line.at,
        count: @lines_with(source, value),
        earlier,
      }

      events.push((:changed(change), line.example))
    }
  }

  events
}

fn Model.rows(self) -> List<Text> {
  var found = List<Text>()
  for index, source in @blanks() + [Source.status] {
    label = if source is :status { "status" } else { "blank {index + 1}" }
    if @freed_at(source) is not none {
      found.push("    {label} free")
      continue
    }

    for value in distinct(@kept, source) {
      found.push("    {label} x{@lines_with(source, value)} {value}")
    }
  }

  found
}

// How many different words a place in a line can have.
table Slot | words: Int {
  fixed    | 1
  pair     | 2
  few      | 4
  eight    | 8
  nine     | 9
  many     | 30
}

type Slots = List<Slot> where it.size <= 5

test "through restarts, the findings and the counts are those of the plain model" (
  slots: Slots,
  seed: u32,
) {
  var rng = random.new(seed), counted = Tally.new(), placer = Shapes.new(), models = List<Model>()

  // Fixed words follow each slot. How many decides whether lines join, and in which way.
  (padding, rules) = (rng.below(4), Rules { learning_period: 1s * rng.below(40) })
  for number in 0..60 {
    var words: List<Text> = ["it", "said"]
    for slot in slots {
      words.push("word{rng.below(slot.words)}")
      words.append(List.filled(padding, "and"))
    }

    // These lines are too short to join, until one of them is one of many.
    if rng.below(3) == 0 { words = ["name{rng.below(12)}", "logged", "out"] }

    // A line with no time goes with the one before it.
    at = if number > 0 and rng.below(5) == 0 { none } else { some(monday + 1s * number) }
    status = if rng.below(3) == 0 { none } else { some("{495 + rng.below(11)}") }
    line = Line { words, at, example: "line {number}", status }
    counted.count(line, Origin { written_at: monday }, monday, rules)

    placed = placer.place(line.words)
    is_learning = counted.clock.elapsed() < rules.learning_period
    models.grow_to(placer.size(), Model {})
    models[placed.template].kept.push(Kept {
      line,
      is_learning,
      is_one_of_many: placed.widening.is_one_of_many,
    })

    if rng.below(20) == 0 {
      counted = bytes.try_decode<Tally>(bytes.encode(counted)) else panic("it reads back")
    }

    if rng.below(15) > 0 and number < 59 { continue }
    var expected = List<(Size, Event, Text)>()
    for template, edit model in models {
      expected.append(model.take_events().map(((event, example)) => (template, event, example)))
    }

    expect counted.take_findings(rules)
        .filter(finding => finding.event is :changed(_) | :freed(_))
        .map(finding => (finding.template, finding.event, finding.example))
      == expected
  }

  var listed = ""
  for template, model in models {
    found = model.rows()
    if not found.is_empty() {
      listed.add("#{template + 1} {placer.text(template)}\n{found.join("\n")}\n")
    }
  }

  expect counted.value_listing() == listed
}
