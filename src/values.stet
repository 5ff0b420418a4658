// Counts what a template's shape hides: the words in its blanks, and the statuses of its lines.
import bytes { Bytes }
import ./lines { Line }
import ./shapes { Widening }

// A blank with more different words than this is free.
const max_words = 8

data Value { count: Size = 0 }

// These are in the order that they were first seen.
type Counts = Map<Text, Value>

data Blank {
  // This is none once the blank is free.
  words: Counts?,
}

pub type Values {
  // Each is under its place among a line's words. One that an earlier version made is missing, and
  // so is free.
  blanks: Map<Size, Blank> = Map(),
  statuses: Counts = Map(),
}

pub Values is Bytes

pub fn Values.new() -> Values { Values {} }

// Adds the blanks that a line has made, before that line is counted.
pub fn Values.widen(edit self, widening: Widening, earlier_lines: Size) {
  for (place, word) in widening.lost_words {
    var words: Counts = Map()
    words[word] = Value { count: earlier_lines }
    @blanks[place] = Blank { words }
    if widening.is_one_of_many { @blanks[place].free() }
  }
}

pub fn Values.count(edit self, line: Line) {
  for place, edit blank in @blanks { blank.count(line.words[place]) }
  if line.status is some(status) { count_value(edit @statuses, status) }
}

fn Blank.count(edit self, word: Str) {
  edit words = @words else return
  count_value(edit words, word)
  if words.size > max_words { @free() }
}

fn Blank.free(edit self) { @words = none }

fn count_value(edit counts: Counts, text: Str) { counts.get_or_insert(text, Value {}).count += 1 }

// Has a row for each value, with its count. `places` are those of all the template's blanks.
pub fn Values.listing(self, places: [Size]) -> Text {
  var text = ""
  for index, place in places {
    label = "blank {index + 1}"
    if @blanks.get(place) is some(blank) and blank.words is some(words) {
      text.add(rows(label, words))
    } else {
      text.add("    {label} free\n")
    }
  }

  text + rows("status", @statuses)
}

fn rows(label: Str, counts: Counts) -> Text {
  counts.map((text, value) => "    {label} x{value.count} {lines.printable(text)}\n").join("")
}
