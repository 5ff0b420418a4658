// Counts what a template's shape hides: the words in its blanks, and the statuses of its lines.
import bytes { Bytes }
import ./findings { Change, Event, Source }
import ./lines { Line }
import ./shapes { Shapes, Widening }

// A blank with more different words than this is free.
const max_words = 8

// A line that brought news. Each template's lines are numbered from 0.
data Arrival { number: Size, at: Moment?, example: Text }

fn Arrival.new(line: Line, number: Size) -> Arrival {
  Arrival { number, at: line.at, example: line.example }
}

data Value {
  count: Size = 0,
  // The first line with a new value, until it's reported.
  novelty: Arrival? = none,
}

// These are in the order that they were first seen.
type Counts = Map<Text, Value>

data Blank {
  // This is none once the blank is free.
  words: Counts?,
  // The line that freed it, until that's reported.
  freed_by: Arrival? = none,
}

pub type Values {
  // Each is under its place among a line's words. One that an earlier version made is missing, and
  // so is free.
  blanks: Map<Size, Blank> = Map(),
  statuses: Counts = Map(),
}

pub Values is Bytes

pub fn Values.new() -> Values { Values {} }

// `earlier_lines` is how many its template had before it, and `widening` is what it did to that.
pub fn Values.count_words(
  edit self,
  line: Line,
  earlier_lines: Size,
  widening: Widening,
  is_learning: Bool,
) {
  for (place, word) in widening.lost_words {
    var blank = Blank.new(word, earlier_lines)
    if widening.is_one_of_many { blank.free(line, earlier_lines, is_learning) }
    @blanks[place] = blank
  }

  for place, edit blank in @blanks {
    blank.count(line.words[place], line, earlier_lines, is_learning)
  }
}

pub fn Values.count_status(edit self, line: Line, earlier_lines: Size, is_learning: Bool) {
  status = line.status else return
  count_value(edit @statuses, status, line, earlier_lines, is_learning)
}

// Until now, all of the template's lines have had this word.
fn Blank.new(word: Str, count: Size) -> Blank {
  var words: Counts = Map()
  words[word] = Value { count }
  Blank { words }
}

fn Blank.count(edit self, word: Str, line: Line, number: Size, is_learning: Bool) {
  edit words = @words else return
  count_value(edit words, word, line, number, is_learning)
  if words.size > max_words { @free(line, number, is_learning) }
}

fn Blank.free(edit self, line: Line, number: Size, is_learning: Bool) {
  @words = none
  if not is_learning { @freed_by = Arrival.new(line, number) }
}

fn count_value(edit counts: Counts, text: Str, line: Line, number: Size, is_learning: Bool) {
  if edit counts.get(text) is some(known) {
    known.count += 1
    return
  }

  // The first value isn't a change from anything.
  is_news = not is_learning and not counts.is_empty()
  counts[text] = Value { count: 1, novelty: if is_news { Arrival.new(line, number) } else { none } }
}

// Returns what hasn't been reported yet, each event with its example, in the order that it came.
pub fn Values.take_events(edit self, shapes: Shapes, template: Size) -> List<(Event, Text)> {
  var waiting = List<News>()
  for place, edit blank in @blanks {
    if edit blank.words is some(words) { waiting.append(take_news(edit words, :blank(place))) }
    if blank.freed_by.take() is some(arrival) {
      number = shapes.blanks(template).count(other => other <= place)
      waiting.push(News { source: :blank(place), arrival, event: :freed(number) })
    }
  }

  waiting.append(take_news(edit @statuses, :status))
  waiting.sort_by(news => news.order())
  waiting.map(news => (news.event, news.arrival.example))
}

data News { source: Source, arrival: Arrival, event: Event }

// Those of one line go from the left, with its status last.
fn News.order(self) -> (Size, Bool, Size) {
  match @source {
    :blank(place) => (@arrival.number, false, place)
    :status => (@arrival.number, true, 0)
  }
}

fn take_news(edit counts: Counts, source: Source) -> List<News> {
  found = counts.filter_map((text, value) => {
    arrival = try value.novelty
    earlier = counts.keys()[..counts.position(text) else panic("it's one of the keys")]
    change = Change { source, value: text, first_at: arrival.at, count: value.count, earlier }
    News { source, arrival, event: :changed(change) }
  })

  for _, edit value in counts { value.novelty = none }
  found
}

// Has a row for each value, with its count. `places` are those of all the template's blanks.
pub fn Values.listing(self, places: [Size]) -> Text {
  var text = ""
  for index, place in places {
    label = "blank {index + 1}"
    if @blanks.get(place) is some(blank) and blank.words is some(words) {
      text.add(rows(label, words))
    } else {
      text.add("    {label} free\n")
    }
  }

  text + rows("status", @statuses)
}

fn rows(label: Str, counts: Counts) -> Text {
  counts.map((text, value) => "    {label} x{value.count} {lines.printable(text)}\n").join("")
}
