// Counts what a template's shape hides: the words in its blanks, and the statuses of its lines.
part values_rules, proofs/values, upgrades/values

import bytes { Bytes }
import ./findings { Change, Event, Source }
import ./lines { Line }
import ./shapes { Shapes, Widening }
import ./words { mask_hex_letters }

// A blank with more different words than this is free.
const max_words = 8

// A line that brought news. Each template's lines are numbered from 0.
data Arrival { number: Size, at: Moment?, example: Text }

fn Arrival.new(line: Line, number: Size) -> Arrival {
  Arrival { number, at: line.at, example: line.example }
}

data Value {
  count: Size = 0,
  // The first line with a new value, until it's reported.
  novelty: Arrival? = none,
}

// These are in the order that they were first seen.
type Counts = Map<Text, Value>

data Blank {
  // This is none once the blank is free.
  words: Counts?,
  // The line that freed it, until that's reported.
  freed_by: Arrival? = none,
}

pub type Values {
  // Each is under its place among a line's words. One that an older release made is missing, and
  // so is free.
  blanks: Map<Size, Blank> = Map(),
  statuses: Counts = Map(),
}

pub Values is Bytes

pub fn Values.new() -> Values {
  claim result.is_true_of([]) and every place: Size { not result.has_blank(place) }

  Values {}
}

// `earlier_lines` is how many its template had before it, and `widening` is what it did to that.
pub fn Values.count(
  edit self,
  line: Line,
  earlier_lines: Size,
  widening: Widening,
  is_learning: Bool,
) {
  claim every place: Size {
    @has_blank(place) == ((old self).has_blank(place) or widening.lost_words.has(place))
  }

  claim every own: List<Line> {
    if (old self).is_true_of(own)
        and own.size == earlier_lines
        and (old self).is_widened_by(widening, line, own) {
      @is_true_of(own + [line]) and @follows_line(old self, line, own, is_learning)
    }
  }

  @add_blanks(widening, earlier_lines)
  spec widened = self
  @count_words(line, earlier_lines, widening, is_learning)
  if line.status is some(status) {
    count_value(edit @statuses, status, line, earlier_lines, is_learning)
  }

  prove every own: List<Line> {
    if (old self).is_true_of(own)
        and own.size == earlier_lines
        and (old self).is_widened_by(widening, line, own) {
      @is_true_of(own + [line]) and @follows_line(old self, line, own, is_learning)
    }
  } by {
    prove every place: Size { @blank_follows(old self, place, line, own, is_learning) } by {
      each_blank_follows(old self, widened, self, place, line, own, widening, is_learning)
    }

    all_follow(old self, self, line, own, is_learning)
  }
}

// Until now, all of the template's lines have had the lost words.
fn Values.add_blanks(edit self, widening: Widening, earlier_lines: Size) {
  claim identical(@statuses, old @statuses)
  claim every place: Size {
    @has_added(old self, place, widening.lost_words.get(place), earlier_lines)
  }

  for place, word in widening.lost_words { @blanks[place] = Blank.new(word, earlier_lines) }
}

fn Values.count_words(edit self, line: Line, number: Size, widening: Widening, is_learning: Bool) {
  claim identical(@statuses, old @statuses)
  claim every place: Size { @has_blank(place) == (old self).has_blank(place) }
  claim every place, blank in @blanks {
    blank.follows_line((old @blanks)[place], place, line, number, widening, is_learning)
  }

  for place, edit blank in @blanks { blank.count(place, line, number, widening, is_learning) }
}

fn Blank.new(word: Str, count: Size) -> Blank {
  claim result.has_only(word, count)

  var words: Counts = Map()
  words[word] = Value { count }
  Blank { words }
}

fn Blank.count(
  edit self,
  place: Size,
  line: Line,
  number: Size,
  widening: Widening,
  is_learning: Bool,
) {
  claim @follows_line(old self, place, line, number, widening, is_learning)

  edit words = @words else return
  count_value(edit words, line.words[place], line, number, is_learning)
  if words.size > max_words or (widening.is_one_of_many and widening.lost_words.has(place)) {
    @words = none
    if not is_learning { @freed_by = Arrival.new(line, number) }
  }
}

fn count_value(edit counts: Counts, text: Str, line: Line, number: Size, is_learning: Bool) {
  claim total(counts) == total(old counts) + 1
  claim counts.size == old counts.size + Int(not (old counts).has(text))
  claim every other: Text {
    is_waiting(counts, other)
      == (is_waiting(old counts, other)
        or (other == text
          and not is_learning
          and not (old counts).has(text)
          and old counts.size > 0))
  }

  claim every source: Source {
    every own: List<Line> {
      if are_counts_of(old counts, source, own)
          and own.size == number
          and value_in(line, source) == text {
        are_counts_of(counts, source, own + [line])
      }
    }
  }

  if edit counts.get(text) is some(known) {
    known.count += 1
    return
  }

  // The first value isn't a change from anything.
  is_change = not is_learning and not counts.is_empty()
  counts[text] = Value {
    count: 1,
    novelty: if is_change { Arrival.new(line, number) } else { none },
  }
}

// Returns what hasn't been reported yet, each event with its example, in the order that it came.
pub fn Values.take_events(edit self, shapes: Shapes, template: Size) -> List<(Event, Text)> {
  claim every place: Size { @has_blank(place) == (old self).has_blank(place) }
  claim every source: Source { @is_free(source) == (old self).is_free(source) }
  claim every (event, _) in result { event is :changed(_) | :freed(_) }
  claim every source: Source {
    every text: Text {
      not @awaits(source, text)
        and (old self).awaits(source, text)
          == any (event, _) in result { is_about(event, source, text) }
    }
  }

  claim every own: List<Line> {
    if (old self).is_true_of(own) {
      @is_true_of(own) and every (event, example) in result { is_real(event, example, own) }
    }
  }

  var waiting = @take_blank_news(shapes, template) + take_news(edit @statuses, :status)
  waiting.sort_by(news => news.order())
  waiting.map(news => (news.event, news.arrival.example))
}

fn Values.take_blank_news(edit self, shapes: Shapes, template: Size) -> List<News> {
  claim identical(@statuses, old @statuses)
  claim every place: Size { @has_blank(place) == (old self).has_blank(place) }
  claim every place, blank in @blanks { blank.is_cleared((old @blanks)[place], place) }
  claim every place, blank in old @blanks { blank.is_told_in(result, place) }
  claim every news in result { (old self).accounts_for(news) }

  var found = List<News>()
  for place, edit blank in @blanks { found.append(blank.take_news(place, shapes, template)) }

  found
}

fn Blank.take_news(edit self, place: Size, shapes: Shapes, template: Size) -> List<News> {
  claim @is_cleared(old self, place) and (old self).is_told_in(result, place)
  claim every news in result {
    news.source == :blank(place) and (old self).accounts_for(news, place)
  }

  if edit @words is some(words) { return take_news(edit words, :blank(place)) }
  arrival = @freed_by.take() else return []
  number = shapes.blanks(template).count(other => other <= place)
  [News { source: :blank(place), arrival, event: :freed(number) }]
}

data News { source: Source, arrival: Arrival, event: Event }

// Those of one line go from the left, with its status last.
fn News.order(self) -> (Size, Bool, Size) {
  match @source {
    :blank(place) => (@arrival.number, false, place)
    :status => (@arrival.number, true, 0)
  }
}

fn take_news(edit counts: Counts, source: Source) -> List<News> {
  claim counts.size == old counts.size and total(counts) == total(old counts)
  claim every news in result {
    news.source == source
      and news.event is :changed(change)
      and change.source == source
      and is_waiting(old counts, change.value)
  }

  claim every text: Text {
    not is_waiting(counts, text)
      and is_waiting(old counts, text) == any news in result { is_about(news.event, source, text) }
  }

  claim every own: List<Line> {
    if are_counts_of(old counts, source, own) {
      are_counts_of(counts, source, own)
        and every news in result { is_real(news.event, news.arrival.example, own) }
    }
  }

  found = counts.filter_map((text, value) => {
    arrival = try value.novelty
    earlier = counts.keys()[..counts.position(text) else panic("it's one of the keys")]
    change = Change { source, value: text, first_at: arrival.at, count: value.count, earlier }
    News { source, arrival, event: :changed(change) }
  })

  for _, edit value in counts { value.novelty = none }
  found
}

// Has a row for each value, with its count. `places` are those of all the template's blanks.
pub fn Values.listing(self, places: [Size]) -> Text {
  var text = ""
  for index, place in places {
    label = "blank {index + 1}"
    if @blanks.get(place) is some(blank) and blank.words is some(words) {
      text.add(rows(label, words))
    } else {
      text.add("    {label} free\n")
    }
  }

  text + rows("status", @statuses)
}

fn rows(label: Str, counts: Counts) -> Text {
  counts.map((text, value) => "    {label} x{value.count} {lines.printable(text)}\n").join("")
}
