// The terms in which the claims about values are stated. None of this is run.
//
// `own` is all of the lines of one template, in the order that they were counted.
part of values

spec fn value_in(line: Line, source: Source) -> Text? {
  match source {
    :blank(place) => line.words.get(place)
    :status => line.status
  }
}

spec fn has_had(source: Source, text: Str, own: [Line]) -> Bool {
  any line in own { value_in(line, source) == text }
}

spec fn lines_with(source: Source, text: Str, own: [Line]) -> Int {
  own.count(line => value_in(line, source) == text)
}

pub spec fn Values.has_blank(self, place: Size) -> Bool { @blanks.has(place) }

// Whether it could have come from counting just these lines.
pub spec fn Values.is_true_of(self, own: [Line]) -> Bool {
  opaque

  are_counts_of(@statuses, :status, own)
    and every place, blank in @blanks { blank.is_true_of(place, own) }
}

// Until a blank is free, its counts add up to its template's.
spec fn Blank.is_true_of(self, place: Size, own: [Line]) -> Bool {
  opaque

  (if @words is some(words) {
    are_counts_of(words, :blank(place), own) and total(words) == own.size and words.size <= 8
  })
    and if @freed_by is some(arrival) {
      any line in own { line.example == arrival.example }
    }
}

spec fn total(counts: Counts) -> Int { counts.values().sum(value => value.count) }

spec fn are_counts_of(counts: Counts, source: Source, own: [Line]) -> Bool {
  opaque

  (every line in own {
    if value_in(line, source) is some(text) { counts.has(text) }
  })
    and every text, value in counts {
      has_had(source, text, own)
        and value.count == lines_with(source, text, own)
        and if value.novelty is some(first) {
          is_first(source, text, first.number, own)
            and own[first.number].at == first.at
            and own[first.number].example == first.example
        }
    }
}

spec fn is_first(source: Source, text: Str, number: Int, own: [Line]) -> Bool {
  0 <= number < own.size
    and value_in(own[number], source) == text
    and every earlier in 0..number { value_in(own[earlier], source) != text }
}

// A change has the count of all the lines with its value, and the time and text of the first.
pub spec fn is_real(event: Event, example: Str, own: [Line]) -> Bool {
  opaque

  match event {
    :changed(change) => {
      change.count == lines_with(change.source, change.value, own) and any number, line in own {
        is_first(change.source, change.value, number, own)
          and line.at == change.first_at
          and line.example == example
      }
    }
    :freed(_) => any line in own { line.example == example }
    else => false
  }
}

// Whether the widening adds a blank wherever this line differs from the earlier ones and there's
// none yet, and nowhere else.
pub spec fn Values.is_widened_by(self, widening: Widening, line: Line, own: [Line]) -> Bool {
  opaque

  (if own.is_empty() {
    widening.lost_words.is_empty() and every place: Size { not @has_blank(place) }
  })
    and every earlier in own {
      earlier.words.size == line.words.size and every place: Size {
        widening.lost_words.get(place)
          == if @has_blank(place) {
            none
          } else {
            shapes.lost_word(earlier.words, line.words, place)
          }
      }
    }
}

pub spec fn Values.is_free(self, source: Source) -> Bool {
  source is :blank(place) and @blanks.get(place) is some(blank) and blank.words is none
}

// Whether this value is waiting for a digest.
pub spec fn Values.awaits(self, source: Source, text: Text) -> Bool {
  match source {
    :blank(place) => @blanks.get(place) is some(blank) and blank.awaits(text)
    :status => is_waiting(@statuses, text)
  }
}

spec fn Blank.awaits(self, text: Text) -> Bool { @words is some(words) and is_waiting(words, text) }

spec fn is_waiting(counts: Counts, text: Text) -> Bool {
  counts.get(text) is some(value) and value.novelty is not none
}

// The line has this value, where the earlier ones have had others, but never this one.
spec fn is_news(line: Line, source: Source, text: Text, own: [Line]) -> Bool {
  value_in(line, source) == text
    and not has_had(source, text, own)
    and any earlier in own { value_in(earlier, source) is not none }
}

// What counting a line does. A value starts to wait exactly if it's news after the learning period,
// and only stops if its blank goes free.
pub spec fn Values.follows_line(
  self,
  before: Values,
  line: Line,
  own: [Line],
  is_learning: Bool,
) -> Bool {
  opaque

  (every source: Source {
    every text: Text {
      @awaits(source, text)
        == (not @is_free(source)
          and (before.awaits(source, text)
            or (not is_learning and is_news(line, source, text, own))))
    }
  })
    and every place, blank in before.blanks {
      @is_free(:blank(place)) == (blank.words is none or blank.is_ninth(place, line, own))
    }
}

spec fn Blank.is_ninth(self, place: Size, line: Line, own: [Line]) -> Bool {
  @words is some(words)
    and words.size == 8
    and line.words.get(place) is some(word)
    and not has_had(:blank(place), word, own)
}

pub spec fn is_about(event: Event, source: Source, text: Text) -> Bool {
  event is :changed(change) and change.source == source and change.value == text
}

spec fn Values.has_added(self, before: Values, place: Size, lost: Text?, count: Size) -> Bool {
  word = lost else return identical(@blanks.get(place), before.blanks.get(place))
  @blanks.get(place) is some(blank) and blank.has_only(word, count)
}

// It's as if this many lines had all had this word.
spec fn Blank.has_only(self, word: Text, count: Size) -> Bool {
  opaque

  @words is not none and (every text: Text { not @awaits(text) }) and every place: Size {
    every own: List<Line> {
      if own.size == count > 0 and every line in own { line.words.get(place) == word } {
        @is_true_of(place, own)
      }
    }
  }
}

spec fn Blank.follows_line(
  self,
  before: Blank,
  place: Size,
  line: Line,
  number: Size,
  widening: Widening,
  is_learning: Bool,
) -> Bool {
  opaque

  every own: List<Line> {
    if before.is_true_of(place, own) and own.size == number {
      @is_true_of(place, own + [line])
        and (every text: Text {
          @awaits(text)
            == (@words is not none
              and (before.awaits(text)
                or (not is_learning and is_news(line, :blank(place), text, own))))
        })
        and if not widening.lost_words.has(place) {
          (@words is none) == (before.words is none or before.is_ninth(place, line, own))
        }
    }
  }
}

// None of its words is waiting any more, and it has the same counts.
spec fn Blank.is_cleared(self, before: Blank, place: Size) -> Bool {
  opaque

  (@words is none) == (before.words is none)
    and (every text: Text { not @awaits(text) })
    and every own: List<Line> {
      if before.is_true_of(place, own) { @is_true_of(place, own) }
    }
}

spec fn Blank.is_told_in(self, found: [News], place: Size) -> Bool {
  every text: Text {
    if @awaits(text) {
      any news in found { is_about(news.event, :blank(place), text) }
    }
  }
}

spec fn Values.accounts_for(self, news: News) -> Bool {
  news.source is :blank(place)
    and @blanks.get(place) is some(blank)
    and blank.accounts_for(news, place)
}

spec fn Blank.accounts_for(self, news: News, place: Size) -> Bool {
  opaque

  (news.event is :freed(_)
      or (news.event is :changed(change)
        and change.source == :blank(place)
        and @awaits(change.value)))
    and every own: List<Line> {
      if @is_true_of(place, own) { is_real(news.event, news.arrival.example, own) }
    }
}
