// The terms in which the tally's claims are stated. None of this is run.
part of tally

spec fn Tally.count_of(self, template: Size) -> Int { @records.get(template)?.count else 0 }

// The template that the line was counted toward, if that took the tally here from `before`.
spec fn Tally.template_for(self, line: Line, before: Tally) -> Size? {
  before.legacy_template(line) else @shapes.template_of(line.words)
}

spec fn Tally.is_new(self, template: Size) -> Bool {
  template < @records.size and @records[template].novelty is not none
}

spec fn Tally.is_dropped(self, template: Size) -> Bool {
  template < @records.size and @records[template].is_dropped
}

// Every number has the same template, with the same counts, values and waiting news.
pub spec fn Tally.is_same_but_for_drops(self, before: Tally) -> Bool {
  @lines == before.lines
    and @untimed_lines == before.untimed_lines
    and identical(@clock, before.clock)
    and identical(@shapes, before.shapes)
    and @legacy_templates == before.legacy_templates
    and @legacy_elapsed == before.legacy_elapsed
    and identical(@legacy_forms, before.legacy_forms)
    and every template, record in before.records {
      identical(@records[template], Record { ..record, is_dropped: @is_dropped(template) })
    }
}

spec fn Tally.heard_at(self, template: Size) -> Moment? { @records.get(template)?.rhythm.heard_at }

spec fn Tally.rate_of(self, template: Size) -> Rate { @records.get(template)?.rate else Rate.new() }

spec fn Tally.values_of(self, template: Size) -> Values {
  @records.get(template)?.values else Values.new()
}

// Whether a template has something waiting for the next digest.
spec fn Tally.has_news(self, template: Size) -> Bool {
  @records.get(template) is some(record)
    and (record.novelty is not none
      or record.rate.unreported is not none
      or (record.rhythm.ended is not none and not record.is_dropped))
}

// How long after the log's first line the line that was just counted is taken to be.
spec fn Tally.age_of(self, line: Line, read_at: Moment) -> Duration {
  if line.at is none { @clock.elapsed_when_read(read_at) } else { @clock.elapsed() }
}

spec fn calls_new(found: [Finding], template: Int) -> Bool {
  any finding in found { finding.template == template and finding.event is :new(_, _) }
}

spec fn reports_values(found: [Finding], template: Int, before: Values, after: Values) -> Bool {
  every source: Source {
    after.is_free(source) == before.is_free(source) and every text: Text {
      not after.awaits(source, text)
        and before.awaits(source, text) == has_change(found, template, source, text)
    }
  }
}

spec fn has_change(found: [Finding], template: Int, source: Source, text: Text) -> Bool {
  any finding in found {
    finding.template == template and values.is_about(finding.event, source, text)
  }
}

spec fn has_flood(found: [Finding], template: Int, waiting: floods.Flood?) -> Bool {
  flood = waiting else return true
  any finding in found {
    finding.template == template and finding.event == :flood(flood.minute, flood.lines, flood.usual)
  }
}

// Whether the tally could have come from counting just these lines, in this order.
pub spec fn Tally.is_true_of(self, seen: [Line]) -> Bool {
  opaque

  @legacy_templates == 0
    and @legacy_forms.is_empty()
    and are_true_of(@shapes, @records, seen)
    and have_same_blanks(@shapes, @records)
}

spec fn are_true_of(shapes: Shapes, records: [Record], seen: [Line]) -> Bool {
  has_templates(shapes, seen)
    and every template, record in records { record.is_true_of(lines_of(shapes, template, seen)) }
}

spec fn have_same_blanks(shapes: Shapes, records: [Record]) -> Bool {
  opaque

  shapes.fits_its_lines() and every template, record in records {
    record.count > 0 and every place: Size {
      record.values.has_blank(place) == shapes.has_blank(template, place)
    }
  }
}

spec fn has_templates(shapes: Shapes, seen: [Line]) -> Bool {
  every line in seen {
    shapes.template_of(line.words) is some(found) and found < shapes.size()
  }
}

spec fn lines_of(shapes: Shapes, template: Int, seen: [Line]) -> [Line] {
  seen.filter(line => shapes.template_of(line.words) is some(found) and found == template)
}

// `own` is all of the lines of one template.
spec fn Record.is_true_of(self, own: [Line]) -> Bool {
  @count == own.size
    and (if own.last() is some(last) { @example == last.example })
    and (if @novelty is some(first) { is_first(first.at, first.example, own) })
    and @rate.is_true_of(own)
    and @rhythm.is_true_of(own)
    and @values.is_true_of(own)
}

spec fn is_first(at: Moment?, example: Str, own: [Line]) -> Bool {
  own.first() is some(line) and line.at == at and line.example == example
}

pub spec fn Tally.bears_out(self, finding: Finding, seen: [Line]) -> Bool {
  did_happen(finding, lines_of(@shapes, finding.template, seen))
}

spec fn did_happen(finding: Finding, own: [Line]) -> Bool {
  match finding.event {
    :new(first_at, count) => count == own.size and is_first(first_at, finding.example, own)
    :flood(minute, count, usual) => {
      floods.is_real(minute, count, usual, own) and floods.is_example(minute, finding.example, own)
    }
    :quiet(from, to, has_ended, _) => silences.is_real(from, to, has_ended, finding.example, own)
    :changed(_) | :freed(_) => values.is_real(finding.event, finding.example, own)
  }
}

// A message is only said to be still quiet if the log's clock is well past its latest line's time,
// and has run on for as long since a line last came.
spec fn is_overdue(event: Event, now: Moment?, heard_at: Moment?, rules: Rules) -> Bool {
  :quiet(from, to, false, usual_gap) = event else return true
  unheard_for = to - max(from, heard_at else from)
  now == to and unheard_for > rules.min_silence and unheard_for > 3 * usual_gap
}

// Whether each flood that's waiting for a digest has at least this many lines.
spec fn Tally.floods_reach(self, least: Int) -> Bool {
  every record in @records {
    if record.rate.unreported is some(flood) { flood.lines >= least }
  }
}

// What adding a line does to its template's record.
spec fn Record.follows_line(
  self,
  before: Record,
  line: Line,
  widening: Widening,
  is_learning: Bool,
) -> Bool {
  opaque

  (every place: Size {
    @values.has_blank(place) == (before.values.has_blank(place) or widening.lost_words.has(place))
  })
    and every own: List<Line> {
      if before.is_true_of(own) and before.values.is_widened_by(widening, line, own) {
        @is_true_of(own + [line]) and @values.follows_line(before.values, line, own, is_learning)
      }
    }
}
