// The steps of the proofs about the tally.
part of tally

proof fn only_own_lines_grow(before: Shapes, after: Shapes, seen: [Line], line: Line) {
  require has_templates(before, seen)
  require every other in seen {
    after.template_of(other.words) == before.template_of(other.words)
  }

  claim every template: Size {
    identical(
      lines_of(after, template, seen + [line]),
      lines_of(before, template, seen)
        + if after.template_of(line.words) == template { [line] } else { [] },
    )
  }
}

// `added` is the line's record, before it's marked as new.
proof fn stays_true(
  before: Tally,
  after: Tally,
  seen: List<Line>,
  line: Line,
  placed: Placement,
  added: Record,
  is_learning: Bool,
) {
  spec template = placed.template
  spec is_first_line = template == before.records.size
  spec record = before.records.get(template) else Record {}

  require before.is_true_of(seen) and after.legacy_templates == before.legacy_templates
  require identical(after.legacy_forms, before.legacy_forms)
  require template < after.records.size == before.records.size + Int(is_first_line)
  require after.shapes.template_of(line.words) == template
  require after.shapes.is_widened_as(placed, before.shapes, line.words)
  require every other: List<Text> {
    if before.shapes.template_of(other) is some(known) { after.shapes.template_of(other) == known }
  }

  require every other in 0..after.records.size {
    other == template or identical(after.records[other], before.records[other])
  }

  require added.count > 0 and added.follows_line(record, line, placed.widening, is_learning)
  require identical(after.records[template], added)
    or (is_first_line and identical(after.records[template], Record {
      ..added,
      novelty: Sighting { at: line.at, example: line.example },
    }))

  claim after.is_true_of(seen + [line])
  claim after.values_of(template).follows_line(
    before.values_of(template),
    line,
    lines_of(before.shapes, template, seen),
    is_learning,
  )

  spec own = lines_of(before.shapes, template, seen)
  prove are_true_of(before.shapes, before.records, seen)
    and have_same_blanks(before.shapes, before.records)
  only_own_lines_grow(before.shapes, after.shapes, seen, line)
  prove is_first_line == (own.size == 0)
  prove record.is_true_of(own)
  prove every place: Size {
    record.values.has_blank(place) == before.shapes.has_blank(template, place)
  }

  prove record.values.is_widened_by(placed.widening, line, own)
  prove added.is_true_of(own + [line])
  prove after.records[template].is_true_of(own + [line])
  prove has_templates(after.shapes, seen + [line])
  prove are_true_of(after.shapes, after.records, seen + [line])
  prove have_same_blanks(after.shapes, after.records)
}
