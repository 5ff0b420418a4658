// What a tally needs only if an older release saved it.
part of tally

pub Tally is Bytes {
  version = 2

  // These were saved under other names first.
  legacy_templates as "inherited_templates"
  legacy_elapsed as "inherited_at"
  legacy_forms as "unmasked_forms"

  fn upgrade(take old: TallyV1) -> Tally {
    Tally {
      legacy_templates: old.records.size,
      legacy_elapsed: old.clock.elapsed(),
      lines: old.lines,
      untimed_lines: old.untimed_lines,
      clock: old.clock,
      shapes: old.shapes,
      records: old.records,
    }
  }
}

// A Tally as older releases saved it, whose records have no values.
type TallyV1 {
  lines: Size = 0,
  untimed_lines: Size = 0,
  clock: LogClock = LogClock.new(),
  shapes: Shapes = Shapes.new(),
  records: List<Record> = [],
}
  claim @records.size == @shapes.size()
  claim @lines == @records.sum(record => record.count)

pub TallyV1 is Bytes

// Brings up to date a tally from a release that didn't mask identifiers such as job-bdaefafe.
pub fn Tally.upgrade_masks(edit self) {
  @legacy_forms = @shapes.form_counts()
  duplicates = Set.of(@shapes.upgrade_patterns())
  for template, edit record in @records {
    record.values.upgrade_words()
    if duplicates.has(template) { record.novelty = none }
  }
}

// A line stays with the template that an older release gave it, even if it now fits another.
fn Tally.legacy_template(self, line: Line) -> Size? {
  @shapes.legacy_template(@legacy_forms, try line.legacy_words)
}

// A template from a release that didn't count statuses learns them for one more period. The line
// has just been counted toward `template`, with this much elapsed on the log's clock.
fn Tally.learn_legacy_status(
  edit self,
  line: Line,
  template: Size,
  elapsed: Duration,
  rules: Rules,
) {
  if template < @legacy_templates and elapsed - @legacy_elapsed < rules.learning_period {
    edit record = @records[template]
    record.values.learn_legacy_status(line, record.count - 1)
  }
}
