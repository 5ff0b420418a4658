// What a tally needs only if an older release saved it.
part of tally

// A template from a release that didn't count statuses learns them for one more period. The line
// has just been counted toward `template`, with this much elapsed on the log's clock.
fn Tally.learn_legacy_status(
  edit self,
  line: Line,
  template: Size,
  elapsed: Duration,
  rules: Rules,
) {
  if template < @inherited_templates and elapsed - @inherited_at < rules.learning_period {
    edit record = @records[template]
    record.values.learn_legacy_status(line, record.count - 1)
  }
}
