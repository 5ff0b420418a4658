// What the follower knows about each template.
//
// The lines themselves aren't kept, so the claims speak of any list of them that a tally is true
// of. A new tally is true of no lines, counting a line adds it to the list, and findings are true
// of it.
part tally_rules, proofs/tally, upgrades/tally

import bytes { Bytes }
import ./findings { Event, Finding, Rules, Source }
import ./floods { Rate }
import ./lines { Line }
import ./log_clock { LogClock, Origin }
import ./shapes { FormCounts, Placement, Shapes, Widening }
import ./silences { Rhythm }
import ./values { Values }

data Record {
  count: Size = 0,
  // The last line that was counted.
  example: Text = "",
  // The first line of a new template, until it's reported.
  novelty: Sighting? = none,
  rate: Rate = Rate.new(),
  rhythm: Rhythm = Rhythm.new(),
  values: Values = Values.new(),
  // A dropped template isn't listed or called quiet until its next line. It's still kept, so that
  // its lines are never new again.
  is_dropped: Bool = false,
}

data Sighting { at: Moment?, example: Text }

// It's saved, as upgrades/tally.stet says.
pub type Tally {
  pub readonly lines: Size = 0,
  untimed_lines: Size = 0,
  pub readonly clock: LogClock = LogClock.new(),
  shapes: Shapes = Shapes.new(),
  // There's one for each template, in the same order.
  records: List<Record> = [],

  // The rest are only for an old state, and are otherwise zero or empty.
  // How many templates came from a release that didn't count statuses, and what had elapsed on the
  // log's clock by then.
  legacy_templates: Size = 0,
  legacy_elapsed: Duration = 0s,
  // The forms that came from a release that didn't mask identifiers such as job-bdaefafe.
  legacy_forms: FormCounts = Map(),
}
  claim @records.size == @shapes.size()
  claim @lines == @records.sum(record => record.count)

  // The learning period never begins again.
  claim every method { @clock.elapsed() >= (old @clock).elapsed() }

  // Only a drop drops a template, and only a line brings it back.
  claim every method except [drop, count] {
    every template: Size { @is_dropped(template) == (old self).is_dropped(template) }
  }

pub fn Tally.new() -> Tally {
  claim result.is_true_of([]) and result.clock.now is none

  Tally {}
}

// `read_at` is our own time. It only matters to whether a line with no time is new, and to how soon
// a message whose times are behind the log's can be called quiet.
pub fn Tally.count(edit self, line: Line, origin: Origin, read_at: Moment, rules: Rules) {
  // The line counts once, toward its own template and no other.
  claim @lines == old @lines + 1
  claim every template: Size {
    @count_of(template)
      == (old self).count_of(template) + Int(@template_for(line, old self) == template)
  }

  // No line goes where it can't be seen. It ends no other template's drop.
  claim if @template_for(line, old self) is some(template) { @is_listed(template) }
  claim every template: Size {
    @is_dropped(template)
      == ((old self).is_dropped(template) and @template_for(line, old self) != template)
  }

  // A template that comes back has no silence to report.
  claim every template: Size {
    if (old self).is_dropped(template) and not @is_dropped(template) {
      @records[template].rhythm.ended is none
    }
  }

  claim every seen: List<Line> {
    if (old self).is_true_of(seen) { @is_true_of(seen + [line]) }
  }

  claim if (old self).floods_reach(rules.min_flood_lines) { @floods_reach(rules.min_flood_lines) }

  // No flood that waits for a digest is dropped.
  claim every template in 0..@records.size {
    @rate_of(template).drops_no_news((old self).rate_of(template))
  }

  // A line that has been seen before makes nothing new, and no line makes anything less so.
  claim every template: Size {
    if template < old @records.size { @is_new(template) == (old self).is_new(template) }
  }

  claim if (old self).template_for(line, old self) is not none {
    @records.size == old @records.size
  }

  // Only a line's own time moves the log's clock.
  claim @clock.follows_line(old @clock, line.at, origin)

  // A template is heard from whenever one of its lines comes, whatever time that has.
  claim every template in 0..@records.size {
    @heard_at(template)
      == if @template_for(line, old self) == template {
        @clock.time_when_read(read_at)
      } else {
        (old self).heard_at(template)
      }
  }

  // A template is new exactly if it's made after the learning period.
  claim if @records.size > old @records.size {
    @is_new(old @records.size) == (@age_of(line, read_at) >= rules.learning_period)
  }

  // A line in the learning period leaves no flood or silence to be reported later, either.
  claim if @age_of(line, read_at) < rules.learning_period {
    every template: Size { @has_news(template) == (old self).has_news(template) }
  }

  // After it, a value waits for a digest if its template's earlier lines never had it there.
  claim every seen: List<Line> {
    if (old self).is_true_of(seen) and @shapes.template_of(line.words) is some(template) {
      @values_of(template).follows_line(
        (old self).values_of(template),
        line,
        lines_of(old @shapes, template, seen),
        @age_of(line, read_at) < rules.learning_period,
      )
    }
  }

  claim every template in 0..@records.size {
    if @template_for(line, old self) != template {
      identical(@values_of(template), (old self).values_of(template))
    }
  }

  @clock.see_line(line.at, origin)
  if line.at is none { @untimed_lines += 1 }
  elapsed = if line.at is none { @clock.elapsed_when_read(read_at) } else { @clock.elapsed() }
  is_learning = elapsed < rules.learning_period
  spec records_before = @records
  Placement { template, widening } = match @legacy_template(line) {
    some(known) => Placement { template: known }
    none => @shapes.place(line.words)
  }

  is_first_line = template == @records.size
  if is_first_line { @records.push(Record {}) }
  log_time = @clock.time_when_read(read_at)
  @records[template].add(line, widening, log_time, is_learning, rules)
  spec added = @records[template]
  if is_first_line and not is_learning {
    @records[template].novelty = Sighting { at: line.at, example: line.example }
  }

  @lines += 1
  @learn_legacy_status(line, template, elapsed, rules)

  prove every other in 0..@records.size {
    other == template or identical(@records[other], records_before[other])
  }

  prove is_learning == (@age_of(line, read_at) < rules.learning_period)
  prove every seen: List<Line> {
    if (old self).is_true_of(seen) {
      @is_true_of(seen + [line])
        and @values_of(template).follows_line(
          (old self).values_of(template),
          line,
          lines_of(old @shapes, template, seen),
          is_learning,
        )
    }
  } by {
    stays_true(old self, self, seen, line, Placement { template, widening }, added, is_learning)
  }
}

fn Record.add(
  edit self,
  line: Line,
  widening: Widening,
  log_time: Moment?,
  is_learning: Bool,
  rules: Rules,
) {
  claim @count == old @count + 1 and @novelty == old @novelty and @rhythm.heard_at == log_time
  claim @rate.drops_no_news(old @rate) and not @is_dropped
  claim if is_learning { @rate.unreported == old @rate.unreported }
  claim if old @is_dropped {
    @rhythm.ended is none
  } else {
    not is_learning or @rhythm.ended == old @rhythm.ended
  }

  claim @follows_line(old self, line, widening, is_learning)

  if replace(edit @is_dropped, false) { @rhythm.excuse_silences() }

  // The time of reading is no substitute for a line's own, since it may be in a backlog.
  if line.at is some(at) {
    @rate.count(at, line.example, is_learning, rules.min_flood_lines)
    @rhythm.see_line(at, @example, is_learning, rules)
  } else {
    @rhythm.see_untimed_line()
  }

  @rhythm.hear(log_time)
  @values.count(line, @count, widening, is_learning)
  @count += 1
  @example = line.example
}

// Everything that had been written by `now` has been counted, and the last write was at
// `written_at`.
pub fn Tally.catch_up(edit self, now: Moment, written_at: Moment, rules: Rules) {
  claim @clock.follows_catch_up(old @clock, now, written_at)

  // Apart from the clock, it only changes when messages were last heard.
  claim identical(self, Tally { ..old self, clock: @clock, records: @records })
  claim every template, record in @records {
    before = (old @records)[template]
    identical(record, Record { ..before, rhythm: record.rhythm })
      and record.rhythm.is_same_but_for_hearing(before.rhythm)
  }

  // That can only put a QUIET off.
  claim every template: Size {
    if (old self).heard_at(template) is some(before) {
      @heard_at(template) is some(after) and before <= after
    }
  }

  claim every seen: List<Line> {
    if (old self).is_true_of(seen) { @is_true_of(seen) }
  }

  // A jump may pass the lines of a writer that's far behind, and is still writing.
  jump = @clock.catch_up(now, written_at) else return
  for edit record in @records { record.rhythm.hear_if_behind(jump.from, jump.to, rules) }
}

// Returns what hasn't been reported yet. Call it just after `catch_up`.
pub fn Tally.take_findings(edit self, rules: Rules) -> List<Finding> {
  claim @lines == old @lines and @clock == old @clock and identical(@shapes, old @shapes)
  claim every template: Size { @heard_at(template) == (old self).heard_at(template) }
  claim every seen: List<Line> {
    if (old self).is_true_of(seen) {
      @is_true_of(seen) and every finding in result {
        @bears_out(finding, seen)
          and is_overdue(finding.event, @clock.now, @heard_at(finding.template), rules)
      }
    }
  }

  claim if (old self).floods_reach(rules.min_flood_lines) {
    @floods_reach(rules.min_flood_lines) and every finding in result {
      if finding.event is :flood(_, count, _) { count >= rules.min_flood_lines }
    }
  }

  claim if (old @clock).elapsed() < rules.learning_period {
    // Nothing is reported during the learning period, and nothing is forgotten.
    result.is_empty() and identical(self, old self)
  } else {
    // Every new template is reported now, and won't be again. No other is called new.
    every template in 0..@records.size {
      not @has_news(template) and (old self).is_new(template) == calls_new(result, template)
    }
  }

  // So is every flood that was waiting.
  claim if (old @clock).elapsed() >= rules.learning_period {
    every template in 0..@records.size {
      @rate_of(template).has_reported((old self).rate_of(template))
        and has_flood(result, template, (old self).rate_of(template).unreported)
    }
  }

  // And so is every value that was waiting, and no other.
  claim if (old @clock).elapsed() >= rules.learning_period {
    every template in 0..@records.size {
      reports_values(result, template, (old self).values_of(template), @values_of(template))
    }
  }

  // A dropped template is never called quiet.
  claim every finding in result {
    if finding.event is :quiet(_, _, _, _) { not (old self).is_dropped(finding.template) }
  }

  if @clock.elapsed() < rules.learning_period { return [] }

  var found = List<Finding>()
  for template, edit record in @records {
    // The findings so far are those of the templates before this one.
    invariant every finding in found { finding.template < template }

    // They have every new shape that was waiting in those.
    invariant every done in 0..template { (old self).is_new(done) == calls_new(found, done) }

    // And every flood.
    invariant every done in 0..template {
      has_flood(found, done, (old self).rate_of(done).unreported)
    }

    // And every value.
    invariant every done in 0..template {
      reports_values(found, done, (old self).values_of(done), @values_of(done))
    }

    found.append(record.take_findings(template, @shapes, @clock.now, rules))
  }

  found
}

fn Record.take_findings(
  edit self,
  template: Size,
  shapes: Shapes,
  now: Moment?,
  rules: Rules,
) -> List<Finding> {
  claim @count == old @count and @novelty is none
  claim @rate.unreported is none and @rhythm.ended is none
  claim @rhythm.heard_at == old @rhythm.heard_at and @is_dropped == old @is_dropped
  claim if @is_dropped {
    every finding in result { finding.event is not :quiet(_, _, _, _) }
  }

  claim (old @novelty is not none) == calls_new(result, template)
  claim reports_values(result, template, old @values, @values)
  claim every place: Size { @values.has_blank(place) == (old @values).has_blank(place) }
  claim @rate.has_reported(old @rate) and has_flood(result, template, old @rate.unreported)
  claim every finding in result {
    finding.template == template
      and if finding.event is :flood(_, count, _) { old @rate.unreported?.lines == count }
  }

  claim every own: List<Line> {
    if (old self).is_true_of(own) {
      @is_true_of(own) and every finding in result {
        did_happen(finding, own) and is_overdue(finding.event, now, @rhythm.heard_at, rules)
      }
    }
  }

  events = @take_events(now, rules) + @values.take_events(shapes, template)
  events.map(((event, example)) => Finding {
    template,
    shape: shapes.text(template),
    is_alarming: shapes.is_alarming(template),
    event,
    example,
  })
}

// Returns each event with its example.
fn Record.take_events(edit self, now: Moment?, rules: Rules) -> List<(Event, Text)> {
  var events = List<(Event, Text)>()
  if @novelty.take() is some(first) { events.push((:new(first.at, @count), first.example)) }
  if @rate.take_flood() is some(flood) {
    events.push((:flood(flood.minute, flood.lines, flood.usual), flood.example))
  }

  ongoing = if now is some(at) { @rhythm.take_ongoing(at, @example, rules) } else { none }
  for silence in [@rhythm.take_ended(), ongoing] {
    if silence is some(gap) and not @is_dropped {
      events.push((:quiet(gap.from, gap.to, gap.has_ended, gap.usual_gap), gap.example))
    }
  }

  events
}

pub fn Tally.is_listed(self, template: Size) -> Bool {
  template < @records.size and not @records[template].is_dropped
}

pub fn Tally.drop(edit self, templates: Set<Size>) {
  claim @is_same_but_for_drops(old self)
  claim every template: Size {
    @is_listed(template) == ((old self).is_listed(template) and not templates.has(template))
  }

  // So all that's claimed of counting and of findings still holds after a drop.
  claim every seen: List<Line> {
    if (old self).is_true_of(seen) { @is_true_of(seen) }
  }

  for template, edit record in @records {
    if templates.has(template) { record.is_dropped = true }
  }
}

// Lists every template that isn't dropped, with its number, its count and its last line.
pub fn Tally.listing(self) -> Text {
  dropped_counts =
    @records.filter_map(record => if record.is_dropped { record.count } else { none })
  templates = (@records.size - dropped_counts.size).with_noun("template", "templates")
  var text = "{@lines.with_noun("line", "lines")}, {templates}\n"

  // If that's all of them, the log's format or the time zone isn't what the follower expects.
  if @untimed_lines > 0 {
    text.add("{@untimed_lines.with_commas()} with no usable time\n")
  }

  if not dropped_counts.is_empty() {
    text.add("{dropped_counts.sum().with_commas()} in dropped templates\n")
  }

  for template, record in @records {
    if record.is_dropped { continue }

    text.add("#{template + 1} x{record.count} {lines.printable(@shapes.text(template))}\n")
    text.add("    {lines.printable(record.example)}\n")
  }

  text
}

// Lists every template that has a blank or a status and isn't dropped, with its values' counts.
pub fn Tally.value_listing(self) -> Text {
  var text = ""
  for template, record in @records {
    rows = record.values.listing(@shapes.blanks(template))
    if record.is_dropped or rows.is_empty() { continue }

    text.add("#{template + 1} {lines.printable(@shapes.text(template))}\n{rows}")
  }

  text
}
