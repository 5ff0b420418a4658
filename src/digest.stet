// Writes findings out for people to read.
import bytes { Bytes }
import zone { Zone }
import ./findings { Event, Finding }
import ./lines { printable }

// How many findings of each kind a summary shows.
const summary_rows = 10

pub data Digest { number: Size, at: Moment, findings: List<Finding> }

pub Digest is Bytes

table Kind | label: Str | word: Str {
  new      | "NEW"      | "new"
  value    | "VALUE"    | "changed"
  flood    | "FLOOD"    | "flooding"
  quiet    | "QUIET"    | "quiet"
}

fn kind_of(event: Event) -> Kind {
  match event {
    :new(_, _) => :new
    :changed(_) | :freed(_) => :value
    :flood(_, _, _) => :flood
    :quiet(_, _, _, _) => :quiet
  }
}

fn is_urgent(finding: Finding) -> Bool {
  // A status has three digits, so it compares as its number does.
  finding.is_alarming
    or (finding.event is :changed(change) and change.source is :status and change.value >= "500")
}

// The names sort by time.
pub fn Digest.file_name(self) -> Text { "{zone.format("%Y%m%dT%H%M%SZ", @at)}-{@number}.txt" }

pub fn Digest.full_text(self, local_zone: Zone) -> Text { @text(local_zone, @findings.size) }

pub fn Digest.summary(self, local_zone: Zone) -> Text { @text(local_zone, summary_rows) }

fn Digest.text(self, local_zone: Zone, max_rows: Size) -> Text {
  var totals = List<Text>(), body = ""
  for kind in Kind.all {
    var rows = @findings.filter(finding => kind_of(finding.event) == kind)
    if rows.is_empty() { continue }

    totals.push("{rows.size} {kind.word}")
    rows.sort_by(finding => not is_urgent(finding))
    for finding in rows.first_items(max_rows) {
      body.add("{kind.label.pad_end(6)}#{finding.template + 1} {printable(finding.shape)}\n")
      body.add("      {describe(finding.event, local_zone)}\n")
      body.add("      > {printable(finding.example)}\n")
    }

    if rows.size > max_rows {
      body.add("      and {rows.size - max_rows} more in digests/{@file_name()}\n")
    }
  }

  "Digest {@number}, {local_zone.format("%F %R %z", @at)}: {totals.join(", ")}\n{body}\n"
}

fn describe(event: Event, local_zone: Zone) -> Text {
  match event {
    :new(first_at, count) => lines_since(count, first_at, local_zone)
    :changed(change) => {
      label = if change.source is :status { "status " } else { "" }
      earlier = change.earlier.map(value => printable(value)).join(" ")
      counted = lines_since(change.count, change.first_at, local_zone)
      "{counted} with {label}{printable(change.value)}, before only {earlier}"
    }
    :freed(blank) => "blank {blank} is now free"
    :flood(at, count, usual) => {
      normally = if usual == 0 { "with no usual rate yet" } else { "usually up to {usual}" }
      "{count.with_noun("line", "lines")} in the minute from {minute(at, local_zone)}, {normally}"
    }
    :quiet(from, to, has_ended, usual_gap) => {
      outcome = if has_ended { "and then it came back" } else { "so far" }
      gap = "none for {length(to - from)} from {minute(from, local_zone)} {outcome}"
      "{gap}, usually at least every {length(usual_gap)}"
    }
  }
}

fn lines_since(count: Size, first_at: Moment?, local_zone: Zone) -> Text {
  since = if first_at is some(at) { " since {minute(at, local_zone)}" } else { "" }
  "{count.with_noun("line", "lines")}{since}"
}

fn minute(at: Moment, local_zone: Zone) -> Text { local_zone.format("%F %R", at) }

// Gives the two largest units, as in 2h5m.
fn length(duration: Duration) -> Text {
  seconds = duration.seconds()
  if seconds < 60 { return "{seconds}s" }
  if seconds < 3600 { return with_rest(seconds / 60, "m", seconds % 60, "s") }
  if seconds < 86_400 {
    return with_rest(seconds / 3600, "h", seconds / 60 % 60, "m")
  }

  with_rest(seconds / 86_400, "d", seconds / 3600 % 24, "h")
}

fn with_rest(whole: Int, unit: Str, rest: Int, rest_unit: Str) -> Text {
  if rest == 0 { "{whole}{unit}" } else { "{whole}{unit}{rest}{rest_unit}" }
}
