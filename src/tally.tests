import ./helpers { line, line_at, monday }

// Counts a line that's in the log itself, and was written no later than it's read.
fn Tally.add(edit self, counted: Line, rules: Rules = Rules {}, read_at: Moment = monday) {
  @count(counted, Origin { written_at: read_at }, read_at, rules)
}

fn Tally.new_shapes(edit self) -> List<Text> {
  @take_findings(Rules {}).map(finding => finding.shape)
}

test "lines are counted by template" {
  var tally = Tally.new()
  tally.add(line_at(1s, "user ann logged in"))
  tally.add(line(""))
  tally.add(line_at(2s, "user bo logged in"))
  expect tally.listing() == """
    3 lines, 2 templates
    1 with no usable time
    #1 x2 <#> user <*> logged in
        2027-01-04 00:00:02 user bo logged in
    #2 x1 \n    \n
    """
}

test "a shape is new once, and only after the learning period" {
  var tally = Tally.new()
  tally.add(line_at(0s, "started"))
  tally.add(line_at(24h - 1s, "user ann logged in"))
  tally.add(line_at(24h, "disk 1 failed"))
  tally.add(line_at(25h, "disk 2 failed"))
  tally.add(line_at(26h, "user bo logged in"))
  tally.add(line_at(27h, "user ann logged in"))
  expect tally.take_findings(Rules {}) == [
    Finding {
      template: 1,
      shape: "<#> user <*> logged in",
      is_alarming: false,
      event: :changed(findings.Change {
        source: :blank(2),
        value: "bo",
        first_at: monday + 26h,
        count: 1,
        earlier: ["ann"],
      }),
      example: "2027-01-05 02:00:00 user bo logged in",
    },
    Finding {
      template: 2,
      shape: "<#> disk <#> failed",
      is_alarming: true,
      event: :new(monday + 24h, 2),
      example: "2027-01-05 00:00:00 disk 1 failed",
    },
  ]

  tally.add(line_at(28h, "disk 3 failed"))
  expect tally.take_findings(Rules {}).is_empty()
}

test "an old time or a missing one doesn't hide a new shape" {
  var tally = Tally.new()
  tally.add(line_at(0s, "started"))
  tally.catch_up(monday + 30h, written_at: monday, rules: Rules {})
  tally.add(line("out of memory"))
  tally.add(line_at(-1h, "restored"))
  expect tally.take_findings(Rules {}).map(finding => finding.shape)
    == ["out of memory", "<#> restored"]
}

// A heartbeat each minute, which is routine after half of the learning period.
fn Tally.beat(edit self, from: Duration, minutes: Size) {
  for minute in 0..=minutes { @add(line_at(from + 1m * minute, "heartbeat")) }
}

test "a message that stops in the learning period isn't reported until that's over" {
  var tally = Tally.new()
  tally.beat(0s, 13 * 60)
  tally.catch_up(monday + 24h - 1s, written_at: monday + 13h, rules: Rules {})
  expect tally.take_findings(Rules {}).is_empty()
  tally.catch_up(monday + 24h, written_at: monday + 13h, rules: Rules {})
  expect tally.take_findings(Rules {}).map(finding => finding.event)
    == [:quiet(monday + 13h, monday + 24h, false, 1m)]
}

test "a silence that ends in the learning period is never reported" {
  var tally = Tally.new()
  tally.beat(0s, 13 * 60)
  tally.beat(15h, 10 * 60)
  tally.catch_up(monday + 25h, written_at: monday + 25h, rules: Rules {})
  expect tally.take_findings(Rules {}).is_empty()
}

test "if the learning period is made longer, what was waiting is held and nothing is added" {
  var tally = Tally.new()
  tally.add(line_at(0s, "retrying"), Rules { learning_period: 0s })
  for _ in 0..100 { tally.add(line_at(1s, "retrying")) }
  expect tally.take_findings(Rules {}).is_empty()
  tally.catch_up(monday + 25h, written_at: monday + 1s, rules: Rules {})
  expect tally.take_findings(Rules {}).map(finding => finding.event) == [:new(monday, 101)]
}

test "the learning period doesn't begin again when a writer flushes old lines" {
  var tally = Tally.new()
  tally.add(line_at(0s, "started"))
  tally.catch_up(monday + 30h, written_at: monday, rules: Rules {})
  tally.add(line_at(1s, "started"))
  tally.add(line("out of memory"))

  // If an old line comes last, the clock stays as far back as that.
  if each(false, true) { tally.add(line_at(2s, "started")) }
  tally.catch_up(monday + 31h, written_at: monday + 31h, rules: Rules {})
  expect tally.new_shapes() == ["out of memory"]
}

test "an old date in a log that had no times doesn't make the learning period longer" {
  var tally = Tally.new()
  tally.add(line("started"))
  for offset in [0s, 20h] {
    tally.catch_up(monday + offset, written_at: monday, rules: Rules {})
  }

  tally.add(line("[2020-01-01 00:00:00] replayed"))
  tally.catch_up(monday + 20h, written_at: monday + 20h, rules: Rules {})
  tally.add(line("still learning"), read_at: monday + 24h - 1s)
  tally.add(line("out of memory"), read_at: monday + 24h)
  tally.catch_up(monday + 24h, written_at: monday + 24h, rules: Rules {})
  expect tally.new_shapes() == ["out of memory"]
}

test "a backlog from the learning period is learned, however late it's read" {
  var tally = Tally.new()
  tally.add(line_at(0s, "started"))
  tally.catch_up(monday, written_at: monday, rules: Rules {})
  backlog = [line("no time yet"), line_at(1h, "it failed"), line("a trace"), line_at(30h, "late")]
  for each_line in backlog { tally.add(each_line, read_at: monday + 30h) }
  tally.catch_up(monday + 30h, written_at: monday + 30h, rules: Rules {})

  // Nothing says when the first was written, so it's safer to report it.
  expect tally.new_shapes() == ["no time yet", "<#> late"]
}

test "a flood's example is the last of its own lines" {
  var tally = Tally.new()
  tally.add(line_at(0s, "retry 0"))
  for attempt in 1..=60 { tally.add(line_at(25h, "retry {attempt}")) }
  tally.add(line_at(25h + 1m, "retry 61"))
  expect tally.take_findings(Rules {}).map(finding => (finding.event, finding.example))
    == [(:flood(monday + 25h, 60, 1), "2027-01-05 01:00:00 retry 60")]
}

test "a message whose time can't be believed hasn't stopped" {
  var tally = Tally.new()
  tally.beat(0s, 25 * 60)
  tally.add(line("2999-01-01 00:00:00 heartbeat"))
  tally.catch_up(monday + 30h, written_at: monday + 25h, rules: Rules {})
  expect tally.take_findings(Rules {}).is_empty()
}

test "when the clock jumps after a copy, only a writer that was on time has gone quiet" {
  var tally = Tally.new()
  for minute in 0..20 * 60 { tally.add(line_at(1m * minute, "mailed")) }
  tally.beat(12h, 13 * 60)
  tally.catch_up(monday + 25h, written_at: monday + 25h, rules: Rules {})
  copied_at = monday + 30h
  origin = Origin { written_at: copied_at, is_truncation_copy: true }
  tally.count(line_at(25h + 1m, "heartbeat"), origin, copied_at, Rules {})
  tally.count(line_at(20h, "mailed"), origin, copied_at, Rules {})
  tally.catch_up(copied_at, written_at: copied_at, rules: Rules {})
  expect tally.take_findings(Rules {}).map(finding => (finding.shape, finding.event))
    == [("<#> heartbeat", :quiet(monday + 25h + 1m, copied_at, false, 1m))]
}

type Writer = web | mail
type Mishap = set_back(Writer, minutes: u8) | stop(Writer) | look_away(minutes: u8)
type Mishaps = List<Mishap> where it.size <= 6

test "a message is called quiet once if it stops, and never while it comes, whatever its clock" (
  mishaps: Mishaps,
) {
  rules = Rules { learning_period: 20m }
  var tally = Tally.new(), now = monday, written_at = monday, backlog = List<Line>()
  var behind = [0s, 0s], stopped: [Moment?; 2] = [none, none], reported = List<Size>()

  // Each writes a line a minute, and the follower watches for half an hour after each mishap.
  for mishap in [Mishap.look_away(0)] + mishaps + [:look_away(0)] {
    var away = 0
    match mishap {
      :set_back(writer, minutes) => behind[Int(writer)] += 1m * Int(minutes)
      :stop(writer) => stopped[Int(writer)] = stopped[Int(writer)] else now
      :look_away(minutes) => away = Int(minutes)
    }

    for minute in 0..away + 30 {
      now += 1m
      for writer in Writer.all {
        if stopped[Int(writer)] is not none { continue }
        backlog.push(Line { words: [writer.name], at: now - behind[Int(writer)], example: "" })
        written_at = now
      }

      if minute < away { continue }
      for each_line in replace(edit backlog, []) {
        tally.count(each_line, Origin { written_at }, now, rules)
      }

      tally.catch_up(now, written_at, rules)
      for finding in tally.take_findings(rules) {
        expect finding.event is :quiet(_, _, false, _)
        expect stopped[finding.template] is some(last) and now - last > 10m
        reported.push(finding.template)
      }
    }
  }

  // A writer that's behind may have held the log's clock back, but no longer than this.
  tally.catch_up(now + behind[0] + behind[1], written_at, rules)
  reported.append(tally.take_findings(rules).map(finding => finding.template))
  for template, last in stopped {
    if last is not none { expect reported.count(other => other == template) == 1 }
  }
}

test "blanks are listed from the left, and their words are printed as shapes are" {
  var tally = Tally.new()
  long = "z".repeat(400)
  for (user, reply) in [
    ("ann", "\u{7f}"),
    ("ann", "{long}a"),
    ("bo", "{long}b"),
    ("ann", "\u{7f}"),
  ] {
    tally.add(line("the user {user} got reply {reply} with status=200"))
  }

  expect tally.value_listing() == """
    #1 the user <*> got reply <*> with status=<#>
        blank 1 x3 ann
        blank 1 x1 bo
        blank 2 x2 \u{fffd}
        blank 2 x1 {long[..397]}...
        blank 2 x1 {long[..397]}...
        status x4 200\n
    """
}

test "a dropped template isn't listed, and its lines are still counted" {
  var tally = Tally.new()
  for _ in 0..1201 { tally.add(line_at(0s, "export status=200")) }
  tally.add(line("probe status=200"))
  tally.add(line("legacy poller"))
  tally.drop(Set.of([0, 2]))
  tally.add(line_at(2s, "mail sent"))
  expect tally.listing() == """
    1,204 lines, 2 templates
    2 with no usable time
    1,202 in dropped templates
    #2 x1 probe status=<#>
        probe status=200
    #4 x1 <#> mail sent
        2027-01-04 00:00:02 mail sent\n
    """
  expect tally.value_listing() == "#2 probe status=<#>\n    status x1 200\n"
}

test "a dropped template isn't new when it comes back, and only its later silences are reported" {
  var tally = Tally.new()
  tally.beat(0s, 25 * 60)
  drop_at = each("before the silence", "after it has ended")
  if drop_at == "before the silence" { tally.drop(Set.of([0])) }
  tally.beat(27h, 60)
  if drop_at == "after it has ended" { tally.drop(Set.of([0])) }
  has_last_line = each(false, true)
  if has_last_line { tally.add(line_at(29h, "heartbeat")) }
  tally.catch_up(monday + 30h, written_at: tally.clock.now else monday, rules: Rules {})
  expect tally.take_findings(Rules {}).map(finding => finding.event)
    == match (drop_at, has_last_line) {
      ("before the silence", false) => [:quiet(monday + 28h, monday + 30h, false, 1m)]
      ("before the silence", true) => [
        :quiet(monday + 28h, monday + 29h, true, 1m),
        :quiet(monday + 29h, monday + 30h, false, 1m),
      ]
      (_, false) => []
      (_, true) => [:quiet(monday + 29h, monday + 30h, false, 1m)]
    }
}

type Topic = link_up | link_down | probe_ok | probe_failed | mail
type Move = write(Topic) | routine(Topic) | flood(Topic) | pause | digest | drop(template: u8)
type Moves = List<Move> where it.size <= 16

table message(topic: Topic) -> Str {
  :link_up      => "replica database link is up"
  :link_down    => "replica database link is down"
  :probe_ok     => "probe status=200"
  :probe_failed => "probe status=500"
  :mail         => "mail sent"
}

// Leaves out each dropped template's heading, and the rows below it.
fn rows_without(listing: Str, dropped: Set<Size>) -> List<Text> {
  var rows = List<Text>(), is_shown = false
  for row in listing.lines() {
    if row.starts_with("#") {
      is_shown = not dropped.any(template => row.starts_with("#{template + 1} "))
    }

    if is_shown { rows.push(row) }
  }

  rows
}

// Whether it's a silence that began no later than its template's time here.
fn began_by(finding: Finding, times: Map<Size, Moment?>) -> Bool {
  finding.event is :quiet(from, _, _, _)
    and times.get(finding.template) is some(some(limit))
    and from <= limit
}

test "a tally with drops is like one without, less their rows and silences until a line comes" (
  moves: Moves,
) {
  rules = Rules { learning_period: 5m, min_flood_lines: 6 }
  var tally = Tally.new(), plain = Tally.new(), dropped = Set<Size>(), now = 0s

  // The time of each template's last line before its last drop, and which have been dropped at some
  // time since the last digest.
  var left_at = Map<Size, Moment?>(), was_dropped = Set<Size>()
  for move in moves + [:pause, :digest] {
    var written = List<Line>()
    match move {
      :write(topic) => written = [line_at(now, message(topic))]
      :flood(topic) => written = List.filled(12, line_at(now, message(topic)))
      :routine(topic) => {
        written = List.filled_by(10, minute => line_at(now + 1m * minute, message(topic)))
        now += 10m
      }
      :pause => now += 1h
      :drop(drawn) => if plain.records.size > 0 {
        template = Int(drawn) % plain.records.size
        expect tally.is_listed(template) == not dropped.has(template)
        tally.drop(Set.of([template]))
        dropped.add(template)
        was_dropped.add(template)
        left_at[template] = plain.records[template].rhythm.last
      }
      :digest => {
        tally.catch_up(monday + now, written_at: monday, rules: rules)
        plain.catch_up(monday + now, written_at: monday, rules: rules)
        found = tally.take_findings(rules)
        due = plain.take_findings(rules).filter(finding => not began_by(finding, left_at))

        // Only the longest silence that has ended is kept, so one in a drop can hide a later one.
        expect found.filter(finding => due.has(finding)) == due
        for extra in found.filter(finding => not due.has(finding)) {
          expect extra.event is :quiet(_, _, true, _)
          expect was_dropped.has(extra.template) and not began_by(extra, left_at)
        }

        was_dropped = copy dropped
      }
    }

    for each_line in written {
      tally.add(each_line, rules)
      plain.add(each_line, rules)
      _ = dropped.swap_remove(plain.shapes.template_of(each_line.words) else panic("it was added"))
    }

    expect rows_without(tally.listing(), Set()) == rows_without(plain.listing(), dropped)
    expect rows_without(tally.value_listing(), Set())
      == rows_without(plain.value_listing(), dropped)
  }
}
