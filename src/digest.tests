import ./helpers { monday }

fn novelty(template: Size, is_alarming: Bool) -> Finding {
  Finding { template, shape: "shape", is_alarming, event: :new(none, 1), example: "example" }
}

test "a summary is short and has the alarming findings first, and the full text has them all" {
  digest = Digest {
    number: 7,
    at: monday,
    findings: List.filled_by(25, at => novelty(at, at == 20)),
  }

  summary = digest.summary(Zone.new_utc()).lines().map(line => copy line)
  expect summary[..4] == [
    "Digest 7, 2027-01-04 00:00 +0000: 25 new",
    "NEW   #21 shape",
    "      1 line",
    "      > example",
  ]
  expect summary[31..] == ["      and 15 more in digests/20270104T000000Z-7.txt", ""]
  expect digest.full_text(Zone.new_utc()).count("NEW") == 25
}

test "two digests in one second have their own files" {
  first = Digest { number: 1, at: monday, findings: [] }
  expect first.file_name() != Digest { ..first, number: 2 }.file_name()
}

test length {
  59s          => "59s"
  90s          => "1m30s"
  2h + 5m + 9s => "2h5m"
  48h + 5m     => "2d"
}

test "the full text has each finding once, with its own example" (events: List<(Event, Bool)>) {
  findings = List.filled_by(events.size, at => Finding {
    template: at,
    shape: "shape {at}",
    is_alarming: events[at].1,
    event: events[at].0,
    example: "line {at}\nNEW",
  })

  rows = Digest { number: 1, at: monday, findings }.full_text(Zone.new_utc())
    .lines()
    .map(row => copy row)
  expect rows.size == 2 + 3 * findings.size
  for at, (event, _) in events {
    label = match event {
      :new(_, _) => "NEW  "
      :changed(_) | :freed(_) => "VALUE"
      :flood(_, _, _) => "FLOOD"
      :quiet(_, _, _, _) => "QUIET"
    }

    expect rows.find("{label} #{at + 1} shape {at}") is some(row)
      and rows[row + 2] == "      > line {at}\u{fffd}NEW"
  }
}

fn changed(template: Size, source: findings.Source, value: Str, is_alarming: Bool) -> Finding {
  change = findings.Change { source, value, first_at: none, count: 1, earlier: ["200"] }
  Finding { ..novelty(template, is_alarming), event: :changed(change) }
}

test "VALUE comes after NEW, and its ten begin with server errors and alarming templates" {
  flood = Finding { ..novelty(0, false), event: :flood(monday, 60, 1) }
  plain = List.filled_by(9, at => changed(at, :blank(0), "word", false))
  last = [
    changed(9, :status, "499", false),
    changed(10, :blank(0), "word", true),
    changed(11, :status, "500", false),
    novelty(12, false),
  ]

  digest = Digest { number: 1, at: monday, findings: [flood] + plain + last }
  summary = digest.summary(Zone.new_utc())
  expect summary.starts_with("Digest 1, 2027-01-04 00:00 +0000: 1 new, 12 changed, 1 flooding\n")
  expect summary.lines().filter_map(row => row.strip_suffix(" shape")).join(",")
    == "NEW   #13,VALUE #11,VALUE #12,"
      + List.filled_by(8, at => "VALUE #{at + 1},").join("")
      + "FLOOD #1"
  expect summary.contains("      and 2 more in digests/")
  expect digest.full_text(Zone.new_utc()).count("VALUE") == 12
}

test "each of a VALUE's words is cut by itself, and can't move the cursor" {
  change = findings.Change {
    source: :blank(0),
    value: "a".repeat(401),
    first_at: none,
    count: 1000,
    earlier: ["b".repeat(401), "\u{9b}2J"],
  }

  expect describe(:changed(change), Zone.new_utc())
    == "1,000 lines with {"a".repeat(397)}..., before only {"b".repeat(397)}... \u{fffd}2J"
}
