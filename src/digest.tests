import ./helpers { monday }

fn novelty(template: Size, is_alarming: Bool) -> Finding {
  Finding { template, shape: "shape", is_alarming, event: :new(none, 1), example: "example" }
}

test "a summary is short and has the alarming findings first, and the full text has them all" {
  digest = Digest {
    number: 7,
    at: monday,
    findings: List.filled_by(25, at => novelty(at, at == 20)),
  }

  summary = digest.summary(Zone.new_utc()).lines().map(line => copy line)
  expect summary[..4] == [
    "Digest 7, 2027-01-04 00:00 +0000: 25 new",
    "NEW   #21 shape",
    "      1 line",
    "      > example",
  ]
  expect summary[31..] == ["      and 15 more in digests/20270104T000000Z-7.txt", ""]
  expect digest.full_text(Zone.new_utc()).count("NEW") == 25
}

test "two digests in one second have their own files" {
  first = Digest { number: 1, at: monday, findings: [] }
  expect first.file_name() != Digest { ..first, number: 2 }.file_name()
}

test length {
  59s          => "59s"
  90s          => "1m30s"
  2h + 5m + 9s => "2h5m"
  48h + 5m     => "2d"
}

test "the full text has each finding once, with its own example" (events: List<(Event, Bool)>) {
  findings = List.filled_by(events.size, at => Finding {
    template: at,
    shape: "shape {at}",
    is_alarming: events[at].1,
    event: events[at].0,
    example: "line {at}\nNEW",
  })

  rows = Digest { number: 1, at: monday, findings }.full_text(Zone.new_utc())
    .lines()
    .map(row => copy row)
  expect rows.size == 2 + 3 * findings.size
  for at, (event, _) in events {
    label = match event {
      :new(_, _) => "NEW  "
      :flood(_, _, _) => "FLOOD"
      :quiet(_, _, _, _) => "QUIET"
    }

    expect rows.find("{label} #{at + 1} shape {at}") is some(row)
      and rows[row + 2] == "      > line {at}\u{fffd}NEW"
  }
}
