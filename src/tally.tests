import ./helpers { line, line_at, monday }

test "lines are counted by template" {
  var tally = Tally.new()
  tally.count(line_at(1s, "user ann logged in"), Rules {})
  tally.count(line(""), Rules {})
  tally.count(line_at(2s, "user bo logged in"), Rules {})
  expect tally.listing() == """
    3 lines, 2 templates
    1 with no usable time
    #1 x2 <#> user <*> logged in
        2027-01-04 00:00:02 user bo logged in
    #2 x1 \n    \n
    """
}

test "a shape is new once, and only after the learning period" {
  var tally = Tally.new()
  tally.count(line_at(0s, "started"), Rules {})
  tally.count(line_at(24h - 1s, "user ann logged in"), Rules {})
  tally.count(line_at(24h, "disk 1 failed"), Rules {})
  tally.count(line_at(25h, "disk 2 failed"), Rules {})
  tally.count(line_at(26h, "user bo logged in"), Rules {})
  tally.count(line_at(27h, "user ann logged in"), Rules {})
  expect tally.take_findings(Rules {}) == [
    Finding {
      template: 2,
      shape: "<#> disk <#> failed",
      is_alarming: true,
      event: :new(monday + 24h, 2),
      example: "2027-01-05 00:00:00 disk 1 failed",
    },
  ]

  tally.count(line_at(28h, "disk 3 failed"), Rules {})
  expect tally.take_findings(Rules {}).is_empty()
}

test "an old time or a missing one doesn't hide a new shape" {
  var tally = Tally.new()
  tally.count(line_at(0s, "started"), Rules {})
  tally.catch_up(monday + 30h, written_at: monday)
  tally.count(line("out of memory"), Rules {})
  tally.count(line_at(-1h, "restored"), Rules {})
  expect tally.take_findings(Rules {}).map(finding => finding.shape)
    == ["out of memory", "<#> restored"]
}

// A heartbeat each minute, which is routine after half of the learning period.
fn Tally.beat(edit self, from: Duration, minutes: Size) {
  for minute in 0..=minutes { @count(line_at(from + 1m * minute, "heartbeat"), Rules {}) }
}

test "a message that stops in the learning period isn't reported until that's over" {
  var tally = Tally.new()
  tally.beat(0s, 13 * 60)
  tally.catch_up(monday + 24h - 1s, written_at: monday + 13h)
  expect tally.take_findings(Rules {}).is_empty()
  tally.catch_up(monday + 24h, written_at: monday + 13h)
  expect tally.take_findings(Rules {}).map(finding => finding.event)
    == [:quiet(monday + 13h, monday + 24h, false, 1m)]
}

test "a silence that ends in the learning period is never reported" {
  var tally = Tally.new()
  tally.beat(0s, 13 * 60)
  tally.beat(15h, 10 * 60)
  tally.catch_up(monday + 25h, written_at: monday + 25h)
  expect tally.take_findings(Rules {}).is_empty()
}

test "if the learning period is made longer, what was waiting is held and nothing is added" {
  short = Rules { learning_period: 0s }
  var tally = Tally.new()
  tally.count(line_at(0s, "retrying"), short)
  for _ in 0..100 { tally.count(line_at(1s, "retrying"), Rules {}) }
  expect tally.take_findings(Rules {}).is_empty()
  tally.catch_up(monday + 25h, written_at: monday + 1s)
  expect tally.take_findings(Rules {}).map(finding => finding.event) == [:new(monday, 101)]
}
