import ./helpers { line, line_at, monday }

test "lines are counted by template" {
  var tally = Tally.new()
  tally.count(line_at(1s, "user ann logged in"), Rules {})
  tally.count(line(""), Rules {})
  tally.count(line_at(2s, "user bo logged in"), Rules {})
  expect tally.listing() == """
    3 lines, 2 templates
    1 with no usable time
    #1 x2 <#> user <*> logged in
        2027-01-04 00:00:02 user bo logged in
    #2 x1 \n    \n
    """
}

test "a shape is new once, and only after the learning period" {
  var tally = Tally.new()
  tally.count(line_at(0s, "started"), Rules {})
  tally.count(line_at(24h - 1s, "user ann logged in"), Rules {})
  tally.count(line_at(24h, "disk 1 failed"), Rules {})
  tally.count(line_at(25h, "disk 2 failed"), Rules {})
  tally.count(line_at(26h, "user bo logged in"), Rules {})
  tally.count(line_at(27h, "user ann logged in"), Rules {})
  expect tally.take_findings(Rules {}) == [
    Finding {
      template: 2,
      shape: "<#> disk <#> failed",
      is_alarming: true,
      event: :new(monday + 24h, 2),
      example: "2027-01-05 00:00:00 disk 1 failed",
    },
  ]

  tally.count(line_at(28h, "disk 3 failed"), Rules {})
  expect tally.take_findings(Rules {}).is_empty()
}

test "an old time or a missing one doesn't hide a new shape" {
  var tally = Tally.new()
  tally.count(line_at(0s, "started"), Rules {})
  tally.catch_up(monday + 30h, written_at: monday)
  tally.count(line("out of memory"), Rules {})
  tally.count(line_at(-1h, "restored"), Rules {})
  expect tally.take_findings(Rules {}).map(finding => finding.shape)
    == ["out of memory", "<#> restored"]
}
