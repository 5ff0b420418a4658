import ./helpers { monday }

// The level after one value a day, of which the first is in the learning period.
fn level_after(values: [Size]) -> Size {
  var usual = Usual.new()
  for day, value in values {
    usual.record(monday + 24h * day, value, is_learning: day == 0)
  }

  usual.level
}

test level_after {
  [9, 1, 1]                                        => 9
  [1, 50, 1]                                       => 1
  [1, 50, 50]                                      => 1
  [1, 50, 1, 40]                                   => 40
  [9, 1, 1, 1, 1, 1, 1, 1, 1, 1, 1, 1, 1, 1, 1]    => 9
  [9, 1, 1, 1, 1, 1, 1, 1, 1, 1, 1, 1, 1, 1, 1, 1] => 1
}
