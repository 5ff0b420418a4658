import ./helpers { line, line_at }

test "lines are counted by template" {
  var tally = Tally.new()
  tally.count(line_at(1s, "user ann logged in"))
  tally.count(line(""))
  tally.count(line_at(2s, "user bo logged in"))
  expect tally.listing() == """
    3 lines, 2 templates
    #1 x2 <#> user <*> logged in
        2027-01-04 00:00:02 user bo logged in
    #2 x1 \n    \n
    """
}
