// The first release of the program saved these.
const timed_state: [u8] = embed "golden/timed.state"
const untimed_state: [u8] = embed "golden/untimed.state"

test "state that the first release saved is still read" {
  expect decode(timed_state) is some(timed)
    and timed.tally.listing().starts_with("3 lines, 2 templates\n1 with no usable time\n#1 x2 ")
    and timed.tally.clock.elapsed() > 48h
    and timed.bookmarks.map(bookmark => bookmark.position.offset) == [96]
  expect decode(untimed_state) is some(untimed)
    and untimed.tally.lines == 1
    and untimed.tally.clock.elapsed() == 0s
}

// The last release that couldn't drop a template saved this.
const valued_state: [u8] = embed "golden/valued.state"

test "state from before there were drops has nothing dropped" {
  state = decode(valued_state) else panic("it isn't damaged")
  expect state.tally.listing().starts_with("4 lines, 3 templates\n1 with no usable time\n#1 x2 ")
  expect state.tally.value_listing() == """
    #1 <#> link to replica is <*>
        blank 1 x1 up
        blank 1 x1 down
    #2 <#> probe status=<#>
        status x1 200\n
    """
}

// The first release that told copytruncate's copies apart saved this. It had upgraded
// golden/widened.state, and then read a line from such a copy.
const copied_state: [u8] = embed "golden/copied.state"

test "state that was saved after an upgrade and a copytruncate is still read" {
  state = decode(copied_state) else panic("it isn't damaged")
  expect state.tally.listing().starts_with("6 lines, 3 templates\n")

  // The first is the old state's own bookmark, whose file may yet come back.
  expect state.bookmarks.map(bookmark => bookmark.is_truncation_copy) == [false, true]
}
