import ./helpers { line }

test "a line has the same words in every month" {
  expect line("Dec 31 23:59:59 host up").words == ["<#>", "host", "up"]
  expect line("Jan  1 00:00:00 host up").words == ["<#>", "host", "up"]
}

test "which time is a line's own doesn't change its words, which saved templates depend on" {
  expect line(`msg="[Jan  1 00:00:00]" time="2027-01-04 00:00:00"`).words.join(" ")
    == `msg= "[<#>]" time= "<#> <#>"`
}

test "a time in the future is masked, but isn't believed" {
  expect line("2999-01-01 00:00:00 up")
    == Line { words: ["<#>", "up"], at: none, example: "2999-01-01 00:00:00 up" }
}

test "an example is short, and can't move the cursor" {
  expect line("é".repeat(300)).example == "é".repeat(198) + "..."
  expect printable("a\tb\u{1b}[2J\r") == "a b\u{fffd}[2J\u{fffd}"
}

test "any bytes make a line" (raw: List<u8>) {
  expect parse(raw, Zone.new_utc(), Moment.epoch(), none).example.size <= 400
}

test "a status is masked, and is found through colors and past the words that decide the shape" {
  colored = line("status=\u{1b}[31m500\u{1b}[0m")
  expect colored.status == "500" and colored.words == ["status=", "<#>"]
  expect line("{"word ".repeat(300)}status=404").status == "404"
}
