fn at(text: Str) -> Moment { time.parse(text) else panic("the test has a bad time") }

fn berlin() -> Zone {
  zone.parse_posix("CET-1CEST,M3.5.0,M10.5.0/3") else panic("a bad rule")
}

// The line's time, as it's read in Berlin at noon on 6 January 2027.
fn time_of(line: Str) -> Text {
  found = find(line) else return "none"
  moment = found.stamp.moment(berlin(), at("2027-01-06T12:00:00Z"), none) else return "impossible"
  time.format(moment)
}

test time_of {
  "2027-01-06T09:04:08.123Z up"                             => "2027-01-06T09:04:08.000Z"
  "2027-01-06T09:04:08-02:30 up"                            => "2027-01-06T11:34:08.000Z"
  "2027-01-06 09:04:08+02: up"                              => "2027-01-06T07:04:08.000Z"
  "2027-01-06 09:04:08 UTC up"                              => "2027-01-06T09:04:08.000Z"
  "INFO 2027-01-06 09:04:08,123 up"                         => "2027-01-06T08:04:08.000Z"
  "2026/07/06 09:04:08 -12 degrees"                         => "2026-07-06T07:04:08.000Z"
  "web_1 | 2027-01-06T09:04:08Z up"                         => "2027-01-06T09:04:08.000Z"
  "::1 - ann [06/Jan/2027:09:04:08 -0100] GET"              => "2027-01-06T10:04:08.000Z"
  "1:M 06 Jan 2027 09:04:08.123 * Ready"                    => "2027-01-06T08:04:08.000Z"
  "[Wed Jan 06 09:04:08.123456 2027] up"                    => "2027-01-06T08:04:08.000Z"
  "Jan  6 09:04:08 host up"                                 => "2027-01-06T08:04:08.000Z"
  "Dec 31 23:59:59 host up"                                 => "2026-12-31T22:59:59.000Z"
  `{"due":"2026-01-01T00:00:00Z","@timestamp": "2027-01-06T09:04:08Z"}` => "2027-01-06T09:04:08.000Z"
  "level=info ts=1799226248.5 up"                           => "2027-01-06T09:04:08.000Z"
  `{"time":1799226248123}`                                  => "2027-01-06T09:04:08.000Z"
  `{"t":{"$date":"2027-01-06T09:04:08Z"},"attr":{"time":"2026-01-01T00:00:00Z"}}` => "2027-01-06T09:04:08.000Z"
  "app: [2027-01-06T09:04:08Z] moved to time=2026-01-01T00:00:00Z" => "2027-01-06T09:04:08.000Z"
  "[ts=2027-01-06T09:04:08Z] moved to time=2026-01-01T00:00:00Z" => "2027-01-06T09:04:08.000Z"
  "date=2027-01-06T09:04:08Z closed [2026-01-01T00:00:00Z]" => "2027-01-06T09:04:08.000Z"
  "built at 2026-03-01 10:00:00"                            => "none"
  "created_time=2026-03-01T10:00:00Z"                       => "none"
  "1799226248 rows"                                         => "none"
  "1970-01-01 00:00:07 booting"                             => "none"
  "2027-02-30 09:04:08 up"                                  => "none"
  "2027-01-06T12:05:01Z up"                                 => "impossible"
  "9999-12-31 23:59:59 up"                                  => "impossible"
  "2026-03-29 02:30:00 up"                                  => "impossible"
}

test "the hour that repeats in autumn is read in order" {
  found = find("2026-10-25 02:00:10 up") else panic("it has a time")
  now = at("2027-01-06T12:00:00Z")
  expect found.stamp.moment(berlin(), now, at("2026-10-24T23:59:50Z")) == at("2026-10-25T00:00:10Z")
  expect found.stamp.moment(berlin(), now, at("2026-10-25T00:59:50Z")) == at("2026-10-25T01:00:10Z")
}

test "what's found covers the whole time, and no more" {
  expect find("[06/Jan/2027:09:04:08 -0100] GET") is some(Found { start: 1, end: 27, .. })
}

test "a time that we write is read back" (seconds: u32) {
  moment = at("2000-01-01T00:00:00Z") + 1s * Int(seconds)
  expect find("{moment} up")?.stamp == Stamp.exact(moment)
}

// The ways in which a record's other fields may have a time in them.
table Mention | json: Str                       | logfmt: Str {
  bracketed   | `"msg":"batch [TIME] closed"`   | `msg="batch [TIME] closed"`
  quoted      | `"msg":"said \"{\" at ts=TIME"` | `msg="said \"{\" at ts=TIME"`
  in_url      | `"uri":"/day?t=TIME"`           | `uri=/day?t=TIME`
  nested      | `"order":{"time":"TIME"}`       | `order={id=1 time=TIME}`
  prefixed    | `"start-time":"TIME"`           | `order.time=TIME`
  date        | `"date":"TIME"`                 | `date=TIME`
  capitals    | `"DUE":"TIME"`                  | `DUE="TIME"`
}

type TimeKey = time | timestamp | ts | t | datetime | asctime

test "a record's own time is found wherever it is, whatever the other fields mention" (
  before: List<Mention>,
  after: List<Mention>,
  key: TimeKey,
  is_json: Bool,
) {
  (own, other) = ("2027-01-06T09:04:08.000Z", "2026-01-01T00:00:00Z")
  var fields = (before + after).map(mention => {
    (if is_json { mention.json } else { mention.logfmt }).replace("TIME", other)
  })

  fields.insert(before.size, if is_json { "\"{key.name}\":\"{own}\"" } else { "{key.name}={own}" })
  expect time_of(if is_json { "\{{fields.join(",")}}" } else { fields.join(" ") }) == own
}
