import system { FakeDisk, FakeLog }
import tasks
import ./helpers { monday, stamp }

with Fs, Disk, FileInfo, FileControl = FakeDisk.new(), Log = FakeLog.new()

fn write(name: Str, text: Str) {
  _ = tasks.sleep(1s)
  Fs.time += 1_000_000_000
  io.make_folders("logs")
  io.open_to_write("logs/{name}").add(text)
}

fn rename(from: Str, to: Str) { io.rename("logs/{from}", "logs/{to}") }
fn copy_log(to: Str) { write(to, io.read_text("logs/app")) }
fn truncate() { io.open_to_write("logs/app").resize(0) }

fn start(text: Str) -> LogFiles {
  write("app", text)
  LogFiles.open("logs/app", [])
}

fn LogFiles.new_lines(edit self) -> Text {
  @survey(Zone.new_utc())
  var found = List<Text>()
  while @read() is some(batch) { found.append(batch.lines.map(line => line.utf8_lossy())) }
  found.join(" ")
}

// A number may have a colon after it, so that a file that has "1:" isn't the start of one with
// "10:".
fn LogFiles.new_numbers(edit self) -> List<Int> {
  @new_lines().words().filter_map(word => word.trim_suffix(":").to_int())
}

fn LogFiles.restarted(self) -> LogFiles { LogFiles.open(@path, @bookmarks(), current: @current) }

// Each test that calls this runs twice: with a follower that stays up, and one that's restarted.
fn LogFiles.maybe_restart(edit self) {
  if each(false, true) { self = @restarted() }
}

test "a renamed file is finished first, and its writer may go on using it" {
  var log = start("a\n")
  expect log.new_lines() == "a"
  write("app", "b\n")
  rename("app", "yesterday")
  write("app", "c\n")
  log.maybe_restart()
  expect log.new_lines() == "b c"
  write("yesterday", "d\n")
  expect log.new_lines() == "d" and Log.lines.is_empty()
}

test "files that were rotated between two looks are read in order" {
  var log = start("a\n")
  expect log.new_lines() == "a"
  rename("app", "app.3")
  write("app.2", "b\n")
  write("app.1", "c\n")
  write("app", "d\n")
  log.maybe_restart()
  expect log.new_lines() == "b c d"
}

data Rotated { minute: u8, has_heading: Bool }

test "files are read in the order of their own times, whatever their names and last writes" (
  files: List<Rotated>,
) {
  for at, file in files {
    heading = if file.has_heading { "no time here\n" } else { "" }
    write("app.{at}", "{heading}{stamp(1m * Int(file.minute))} file {at}\n")
  }

  var log = start(""), times = List<Moment>()
  log.survey(Zone.new_utc())
  while log.read() is some(batch) {
    times.append(batch.lines.filter_map(raw => helpers.line(raw.utf8_lossy()).at))
  }

  expect times == files.map(file => monday + 1m * Int(file.minute)).sorted()
}

test "a file keeps its place by its first time, even once that line has been read" {
  write("app.2", "{stamp(0h)} a\n")
  write("app.1", "{stamp(1h)} b\n")
  var log = start("")
  _ = log.new_lines()
  write("app.1", "d\n")
  write("app.2", "c\n")
  log.maybe_restart()
  expect log.new_lines() == "c d"
}

test "files are put in order by first times that are ahead of our clock, or in half a line" {
  (older, newer) = ("{Clock.now() + 2h} a", "{Clock.now() + 3h} b")
  is_half = each(false, true)
  write("app.1", "{newer}\n")
  write("app.2", if is_half { older } else { "{older}\n" })
  var log = start("")
  log.survey(Zone.new_utc())
  expect log.read()?.lines.size == Int(not is_half)
  expect log.read() is some(batch) and batch.lines == [copy newer.bytes]
}

test "after copytruncate, the rest is read from the copy, even if the log has grown again" {
  var log = start("a\nb")
  expect log.new_lines() == "a"
  write("app", "b\n")
  copy_log("app.1")
  truncate()
  write("app", "long enough\n")
  log.maybe_restart()
  expect log.new_lines() == "bb long enough" and Log.lines.is_empty()
}

test "a copy isn't read again, even if more was read before the truncation" {
  var log = start("a\n")
  copy_log("app.1")
  write("app", "b\n")
  expect log.new_lines() == "a b"
  truncate()
  write("app", "c\n")
  log.maybe_restart()
  expect log.new_lines() == "c" and log.new_lines() == ""
}

test "an early copy isn't read again once its original has gone" {
  var log = start("a\n")
  copy_log("app.old")
  write("app", "b\n")
  expect log.new_lines() == "a b"
  rename("app", "app.1")
  write("app", "c\n")
  expect log.new_lines() == "c"
  io.remove("logs/app.1")
  _ = tasks.sleep(6m)
  log.maybe_restart()
  expect log.new_lines() == "" and log.new_lines() == ""
}

test "a later file with the lost log's long banner isn't taken for an early copy" {
  banner = "=".repeat(2000)
  var log = start("{banner}\na\nb\n")
  expect log.new_lines() == "{banner} a b"
  _ = tasks.sleep(1m)
  write("app.1", "{banner}\nc\n")
  write("app", "too late\n")
  log.maybe_restart()
  truncate()
  log.maybe_restart()
  expect log.new_lines() == "{banner} c" and Log.lines.size == 1
}

test "an early copy doesn't use up the position that a whole one needs, or hide a lost log" {
  var log = start("a\n")
  copy_log("app.1")
  write("app", "b\n")
  expect log.new_lines() == "a b"
  is_lost = each(false, true)
  if is_lost { io.remove("logs/app") } else { truncate() }
  log = log.restarted()
  expect log.new_lines() == "" and Log.lines.size == Int(is_lost)
  write("app.2", "a\nb\nc\n")
  expect log.new_lines() == "c"
}

test "a truncation between the survey and the read is noticed" {
  var log = start("a\n")
  expect log.new_lines() == "a"
  write("app", "b\n")
  log.survey(Zone.new_utc())
  truncate()
  write("app", "x\ny\n")
  expect log.read() fails io.Error { reason: :changed, .. }
  expect log.new_lines() == "x y"
  expect Log.lines is [warning] and warning.ends_with("Lines after byte 2 may have been missed")
}

test "a log that's replaced by a longer version goes on where it was" {
  var log = start("a\n")
  expect log.new_lines() == "a"
  io.save("logs/app", "a\nb\n")
  log.maybe_restart()
  expect log.new_lines() == "b" and Log.lines.is_empty()
}

test "a new log is read even if it says the same as the last" {
  var log = start("a\n")
  expect log.new_lines() == "a"
  rename("app", "app.1")
  write("app", "a\n")
  log.maybe_restart()
  expect log.new_lines() == "a"
}

test "a removed file is read to its end, and then closed" {
  var log = start("a\n")
  expect log.new_lines() == "a"
  write("app", "b\n")
  io.remove("logs/app")
  expect log.new_lines() == "b"
  _ = tasks.sleep(6m)
  expect log.new_lines() == "" and Fs.open_count() == 0
}

test "a rotated file that can't be opened is skipped, with one warning" {
  write("app.1", "a\n")
  var log = start("b\n")
  Fs.denied = ["logs/app.1"]
  expect log.new_lines() == "b" and log.new_lines() == "" and Log.lines.size == 1
  Fs.denied = []
  expect log.new_lines() == "a"
}

test "a long log that's rewritten is read again, if it differs at either end" {
  middle = "x\n".repeat(2000)
  var log = start("a\n{middle}b\n")
  _ = log.new_lines()
  truncate()
  rewritten = each("c\n{middle}b\nd\n", "a\n{middle}c\nd\n")
  write("app", rewritten)
  log.maybe_restart()
  expect log.new_lines() == rewritten.lines().join(" ")
}

test "a stranger that has been given the log's old inode isn't read" {
  var log = start("a\n")
  expect log.new_lines() == "a"
  truncate()
  rename("app", "notes")
  write("notes", "private\n")
  write("app", "b\n")
  log = log.restarted()
  expect log.new_lines() == "b"
}

test "a short rotated file isn't taken for a copy of the lost log, unless it starts the same" {
  var log = start("long line\n")
  expect log.new_lines() == "long line"
  truncate()
  write("app.1", "b\n")
  log.maybe_restart()
  expect log.new_lines() == "b" and Log.lines.size == 1
}

test "of two rotated files that start the same, each line is read once" {
  (older, newer) = each(("a\n", "a\nb\n"), ("a\nb\n", "a\n"), ("a\nb\n", "a\nb\n"))
  write("app.2", older)
  write("app.1", newer)
  var log = start("c\n")
  expect log.new_lines() == "a b c" and log.new_lines() == ""
}

test "a new log is read even if it starts as one that's long gone did" {
  write("app.1", "a\n")
  var log = start("")
  expect log.new_lines() == "a"
  io.remove("logs/app.1")
  _ = tasks.sleep(6m)
  expect log.new_lines() == ""
  write("app", "a\nb\n")
  log.maybe_restart()
  expect log.new_lines() == "a b"
}

test "files that were moved away and come back go on where they were" {
  write("app.2", "a\n")
  write("app.1", "b\n")
  var log = start("")
  expect log.new_lines() == "a b"
  for number in 1..=2 { rename("app.{number}", "away {number}") }
  _ = tasks.sleep(6m)
  expect log.new_lines() == "" and log.new_lines() == ""
  for number in 1..=2 { rename("away {number}", "app.{number}") }
  write("app.1", "c\n")
  log.maybe_restart()
  expect log.new_lines() == "c"
}

test "a log that was out of reach goes on where it was, with all of its rotated files" {
  names = List.filled_by(each(0, 40), at => "app.{at}") + ["app"]
  for name in names { write(name, "{name}\n") }
  var log = start("")
  expect log.new_lines() == names.join(" ")

  // This is how a volume looks while it isn't mounted.
  io.rename("logs", "unmounted")
  io.make_folders("logs")
  log.maybe_restart()
  for _ in 0..3 {
    expect log.new_lines() == ""
    _ = tasks.sleep(6m)
  }

  io.remove("logs")
  io.rename("unmounted", "logs")
  write("app", "more\n")
  log.maybe_restart()
  expect log.new_lines() == "more"
}

test "a file that was moved away is read for as long as it's written to" {
  var log = start("a\n")
  expect log.new_lines() == "a"
  rename("app", "away")
  for line in ["b", "c"] {
    _ = tasks.sleep(6m)
    write("away", "{line}\n")
    expect log.new_lines() == line
    _ = tasks.sleep(4m)
    expect log.new_lines() == ""
  }
}

test "the time of the last write is that of the newest file with anything in it" {
  write("app.2", "a\n")
  write("app.1", "b\n")
  var log = start("")
  expect log.new_lines() == "a b"
  expect log.written_at() == io.open("logs/app.1").stat().modified.moment()
}

test "what's read after a sync is made durable by the next" {
  var log = start("a\n")
  for line in ["b", "c"] {
    write("app", "{line}\n")
    _ = log.new_lines()
    log.sync()
  }

  Disk.restart(each(0..4))
  expect io.read_text("logs/app") == "a\nb\nc\n"
}

type Step = add | add_half | look | restart | rotate | begin_copy | finish_copy

test "every line is read once, through any mix of rotations and restarts" (
  steps: List<Step>,
  is_long: Bool,
) {
  // A long line makes each file longer than the bytes that it's recognized by.
  padding = if is_long { " ".repeat(700) } else { "" }
  var log = start(""), written = 0, rotations = 0, is_copying = false, has_half = false
  var found = List<Int>()
  for step in steps + [:add, :look] {
    if has_half and step is not :look | :restart {
      write("app", "\n")
      has_half = false
    }

    match step {
      :add | :add_half => {
        written += 1
        has_half = step is :add_half
        write("app", if has_half { "{written}:{padding}" } else { "{written}:{padding}\n" })
      }
      :look => found.append(log.new_numbers())
      :restart => log = log.restarted()
      :rotate => if not is_copying {
        rotations += 1
        rename("app", "app.{rotations}")
        write("app", "")
      }
      :begin_copy => if not is_copying {
        (rotations, is_copying) = (rotations + 1, true)
        copy_log("app.{rotations}")
      }
      :finish_copy => if is_copying {
        is_copying = false
        write("app.{rotations}", io.read_text("logs/app")[io.read("logs/app.{rotations}").size..])
        truncate()
      }
    }
  }

  expect found == List.filled_by(written, at => at + 1)
}

// None of these loses a line. Files are only removed once they've been read.
type Change = rotate | leave | come_back | back_up | copy_and_truncate | compress

data Round { has_line: Bool, change: Change?, is_later: Bool, has_restart: Bool, has_look: Bool }

test "every line is read once, however files come and go" (rounds: List<Round>, has_banner: Bool) {
  banner = if has_banner { "=".repeat(2000) + " " } else { "" }
  var log = start(""), written = 0, is_away = false, found = List<Int>()
  var rotated = List<Text>(), has_backup = false
  last = Round {
    has_line: true,
    change: :come_back,
    is_later: true,
    has_restart: false,
    has_look: true,
  }

  for number, round in rounds + [last] {
    if round.has_line {
      written += 1
      if io.read("logs/app").is_empty() { write("app", banner) }
      write("app", "{written}\n")
    }

    name = "app.{number}"
    match round.change {
      some(:rotate) => {
        rename("app", name)
        rotated.push(name)
      }
      some(:leave) if not is_away => {
        // If it came back with lines that were never seen, it could pass for a new log that repeats
        // its backup, or for an early copy of a later log with its banner. NOTES.md has both rules.
        if has_backup or has_banner { found.append(log.new_numbers()) }
        is_away = true
        io.rename("logs/app", "away")
      }
      some(:come_back) if is_away => {
        is_away = false
        rename("app", name)
        io.rename("away", "logs/app")
      }
      some(:back_up) => {
        copy_log(name)
        has_backup = true
      }
      some(:copy_and_truncate) => {
        copy_log(name)
        truncate()
        rotated.push(name)
      }
      some(:compress) => if rotated.pop() is some(latest) {
        found.append(log.new_numbers())
        io.remove("logs/{latest}")
      }
      else => {}
    }

    write("app", "")
    _ = tasks.sleep(if round.is_later { 6m } else { 10s })
    if round.has_restart { log = log.restarted() }
    if round.has_look { found.append(log.new_numbers()) }
  }

  expect (found + log.new_numbers()).sorted() == List.filled_by(written, at => at + 1)
}

table Separator | text: Str {
  dot           | "."
  dash          | "-"
  underscore    | "_"
}

table Detail | text: Str {
  nothing    | ""
  hour       | "23"
  index      | ".0"
  time       | "T23-59-59"
  serial     | "_001"
}

type DayOfCentury = Int where 0 <= it < 36_525

data Dating { separator: Separator, day: DayOfCentury, has_dashes: Bool, detail: Detail }

// `number` keeps two rotations on one day apart.
fn Dating.name(self, stem: Str, number: Int) -> Text {
  day = Moment.from_seconds(946_684_800) + 24h * @day
  date = zone.format(if @has_dashes { "%F" } else { "%Y%m%d" }, day)
  "{stem}{@separator.text}{date}{@detail.text}{".".repeat(number)}.log"
}

type Turn = add | look | restart | pause | rename(Dating) | copy_and_truncate(Dating)
type Turns = List<Turn> where it.size <= 40

test "every line is read once, through rotations to any dated names" (
  turns: Turns,
  has_dots: Bool,
) {
  stem = if has_dots { "app.v2" } else { "app" }
  name = "{stem}.log"
  path: Path = if has_dots { "logs/app.v2.log" } else { "logs/app.log" }
  write(name, "")
  var log = LogFiles.open(path, []), written = 0, found = List<Int>()
  for number, turn in turns + [:add, :look] {
    match turn {
      :add => {
        written += 1
        write(name, "{written}:\n")
      }
      :look => found.append(log.new_numbers())
      :restart => log = log.restarted()
      :pause => _ = tasks.sleep(6m)
      :rename(dating) => {
        rename(name, dating.name(stem, number))
        write(name, "")
      }
      :copy_and_truncate(dating) => {
        write(dating.name(stem, number), io.read_text(path))
        io.open_to_write(path).resize(0)
      }
    }
  }

  expect found == List.filled_by(written, at => at + 1) and Log.lines.is_empty()
}

type FileNumber = Int where 0 <= it < 4
type Ending = nothing | trace | long_trace | look | look_partway

data Entry { file: FileNumber, seconds_later: u8, ending: Ending }

test "lines come in order of time, with their traces, however they're spread over files" (
  entries: List<Entry>,
  has_headings: Bool,
) {
  names = ["app", "app.1", "app.2", "app.3"]
  var log = start(""), now = 0s, begun = Set<Int>()
  var expected = List<Text>(), found = List<Text>()
  for number, entry in entries {
    now += 1s + 1s * Int(entry.seconds_later)
    name = names[entry.file]

    // A heading that's read before the line after it is whole has no time to go by.
    has_heading = has_headings and not begun.has(entry.file) and entry.ending is not :look_partway
    heading = if has_heading { "heading{number}\n" } else { "" }
    begun.add(entry.file)
    trace = match entry.ending {
      :trace => "trace{number}\n"
      :long_trace => "{" ".repeat(70_000)}\ntrace{number}\n"
      else => ""
    }

    text = "{heading}{stamp(now)} line{number}\n{trace}"
    expected.append(text.words().map(word => copy word))
    cut = if entry.ending is :look_partway { text.size - trace.size - 2 } else { text.size }
    write(name, text[..cut])
    if entry.ending is :look | :look_partway {
      found.push(log.new_lines())
      log = log.restarted()
    }

    write(name, text[cut..])
  }

  found.push(log.new_lines())
  expect found.join(" ").words().map(word => copy word) == expected
}

data Turnover { is_behind: Bool, minutes_later: u8, starts_file: Bool }

test "a writer's lines stay in order through rotations, though another's clock is behind" (
  turns: List<Turnover>,
) {
  var log = start("{stamp(0s)} began\n"), now = 0s
  for number, turn in turns {
    now += 1m * Int(turn.minutes_later)
    if turn.starts_file {
      rename("app", "app.{number}")

      // So the first time in each file says where it belongs.
      write("app", "{stamp(now)} file{number}\n")
    }

    line = if turn.is_behind { "{stamp(now - 3h)} slow" } else { "{stamp(now)} fast" }
    write("app", "{line}{number}\n")
  }

  found = log.new_lines()
  for writer in ["slow", "fast"] {
    expect found.words().filter_map(word => word.strip_prefix(writer)?.to_int()).is_sorted()
  }
}

// Something that happens to a log or to its mirror. `send` copies one file as it is by then.
type Mirroring = write(FileNumber) | write_half | rotate | send(FileNumber) | look | restart | pause
type Mirrorings = List<Mirroring> where it.size <= 40

fn send(origin: [Text], number: Size) {
  _ = tasks.sleep(1s)
  Fs.time += 1_000_000_000
  path: Path = if number == 0 { "logs/app" } else { "logs/app.{number}" }
  io.save(path, origin[number])
}

test "every line of a mirrored log is read once, whenever each version of each file arrives" (
  steps: Mirrorings,
  is_long: Bool,
  has_times: Bool,
) {
  padding = if is_long { " ".repeat(700) } else { "" }
  var log = start(""), origin: List<Text> = [""], written = 0, found = List<Int>()
  for step in steps {
    match step {
      :write(_) | :write_half => {
        edit file = origin[if step is :write(number) { number % origin.size } else { 0 }]
        if not file.is_empty() and not file.ends_with("\n") { file.add("\n") }
        written += 1
        time = if has_times { stamp(1s * written) } else { "" }

        // Numbers are all as long, or a file that has 10 would repeat one that has only begun 1.
        file.add("{time} {padding}{written.zero_pad(2)}")
        if step is not :write_half { file.add("\n") }
      }
      :rotate => origin.insert(0, "")
      :send(number) => send(origin, number % origin.size)
      :look => found.append(log.new_numbers())
      :restart => log = log.restarted()
      :pause => _ = tasks.sleep(6m)
    }
  }

  for number in 0..origin.size {
    origin[number].add("\n")
    send(origin, number)
  }

  expect (found + log.new_numbers()).sorted() == List.filled_by(written, at => at + 1)
}

test "a log with no times that repeats itself isn't taken for a mirror's shorter version" {
  var log = start("a\n".repeat(2))
  write("app.2", "a\n".repeat(3))
  expect log.new_lines().count("a") == 5
  write("app", "a\n".repeat(2))
  copy_log("app.1")
  truncate()
  log.maybe_restart()
  expect log.new_lines().count("a") == 2
}

test "a new log with times is read even if it repeats the start of a rotated file" {
  write("app.1", "{stamp(0s)} a\n{stamp(1s)} b\n")
  var log = start("{stamp(0s)} a\n")
  expect log.new_lines().count("a") == 2
}

test "a superseded log that turns out to go on is read from where its copy ended" {
  var log = start("a\n")
  expect log.new_lines() == "a"
  write("app.1", "a\nb\nc\n")
  expect log.new_lines() == "b c"
  log.maybe_restart()
  io.save("logs/app", "a\nb\n")
  expect log.new_lines() == ""
  io.save("logs/app", "a\nb\nc\nd\n")
  log.maybe_restart()
  expect log.new_lines() == "d" and Log.lines.is_empty()
}

test "a mirror's log isn't read again when its rotated file has been given its last inode" {
  first = "{stamp(0s)} 1\n"
  var log = start("")
  send([first], 0)
  expect log.new_numbers() == [1]
  has_grown = each(false, true)
  origin = List.filled(2, if has_grown { "{first}{stamp(1s)} 2\n" } else { first })
  for number in 0..=1 {
    send(origin, number)
    log = log.restarted()
  }

  expect log.new_numbers() == if has_grown { [2][..] } else { [] }
}

test "a longer file of the same lines over and over is a file of its own" {
  lines = each("a\n", "a\nb\n")
  var log = start(lines.repeat(4))
  expect log.new_lines().count("a") == 4
  copies = each(true, false)
  for (name, times) in [("app.1", 2), ("app.2", 9)] {
    write("app", lines.repeat(times))
    if copies { copy_log(name) } else { rename("app", name) }
    truncate()
    log.maybe_restart()
    if name == "app.1" { expect log.new_lines().count("a") == 2 }
  }

  expect log.new_lines().count("a") == 9
}
