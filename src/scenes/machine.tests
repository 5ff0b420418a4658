// What the scenes share: a simulated machine with a log on it, and ways to see the results.
import io
import server/scenarios { CommandResult, main_host, run_command }
import ../helpers { stamp }
import ../main

with scenarios

pub const following = "follow logs/app.log --state state"
pub const once = "follow logs/app.log --state state --once"
pub const list_templates = "templates --state state"
pub const list_values = "values --state state"

// A line to learn, one that's new after it, and the digest that says so.
pub const usual = "2027-02-27 08:00:00 user ann logged in\n"
pub const unusual = "2027-03-01 08:00:00 ERROR disk 1 is full\n"

pub const first_digest = """
  Digest 1, 2027-03-01 09:00 +0000: 1 new
  NEW   #2 <#> ERROR disk <#> is full
        1 line since 2027-03-01 08:00
        > 2027-03-01 08:00:00 ERROR disk 1 is full\n\n
  """

// A scene begins at 09:00 on 1 March 2027.
pub fn with_log(contents: Str, scene: fn()) {
  scenarios.run(main.main, autostart: false, files: [("logs/app.log", contents)], scene)
}

// Adds to a file in logs/ as an application does, so that the file has the machine's time.
pub fn append(text: Str, to: Str = "app.log") {
  main_host().run_function(() => {
    file = io.open_to_write("logs/{to}")
    file.add(text)
    file.sync()
  })
}

// Returns a line with the machine's time.
pub fn just_now(message: Str) -> Text { "{Clock.now()} {message}\n" }

pub fn rename(from: Path, to: Path) { main_host().run_function(() => io.rename(from, to)) }

// These are logrotate's two ways. Each leaves an empty log.
pub fn rename_log(name: Str) {
  rename("logs/app.log", "logs/{name}")
  append("")
}

pub fn copy_and_truncate(name: Str) {
  main_host().run_function(() => {
    io.copy_file("logs/app.log", "logs/{name}")
    io.open_to_write("logs/app.log").resize(0)
  })
}

// Returns each of the messages at each of the times, which are counted from the start of `monday`.
// In a message, <n> stands for the number of its time, from 1.
pub fn timed(times: [Duration], messages: [Text]) -> Text {
  var log = ""
  for index, time in times {
    for message in messages {
      log.add("{stamp(time)}Z {message.replace("<n>", "{index + 1}")}\n")
    }
  }

  log
}

// Returns `count` times that are `gap` apart.
pub fn spaced(count: Size, gap: Duration, from: Duration = 0s) -> List<Duration> {
  List.filled_by(count, at => from + gap * at)
}

pub fn listing() -> Text { run_command(list_templates).stdout }

// Each template and its count, as in "x2 one, x1 two".
pub fn counts() -> Text {
  listing()
    .lines()
    .filter(line => line.starts_with("#"))
    .map(line => line.cut(' ').1 else "")
    .join(", ")
}

pub fn counts_after_run() -> Text {
  expect run_command(once) == CommandResult {}
  counts()
}

pub fn saved_digests() -> List<Text> {
  main_host().edit_disk(disk => disk.files.filter_map((path, contents) => {
    if path.contains("digests/2027") and path.ends_with(".txt") {
      some(contents.utf8_lossy())
    } else {
      none
    }
  }))
}

// Returns what the digest says of each finding.
pub fn details(digest: Str) -> List<Text> {
  digest.lines()
    .filter(row => row.starts_with(" ") and not row.trim().starts_with(">"))
    .map(row => copy row.trim())
}

pub fn run_drop(numbers: Str) -> CommandResult {
  run_command("drop --state state {numbers}".trim())
}
