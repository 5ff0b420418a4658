// These tests run the real main on a simulated machine.
import server/scenarios { CommandResult, read_file, read_file_bytes, run_command, write_file }

with scenarios

const once = "follow logs/app.log --state state"

fn with_log(contents: Str, scene: fn()) {
  scenarios.run(main, autostart: false, files: [("logs/app.log", contents)], scene)
}

fn append(path: Str, text: Str) { write_file(path, "{read_file(path) else ""}{text}") }

// Each template and its count, as in "x2 one, x1 two".
fn counts() -> Text {
  listing = run_command("templates --state state").stdout
  listing.lines()
    .filter(line => line.starts_with("#"))
    .map(line => line.cut(' ').1 else "")
    .join(", ")
}

fn counts_after_run() -> Text {
  expect run_command(once) == CommandResult {}
  counts()
}

test "each run goes on from the last, and waits for the rest of a line" {
  with_log("one\ntw", () => {
    expect counts_after_run() == "x1 one"
    expect counts_after_run() == "x1 one"
    append("logs/app.log", "o\none\n")
    expect counts_after_run() == "x2 one, x1 two"
  })
}

test "damaged state is refused, and left as it is" {
  with_log("one\n", () => {
    expect counts_after_run() == "x1 one"
    var saved = read_file_bytes("state/state") else panic("it was saved")
    saved[saved.size - 2] ^= 1
    write_file("state/state", saved)
    expect run_command(once)
      == CommandResult { exit_code: 1, stderr: "unseen: the state in state is damaged\n" }
    expect read_file_bytes("state/state") == saved
  })
}

test "mistakes on the command line" {
  with_log("", () => {
    expect run_command("follow logs/app.log").exit_code == 2
    expect run_command("templates --state state")
      == CommandResult { exit_code: 1, stderr: "unseen: nothing has been saved in state\n" }
    expect run_command("follow logs/other.log --state state") == CommandResult {
      exit_code: 1,
      stderr: "unseen: \"logs/other.log\": no such file or folder\n",
    }
  })
}
