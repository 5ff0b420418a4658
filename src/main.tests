// These tests run the real main on a simulated machine. They cover the command line, the state
// folder and the sending of digests. Each other subject has a file in scenes/.
import server/scenarios {
  CommandResult, becomes_true, consistently, main_host, read_file, read_file_bytes, run_command,
  start_command, wait, write_file,
}
import ./scenes/machine {
  append, counts, counts_after_run, first_digest, following, just_now, list_templates, listing,
  once, saved_digests, unusual, usual, with_log,
}

with scenarios

test "mistakes on the command line" {
  with_log("", () => {
    expect run_command("follow logs/app.log").exit_code == 2
    expect run_command("{once} --flood 0") is CommandResult { exit_code: 2, stdout: "", .. }
    expect run_command(list_templates)
      == CommandResult { exit_code: 1, stderr: "unseen: nothing has been saved in state\n" }
    expect run_command("follow logs/other.log --state state{each("", " --once")}")
      == CommandResult {
        exit_code: 1,
        stderr: "unseen: \"logs/other.log\": no such file or folder\n",
      }
  })
}

test "each run goes on from the last, and waits for the rest of a line" {
  with_log("one\ntw", () => {
    expect counts_after_run() == "x1 one"
    expect counts_after_run() == "x1 one"
    append("o\none\n")
    expect counts_after_run() == "x2 one, x1 two"
  })
}

test "lines in several formats are counted, and those with no usable time are told apart" {
  log = """
    2026-03-01T10:00:00Z INFO mail sent to ann@example.com
    2026-03-01T10:01:00Z \u{1b}[32mINFO\u{1b}[0m mail sent to bob@example.org
    2026-03-01T10:02:00Z nightly backup of orders finished
    2026-03-01T10:03:00Z nightly backup of orders failed
    10.0.0.7 - - [01/Mar/2026:10:04:00 +0000] "GET /cart HTTP/1.1" 200 512
    ts=1772359500 level=info msg=ready
    1970-01-01T00:00:05Z clock unset
    2026-03-01T10:06:00Z cache wa
    """

  with_log(log, () => {
    expect run_command(once) == CommandResult {}
    append("rmed\n2026-03-01T10:07:00Z half a li")
    expect run_command(once) == CommandResult {}
    expect listing() == """
      8 lines, 7 templates
      1 with no usable time
      #1 x2 <#> INFO mail sent to <#>
          2026-03-01T10:01:00Z INFO mail sent to bob@example.org
      #2 x1 <#> nightly backup of orders finished
          2026-03-01T10:02:00Z nightly backup of orders finished
      #3 x1 <#> nightly backup of orders failed
          2026-03-01T10:03:00Z nightly backup of orders failed
      #4 x1 <#> - - [<#>] "GET /cart HTTP/<#>" <#> <#>
          10.0.0.7 - - [01/Mar/2026:10:04:00 +0000] "GET /cart HTTP/1.1" 200 512
      #5 x1 ts=<#> level=info msg=ready
          ts=1772359500 level=info msg=ready
      #6 x1 <#> clock unset
          1970-01-01T00:00:05Z clock unset
      #7 x1 <#> cache warmed
          2026-03-01T10:06:00Z cache warmed\n
      """
  })
}

test "a file that was never a state is refused" {
  with_log("2026-03-01T10:00:00Z cache warmed\n", () => {
    main_host().run_function(() => io.make_private_folders("state"))
    write_file("state/state", "not a saved state\n")
    expect run_command(once)
      == CommandResult { exit_code: 1, stderr: "unseen: the state in state is damaged\n" }
  })
}

test "damaged state is refused, and left as it is" {
  with_log("one\n", () => {
    expect counts_after_run() == "x1 one"
    var saved = read_file_bytes("state/state") else panic("it was saved")
    saved[saved.size - 2] ^= 1
    write_file("state/state", saved)
    expect run_command(once)
      == CommandResult { exit_code: 1, stderr: "unseen: the state in state is damaged\n" }
    expect read_file_bytes("state/state") == saved
  })
}

test "a log in the state folder is left as it is, even if it has the state's name" {
  (name, contents) = (each("app.log", "state", "digests"), each("", "one\n"))
  scenarios.run(main, autostart: false, files: [("logs/{name}", contents)], () => {
    is_in_the_way = name == "state" or (name == "digests" and not contents.is_empty())
    expect run_command("follow logs/{name} --state logs --once --learn 0s").exit_code
      == if is_in_the_way { 1 } else { 0 }
    expect read_file("logs/{name}") == contents
  })
}

test "two followers can't share a folder" {
  with_log("one\n", () => {
    processes = [start_command(following), start_command(following)]
    wait(10s)
    expect processes.filter(process => process.exit_code() == 1) is [refused]
      and refused.stderr() == "unseen: another follower is using state\n"
    expect counts() == "x1 one"
  })
}

test "a power cut that takes the end of the log doesn't make the rest count twice" {
  with_log("", () => {
    append(just_now("one"))
    main_host().run_function(() => io.open_to_write("logs/app.log").add("two\n"))
    expect counts_after_run() == "x1 <#> one, x1 two"
    main_host().edit_disk(disk => disk.restart(each(0..4)))
    expect counts_after_run() == "x1 <#> one, x1 two"
  })
}

test "it outlasts a full disk, and says so once" {
  with_log("", () => {
    process = start_command("{following} --learn 0s --every 10s")
    wait(1s)
    append(just_now("one"))
    main_host().edit_disk(disk => { disk.free_bytes = 0 })
    wait(1m)
    expect process.stdout() == "" and process.stderr().lines().size == 1
    main_host().edit_disk(disk => { disk.free_bytes = 1_000_000 })
    expect becomes_true(15s, () => saved_digests().size == 1)
    expect counts() == "x1 <#> one"
  })
}

test "without inotify, the log is polled" {
  with_log("", () => {
    main_host().edit_disk(disk => { disk.max_watches = 0 })
    process = start_command("{following} --learn 0s --every 0s")
    wait(1s)
    append(just_now("one"))
    expect becomes_true(6s, () => process.stdout().contains("NEW   #1 <#> one"))
    expect process.stderr().starts_with("unseen: can't watch logs, so it will be polled")
  })
}

test "a new shape is printed and saved, once" {
  with_log(usual + unusual, () => {
    expect run_command(once) == CommandResult { stdout: first_digest }
    append(unusual)
    expect run_command(once) == CommandResult {}
    expect saved_digests() == [first_digest]
  })
}

test "a digest that nobody could read is printed by the next run" {
  with_log(usual + unusual, () => {
    process = start_command(once)
    process.close_output()
    expect process.wait_for_exit(1m) == 1
    expect run_command(once) == CommandResult { stdout: first_digest }
  })
}

test "whatever fails, each line is counted once and each new shape is in one digest" {
  with_log(usual, () => {
    expect counts_after_run() == "x1 <#> user ann logged in"
    write_file("logs/app.log.1", usual + usual)
    write_file("logs/app.log", unusual)

    _ = simulate(() => run_command(once))

    expect run_command(once).exit_code == 0
    expect counts() == "x2 <#> user ann logged in, x1 <#> ERROR disk <#> is full"
    expect saved_digests() is [digest] and digest.lines()[1..] == first_digest.lines()[1..]
  })
}

test "findings wait for the next digest, and outlast a stop" {
  with_log("", () => {
    process = start_command("{following} --learn 0s --every 1m")
    wait(1s)
    append(just_now("one"))
    expect consistently(55s, () => process.stdout() == "")
    expect becomes_true(10s, () => process.stdout().contains("1 new"))

    append(just_now("two"))
    wait(1s)
    process.signal(:term)
    expect process.wait_for_exit(1s) == 143
    expect counts() == "x1 <#> one, x1 <#> two"
    expect run_command("{once} --learn 0s").stdout.contains("1 new\nNEW   #2 <#> two")
  })
}

test "a running follower stops if nobody is reading its digests" {
  with_log("", () => {
    process = start_command("{following} --learn 0s --every 0s")
    wait(1s)
    process.close_output()
    append(just_now("one"))
    expect process.wait_for_exit(1m) == 1
    expect run_command("{once} --learn 0s").stdout.contains("NEW   #1 <#> one")
  })
}
