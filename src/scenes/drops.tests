// What `unseen drop` changes, what it leaves alone, and how a drop ends.
import io
import server/scenarios {
  CommandResult, check_all_or_nothing, check_concurrent, main_host, read_file_bytes, run_command,
  start_command, wait, write_file,
}
import ./machine {
  append, counts, counts_after_run, details, first_digest, following, list_templates, list_values,
  listing, once, run_drop, saved_digests, spaced, timed, unusual, usual, with_log,
}

with scenarios

fn failure(message: Str) -> CommandResult {
  CommandResult { exit_code: 1, stderr: "unseen: {message}\n" }
}

const several_releases = """
  2026-03-01T10:00:00Z legacy poller heartbeat
  2026-03-01T10:01:00Z replica database link is up
  2026-03-01T10:02:00Z replica database link is down
  2026-03-01T10:03:00Z GET /orders status=200
  2026-03-01T10:04:00Z GET /orders status=404
  2026-03-01T10:05:00Z legacy poller heartbeat
  2026-03-01T10:06:00Z old export job ended with status=200
  2026-03-01T10:07:00Z replica database link is up
  2026-03-01T10:10:00Z legacy poller heartbeat
  2026-03-01T10:15:00Z legacy poller heartbeat
  2026-03-01T10:20:00Z legacy poller heartbeat
  2026-03-01T10:25:00Z legacy poller heartbeat
  2026-03-01T10:30:00Z legacy poller heartbeat
  2026-03-01T10:35:00Z legacy poller heartbeat
  2026-03-01T10:40:00Z legacy poller heartbeat
  2026-03-01T10:45:00Z legacy poller heartbeat
  cache warmed\n
  """

test "dropped templates aren't listed or called quiet, and the others keep their numbers" {
  with_log(several_releases, () => {
    expect run_command("{once} --learn 1h") == CommandResult {}
    expect run_drop("4 1 4") == CommandResult { stdout: "dropped 2 templates\n" }
    expect run_drop("2 4 9") == failure("no template #4")
    expect run_drop("3 0").exit_code == 2
    expect run_command(list_values).stdout == """
      #2 <#> replica database link is <*>
          blank 1 x2 up
          blank 1 x1 down
      #3 <#> GET /orders status=<#>
          status x1 200
          status x1 404\n
      """

    write_file(
      "logs/app.2026-03-01.log",
      "2026-03-01T10:50:00Z mail queue flushed\n2026-03-01T11:30:00Z GET /orders status=200\n",
    )
    expect run_command("{once} --learn 1h") == CommandResult {}
    expect listing() == """
      19 lines, 4 templates
      1 with no usable time
      11 in dropped templates
      #2 x3 <#> replica database link is <*>
          2026-03-01T10:07:00Z replica database link is up
      #3 x3 <#> GET /orders status=<#>
          2026-03-01T11:30:00Z GET /orders status=200
      #5 x1 cache warmed
          cache warmed
      #6 x1 <#> mail queue flushed
          2026-03-01T10:50:00Z mail queue flushed\n
      """
  })
}

test "a drop with a wrong number changes nothing" {
  with_log("one\ntwo\n", () => {
    expect counts_after_run() == "x1 one, x1 two"
    saved = read_file_bytes("state/state")
    for numbers in ["", "0", "00", "1 -1", "1 +2", "1 1.5", "1 two", "9 #1"] {
      expect run_drop(numbers) is CommandResult { exit_code: 2, stdout: "", .. }
    }

    for number in ["3", "9223372036854775807", "18446744073709551617"] {
      expect run_drop("1 {number} 7") == failure("no template #{number}")
    }

    expect read_file_bytes("state/state") == saved
    expect run_drop("2 02") == CommandResult { stdout: "dropped 1 template\n" }
    expect run_drop("1") == CommandResult { stdout: "dropped 1 template\n" }
    expect listing() == "2 lines, 0 templates\n2 with no usable time\n2 in dropped templates\n"
  })
}

test "a drop needs a saved state that no follower is using, and makes no folder" {
  with_log("one\n", () => {
    expect run_drop("1") == failure("nothing has been saved in state")
    expect not main_host().run_function(() => io.exists("state"))
    main_host().run_function(() => io.make_folders("state"))
    expect run_drop("1") == failure("nothing has been saved in state")

    process = start_command(following)
    wait(10s)
    expect run_drop("1") == failure("another follower is using state")
    process.signal(:term)
    expect process.wait_for_exit(1s) == 143 and counts() == "x1 one"

    write_file("state/state", "damaged")
    expect run_drop("1") == failure("the state in state is damaged")
  })
}

test "a drop is all or nothing, whatever fails" {
  with_log(several_releases, () => {
    expect run_command(once) == CommandResult {}
    check_all_or_nothing("drop --state state 1 4", reads: [list_templates, list_values])
  })
}

test "a drop and another run at the same time don't undo each other" {
  with_log(several_releases, () => {
    expect run_command(once) == CommandResult {}
    append("cache warmed\n")
    dropping = "drop --state state 1 4"
    (first, second) = each((dropping, "drop --state state 2"), (dropping, once), (once, dropping))
    check_concurrent(first, second, reads: [list_templates], busy: ["another follower"])
  })
}

test "a drop doesn't read the log, or touch a digest that's written or still to be printed" {
  with_log(usual + unusual, () => {
    process = start_command(once)
    process.close_output()
    expect process.wait_for_exit(1m) == 1
    append(unusual)
    expect run_drop("2") == CommandResult { stdout: "dropped 1 template\n" }
    expect listing().starts_with("2 lines, 1 template\n1 in dropped templates\n")
    expect saved_digests() == [first_digest]
    expect run_command(once) == CommandResult { stdout: first_digest }
    expect listing().starts_with("3 lines, 2 templates\n#1 ")
  })
}

test "a dropped template's news is reported, whether it was waiting or comes later" {
  with_log("", () => {
    process = start_command("{following} --learn 0s --every 1h")
    wait(1s)
    append("the probe of ann had status=200\nthe probe of ann had status=404\n")
    wait(1s)
    process.signal(:term)
    expect process.wait_for_exit(1s) == 143
    expect run_drop("1").exit_code == 0
    expect details(run_command("{once} --learn 0s").stdout)
      == ["2 lines", "1 line with status 404, before only 200"]

    append("the probe of ann had status=404\nthe probe of bo had status=200\n")
    expect details(run_command("{once} --learn 0s").stdout) == ["1 line with bo, before only ann"]
    expect counts() == "x4 the probe of <*> had status=<#>"
  })
}

test "a message that widens a dropped template is listed, and is called quiet when it stops" {
  with_log(timed(spaced(25 * 12, 5m), ["legacy billing poller heartbeat ok"]), () => {
    expect run_command(once) == CommandResult {}
    expect run_drop("1").exit_code == 0
    append(timed(spaced(109, 5m, from: 48h), ["modern billing poller heartbeat ok"]))
    expect details(run_command(once).stdout)
      == ["109 lines since 2027-01-06 00:00 with modern, before only legacy"]
    wait(3h)
    expect details(run_command(once).stdout)
      == ["none for 3h from 2027-01-06 09:00 so far, usually at least every 5m"]
    expect listing().starts_with("409 lines, 1 template\n#1 x409 <#> <*> billing poller")
    expect run_command(list_values).stdout.ends_with("x300 legacy\n    blank 1 x109 modern\n")
  })
}

test "a line ends its own template's drop and no other, with no finding" {
  log = """
    2026-03-01T10:00:00Z mail queue flushed
    2026-03-01T10:01:00Z legacy billing poller heartbeat ok
    2026-03-01T10:02:00Z old export job ended
    2026-03-01T10:03:00Z old export job ended
    2026-03-01T10:04:00Z cache warmed\n
    """

  mail =
    List.filled_by(9, at => "2026-03-01T10:{(5 + 5 * at).zero_pad(2)}:00Z mail queue flushed\n")
  with_log(log + mail.join(""), () => {
    expect run_command("{once} --learn 1h") == CommandResult {}
    expect run_drop("1 2 3") == CommandResult { stdout: "dropped 3 templates\n" }
    write_file(
      "logs/app.2026-03-01.log",
      """
        2026-03-01T10:50:00Z modern billing poller heartbeat ok
        2026-03-01T13:00:00Z mail queue flushed\n
        """,
    )
    expect run_command("{once} --learn 1h") == CommandResult {}
    expect listing() == """
      16 lines, 3 templates
      2 in dropped templates
      #1 x11 <#> mail queue flushed
          2026-03-01T13:00:00Z mail queue flushed
      #2 x2 <#> <*> billing poller heartbeat ok
          2026-03-01T10:50:00Z modern billing poller heartbeat ok
      #4 x1 <#> cache warmed
          2026-03-01T10:04:00Z cache warmed\n
      """
  })
}
