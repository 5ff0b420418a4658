// When the learning period begins and ends, and what's new after it.
import server/scenarios { CommandResult, run_command, start_command, wait }
import ./machine { append, following, just_now, listing, once, with_log }

with scenarios

test "the learning period doesn't begin until there's a line" {
  with_log("", () => {
    expect run_command("{once} --learn 1m") == CommandResult {}
    wait(2m)
    append(just_now("ready"))
    expect run_command("{once} --learn 1m") == CommandResult {}
  })
}

test "a line with no time is new if the learning period ended between two runs" {
  with_log("", () => {
    append(each("worker ready\n", just_now("worker ready")))
    expect run_command("{once} --learn 1s") == CommandResult {}
    wait(2s)
    append("FATAL database is corrupt\n")
    expect run_command("{once} --learn 1s").stdout.contains("1 new\nNEW   #2 FATAL database is")
  })
}

test "a crash in an idle spell doesn't begin the learning period again" {
  with_log("", () => {
    process = start_command("{following} --learn 1m")
    wait(10s)
    append(each("ready\n", just_now("ready")))
    wait(2m)
    process.signal(:kill)
    _ = process.wait_for_exit(1s)
    append("FATAL database is corrupt\n")
    expect run_command("{once} --learn 1m").stdout.contains("1 new\nNEW   #2 FATAL database is")
  })
}

test "an identifier with no digit is masked, and a word that's nearly one isn't" {
  log = """
    2026-03-01T10:00:00Z INFO finished job-1a2b3c4d
    2026-03-01T10:01:00Z trace:1a2b3c4d span closed
    2026-03-01T10:02:00Z INFO stored upload as 1a2b3c4d.tmp
    2026-03-01T10:03:00Z WARN found banner-defaced on page
    2026-03-01T10:04:00Z DEBUG took lock old-deadbeefy from the pool
    2026-03-01T12:00:00Z INFO finished job-bdaefafe
    2026-03-01T12:01:00Z INFO finished job_BDAEFAFECC
    2026-03-01T12:02:00Z trace:bdaefafe span closed
    2026-03-01T12:03:00Z INFO stored upload as bdaefafe.tmp\n
    """

  with_log(log, () => {
    expect run_command("{once} --learn 1h") == CommandResult {}
    expect listing() == """
      9 lines, 5 templates
      #1 x3 <#> INFO finished <#>
          2026-03-01T12:01:00Z INFO finished job_BDAEFAFECC
      #2 x2 <#> trace:<#> span closed
          2026-03-01T12:02:00Z trace:bdaefafe span closed
      #3 x2 <#> INFO stored upload as <#>.tmp
          2026-03-01T12:03:00Z INFO stored upload as bdaefafe.tmp
      #4 x1 <#> WARN found banner-defaced on page
          2026-03-01T10:03:00Z WARN found banner-defaced on page
      #5 x1 <#> DEBUG took lock old-deadbeefy from the pool
          2026-03-01T10:04:00Z DEBUG took lock old-deadbeefy from the pool\n
      """
  })
}
