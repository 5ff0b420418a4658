// A routine message is called quiet if it stops, and not otherwise.
import server/scenarios {
  CommandResult, becomes_true, consistently, run_command, start_command, wait, write_file,
}
import ../helpers { stamp }
import ./machine {
  append, copy_and_truncate, details, following, just_now, listing, once, rename, rename_log,
  saved_digests, spaced, timed, with_log,
}

with scenarios

test "a routine message that stops in a backlog is reported, and the backlog's age isn't" {
  var log = ""
  for minute in 0..200 {
    log.add("{stamp(1m * minute)} served page {minute}\n")
    if minute <= 100 or minute >= 130 { log.add("{stamp(1m * minute)} mail sent\n") }
    if minute <= 150 { log.add("{stamp(1m * minute)} heartbeat\n") }
  }

  with_log(log, () => {
    expect run_command("{once} --learn 1h").stdout == """
      Digest 1, 2027-03-01 09:00 +0000: 2 quiet
      QUIET #2 <#> mail sent
            none for 30m from 2027-01-04 01:40 and then it came back, usually at least every 1m
            > 2027-01-04 01:40:00 mail sent
      QUIET #3 <#> heartbeat
            none for 49m from 2027-01-04 02:30 so far, usually at least every 1m
            > 2027-01-04 02:30:00 heartbeat\n\n
      """
  })
}

test "a running follower reports a new shape at once, and a log that has stopped" {
  with_log("", () => {
    process = start_command("{following} --learn 1m --every 0s --quiet 30s")
    for _ in 0..20 {
      append(just_now("heartbeat"))
      wait(5s)
    }

    expect process.stdout() == ""
    rename("logs/app.log", "logs/app.log.1")
    append(just_now("out of memory"))
    expect becomes_true(1s, () => process.stdout().contains("NEW   #2 <#> out of memory"))
    expect consistently(20s, () => not process.stdout().contains("QUIET"))
    expect becomes_true(15s, () => process.stdout().contains("QUIET #1 <#> heartbeat"))
    expect consistently(1m, () => saved_digests().size == 2) and process.stderr() == ""
  })
}

test "a message that stopped while the follower wasn't running is quiet at its next run" {
  with_log("", () => {
    for _ in 0..20 {
      append(just_now("heartbeat"))
      wait(5s)
    }

    wait(1h)
    expect run_command("{once} --learn 1m").stdout.contains("1 quiet\nQUIET #1 <#> heartbeat")
  })
}

test "a message that keeps coming isn't quiet, though its writer's clock is behind" {
  with_log("", () => {
    process = start_command("{following} --learn 1m --every 0s --quiet 30s")
    for _ in 0..20 {
      append(just_now("served"))
      append("{Clock.now() - 1h} mailed\n")
      wait(5s)
    }

    expect process.stdout() == ""
    expect becomes_true(40s, () => process.stdout().contains("QUIET #2 <#> mailed"))
  })
}

// README.md gives this as a limit.
test "in a backlog, a writer that's behind is called quiet if a line that's on time comes last" {
  var log = ""
  for minute in 0..=30 * 60 {
    log.add(timed([1m * minute], ["mail sent"]))
    if minute % 60 == 0 {
      log.add(timed([1m * minute + 1h], ["hourly report written"]))
    }
  }

  with_log(log, () => {
    expect run_command(once).stdout.contains(": 1 quiet\nQUIET #1 <#> mail sent\n")
  })
}

test "a rotated file that was written to late doesn't leave a silence in its place" {
  hours = List.filled_by(4, hour => timed(spaced(60, 1m, from: 1h * hour), ["heartbeat"]))
  with_log(hours[3], () => {
    for (name, hour) in [("app.log.3", 0), ("app.log.1", 2), ("app.log.2", 1)] {
      wait(1s)
      append(hours[hour], to: name)
    }

    wait(1s)
    append(timed([4h], ["heartbeat"]))
    expect run_command("{once} --learn 30m") == CommandResult {}
  })
}

test "a late line in the old file makes no silence on a first run" {
  request = "INFO served request <n>"
  with_log(timed(spaced(12, 5m, from: 2h), [request]), () => {
    write_file("logs/app.log.1", timed(spaced(24, 5m) + [2h + 42m], [request]))
    expect run_command("{once} --learn 1h") == CommandResult {}
    expect listing() == """
      37 lines, 1 template
      #1 x37 <#> INFO served request <#>
          2027-01-04 02:55:00Z INFO served request 12\n
      """
  })
}

fn beat(times: Size) {
  for _ in 0..times {
    wait(1s)
    append(just_now("INFO heartbeat ok"))
  }
}

const once_for_silences = "{once} --learn 20s --quiet 5s"

test "an application that died is called quiet, after copytruncate or a line with no time" {
  with_log("", () => {
    beat(30)
    expect run_command(once_for_silences) == CommandResult {}
    beat(3)
    wait(19s)
    if each(true, false) {
      copy_and_truncate("app.log.1")
    } else {
      wait(1s)
      append("Killed\n")
    }

    wait(1s)
    expect run_command(once_for_silences).stdout.contains("heartbeat ok\n      none for 2")
  })
}

type Happening = beats | untimed_line | untimed_line_in_old_file | rotation | run
type Happenings = List<Happening> where it.size <= 5

test "a silence is reported once and at its real length, whatever else is done to the files" (
  while_alive: Happenings,
  once_dead: Happenings,
  copies: Bool,
) {
  with_log("", () => {
    beat(12)
    command = "{once} --learn 10s --quiet 30s"
    expect run_command(command) == CommandResult {}
    var rotations = 0, last_beat = Clock.now()
    for at, happening in while_alive + [:beats] + once_dead {
      is_alive = at <= while_alive.size
      wait(if at == while_alive.size + 1 { 5m } else { 1s })
      match happening {
        :beats => if is_alive {
          beat(2)
          last_beat = Clock.now()
        }
        :untimed_line => {
          wait(1s)
          append("Killed\n")
        }
        :untimed_line_in_old_file => if rotations > 0 {
          wait(1s)
          append("Killed\n", to: "app.log.{rotations}")
        }
        :rotation => {
          rotations += 1
          if copies {
            copy_and_truncate("app.log.{rotations}")
          } else {
            rename_log("app.log.{rotations}")
          }
        }
        :run => if is_alive { expect not run_command(command).stdout.contains("QUIET") }
      }
    }

    wait(last_beat + 10m - Clock.now())
    expect details(run_command(command).stdout).filter(row => row.starts_with("none for")) is [row]
      and (row.starts_with("none for 10m") or row.starts_with("none for 9m59s"))
  })
}

test "copytruncate doesn't make a silence for a writer that's far behind and keeps going" {
  with_log("", () => {
    command = "{once} --learn 10s --quiet 5s"
    append(just_now("began"))
    expect run_command(command) == CommandResult {}
    wait(1s)
    append(just_now("began"))
    for _ in 0..20 {
      line = "{Clock.now() - 1h} mailed\n"
      wait(1s)
      append(line)
    }

    copy_and_truncate("app.log.1")
    expect not run_command(command).stdout.contains("QUIET")
    wait(10s)
    expect run_command(command).stdout.contains("QUIET #2 <#> mailed")
  })
}

test "whatever fails in the run after copytruncate, the silence is in one digest" {
  with_log("", () => {
    beat(30)
    expect run_command(once_for_silences) == CommandResult {}
    beat(3)
    wait(1h)
    copy_and_truncate("app.log.1")
    _ = simulate(() => run_command(once_for_silences))

    expect run_command(once_for_silences).exit_code == 0

    // Its length goes by our clock, which may have jumped.
    expect saved_digests() is [digest] and digest.contains(" from 2027-03-01 09:00 so far")
  })
}
