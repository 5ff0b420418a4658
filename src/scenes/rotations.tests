// Each line is counted once, whatever is done to the files.
import io
import sim
import server/scenarios {
  CommandResult, becomes_true, main_host, run_command, start_command, wait, write_file,
}
import ./machine {
  append, copy_and_truncate, counts, counts_after_run, following, just_now, listing, once, rename,
  rename_log, saved_digests, spaced, timed, with_log,
}

with scenarios

test "rotated files are read oldest first, but a copy and a compressed one aren't" {
  with_log("2026-03-01T09:30:00Z INFO job 3 done\n", () => {
    job_2 = "2026-03-01T09:20:00Z INFO job 2 done\n"
    write_file("logs/app.log.2", "{job_2}2026-03-01T09:21:00Z mail queue flushed\n")
    write_file("logs/app.log.3", job_2)
    write_file("logs/app.log-20260301", "2026-03-01T09:10:00Z cache warmed\n")
    write_file("logs/app.log.old", "2026-03-01T09:00:00Z INFO job 1 done\n")
    write_file("logs/app.log.4.gz", "2026-03-01T08:00:00Z this one is compressed\n")
    expect run_command(once) == CommandResult {}
    expect listing() == """
      5 lines, 3 templates
      #1 x3 <#> INFO job <#> done
          2026-03-01T09:30:00Z INFO job 3 done
      #2 x1 <#> cache warmed
          2026-03-01T09:10:00Z cache warmed
      #3 x1 <#> mail queue flushed
          2026-03-01T09:21:00Z mail queue flushed\n
      """
  })
}

test "dated files are read with the log, and other files beside it aren't" {
  with_log("2026-03-02T00:03:00Z INFO job 4 done\n", () => {
    for (name, contents) in [
      (
        "app.2026-03-01.log",
        "2026-03-01T23:50:00Z INFO job 1 done\n2026-03-01T23:55:00Z FATAL disk corrupt\n",
      ),
      ("app-2026-03-02.0.log", "2026-03-02T00:01:00Z INFO job 2 done\n"),
      (
        "app_20260302T0002.log",
        "2026-03-02T00:02:00Z INFO job 3 done\n2026-03-02T00:02:30Z cache warmed\n",
      ),
      ("app-2.log", "2026-03-02T00:00:01Z second worker ready\n"),
      ("app.error.log", "2026-03-02T00:00:02Z ERROR in another log\n"),
      ("app-20261340.log", "2026-03-02T00:00:03Z no such date\n"),
      ("app.2026-02-28.log.gz", "2026-03-02T00:00:04Z compressed\n"),
      ("apple.2026-03-01.log", "2026-03-02T00:00:05Z another program entirely\n"),
    ] {
      write_file("logs/{name}", contents)
    }

    others = """
      #2 x1 <#> FATAL disk corrupt
          2026-03-01T23:55:00Z FATAL disk corrupt
      #3 x1 <#> cache warmed
          2026-03-02T00:02:30Z cache warmed\n
      """

    expect run_command(once) == CommandResult {}
    expect listing() == """
      6 lines, 3 templates
      #1 x4 <#> INFO job <#> done
          2026-03-02T00:03:00Z INFO job 4 done
      {others}
      """

    write_file("logs/app.2026-03-02.log", "2026-03-02T00:04:00Z INFO job 5 done\n")
    expect run_command(once) == CommandResult {}
    expect listing() == """
      7 lines, 3 templates
      #1 x5 <#> INFO job <#> done
          2026-03-02T00:04:00Z INFO job 5 done
      {others}
      """
  })
}

test "a file that was written and rotated to a dated name between two runs isn't missed" {
  with_log(timed(spaced(120, 1m), ["heartbeat"]), () => {
    expect run_command("{once} --learn 1h") == CommandResult {}
    rename("logs/app.log", "logs/app.2027-01-04.0.log")
    write_file(
      "logs/app.2027-01-04.1.log",
      timed(spaced(120, 1m, from: 2h), ["heartbeat"]) + timed([4h], ["FATAL disk corrupt"]),
    )
    write_file("logs/app.log", timed(spaced(120, 1m, from: 4h), ["heartbeat"]))
    expect run_command("{once} --learn 1h").stdout.contains(": 1 new\nNEW   #2 <#> FATAL disk")
    expect counts() == "x360 <#> heartbeat, x1 <#> FATAL disk corrupt"
  })
}

test "a running follower sees a late line in a dated file at once" {
  with_log("", () => {
    process = start_command("{following} --learn 0s --every 0s")
    wait(1s)
    append("late\n", to: "app.2027-03-01.log")
    expect becomes_true(1s, () => process.stdout().contains("NEW   #1 late"))
  })
}

test "logrotate may act between any two of the follower's file operations" {
  with_log("one\n", () => {
    expect counts_after_run() == "x1 one"
    append("two\n")
    style = each("rename", "copytruncate", "truncate after an earlier copy")
    if style == "truncate after an earlier copy" { write_file("logs/app.log.1", "one\ntwo\n") }

    last_operation = 70
    operation = each(1..=last_operation)
    (result, rotation) = sim.pause_at_file_operation(
      operation,
      1m,
      () => run_command(once),
      _ => {
        if style == "rename" { rename("logs/app.log", "logs/app.log.1") }
        main_host().run_function(() => {
          if style == "copytruncate" { io.copy_file("logs/app.log", "logs/app.log.1") }
          log = io.open_to_write("logs/app.log")
          log.resize(0)
          log.add("three\nfour\n")
        })
      },
    )

    if operation == last_operation { expect rotation is none }  // So no operation was left out.
    expect result == CommandResult {}
    rest = if rotation is none { "" } else { ", x1 three, x1 four" }
    expect counts_after_run() == "x1 one, x1 two{rest}"
  })
}

type Incident = new_shape | old_shape | rename | copy_and_truncate | pause | crash | stop
type Incidents = List<Incident> where it.size <= 12

test "through rotations and crashes, each line is counted once and each shape is in one digest" (
  incidents: Incidents,
) {
  with_log("", () => {
    command = "{following} --learn 0s --every 3s"
    var process = start_command(command), written = List<Text>(), rotations = 0
    wait(1s)
    for incident in incidents + [:new_shape] {
      if incident is :rename | :copy_and_truncate { rotations += 1 }
      match incident {
        :new_shape | :old_shape => {
          message = if incident is :old_shape { "x" } else { "x".repeat(written.size + 2) }
          append(just_now(message))
          written.push(message)
        }
        :rename => rename_log("app.log.{rotations}")
        :copy_and_truncate => copy_and_truncate("app.log.{rotations}")
        :pause => wait(4s)
        :crash | :stop => {
          process.signal(if incident is :crash { :kill } else { :term })
          _ = process.wait_for_exit(1m)
          process = start_command(command)
        }
      }

      wait(300ms)
    }

    wait(20s)
    shapes = Set.of(written).keys()
    expect counts()
      == shapes.map(shape => "x{written.count(other => other == shape)} <#> {shape}").join(", ")
    reported = saved_digests().join("")
    expect reported.count("NEW ") == shapes.size
    for at, shape in shapes { expect reported.contains("NEW   #{at + 1} <#> {shape}\n") }
  })
}

// As rsync does, this writes the file under another name and then renames it.
fn mirror(name: Str, first: Int, last: Int) {
  lines = timed(spaced(last - first + 1, 1s, from: 1s * first), ["INFO served request 7"])
  main_host().run_function(() => io.save("logs/{name}", lines))
}

test "each line of a mirrored rotation is counted once, whichever file arrives first" {
  with_log("", () => {
    mirror("app.log", 1, 1000)
    follower = if each(true, false) { some(start_command(following)) } else { none }
    longer = ("app.log", 1, 1100)
    rotated = ("app.log.1", 1, 1200)
    new = ("app.log", 1201, 1210)
    arrivals = each([longer, rotated, new], [longer, new, rotated])
    for (name, first, last) in arrivals {
      wait(1s)
      if follower is none { expect run_command(once).exit_code == 0 }
      mirror(name, first, last)
    }

    wait(10m)
    if follower is none { expect run_command(once).exit_code == 0 }
    expect listing().starts_with("1,210 lines")
  })
}

test "a dated file that's replaced by a longer version only adds its new lines" {
  with_log("", () => {
    mirror("app.2027-01-04.log", 1, 1000)
    process = start_command(following)
    wait(1s)
    mirror("app.2027-01-04.log", 1, 1001)
    wait(10m)
    expect listing().starts_with("1,001 lines") and process.stderr() == ""
  })
}
