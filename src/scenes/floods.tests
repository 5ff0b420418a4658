// A flood goes by the lines' own times, in whatever order they come.
import server/scenarios { CommandResult, run_command, write_file }
import ../helpers { monday, stamp }
import ./machine { append, counts, details, once, rename, spaced, timed, with_log }

with scenarios

test "a backlog is no flood, but a flood in it is found" {
  steady = List.filled_by(600, at => "{stamp(20s * at)} served page {at}\n").join("")
  with_log(steady, () => {
    expect run_command("{once} --learn 10m --quiet 1h") == CommandResult {}
    append("served page 1\n".repeat(100) + "{stamp(4h)} served page 2\n".repeat(70))
    append("{stamp(4h + 1m)} served page 3\n")
    expect run_command("{once} --learn 10m --quiet 1h").stdout == """
      Digest 1, 2027-03-01 09:00 +0000: 1 new, 1 flooding
      NEW   #2 served page <#>
            100 lines
            > served page 1
      FLOOD #1 <#> served page <#>
            70 lines in the minute from 2027-01-04 04:00, usually up to 3
            > 2027-01-04 04:00:00 served page 2\n\n
      """
  })
}

test "a backlog is no flood when its messages all mention the same time" {
  mention = each(`"message":"closing batch [2027-01-04 00:00:00]"`, `"date":"2027-01-04T00:00:00Z"`)
  steady = List.filled_by(100, at => "\{{mention},\"time\":\"{monday + 1h * at}\"}\n").join("")
  with_log(steady, () => {
    expect run_command("{once} --learn 0s").stdout.contains(": 1 new\n")
  })
}

test "--flood sets the smallest flood" {
  with_log("{stamp(0s)} retrying\n".repeat(3) + "{stamp(0s)} waiting\n".repeat(2), () => {
    digest = run_command("{once} --learn 0s --flood 3").stdout
    expect digest.contains(": 2 new, 1 flooding\n")
    expect digest.contains("3 lines in the minute from 2027-01-04 00:00, with no usual rate yet")
  })
}

const once_for_floods = "{once} --learn 5m --flood 5 --quiet 24h"
const retry = "WARN retrying query <n>"

test "late lines are a flood if they're at most 10 minutes behind, even after a restart" {
  with_log(timed([0m, 30m], [retry]), () => {
    late = timed(spaced(6, 1s, from: 20m), [retry])
    before_restart = late.lines()[..each(0, 3)].map(line => "{line}\n").join("")
    append(before_restart)
    expect run_command(once_for_floods) == CommandResult {}
    append(late[before_restart.size..])
    expect run_command(once_for_floods).stdout == """
      Digest 1, 2027-03-01 09:00 +0000: 1 flooding
      FLOOD #1 <#> WARN retrying query <#>
            6 lines in the minute from 2027-01-04 00:20, usually up to 1
            > 2027-01-04 00:20:05Z WARN retrying query 6\n\n
      """
  })
}

test "lines that are further behind, or spread over several minutes, are counted but no flood" {
  interleaved = List.filled_by(12, at => 27m + 1m * (at % 3) + 1s * (at / 3))
  late = if each(false, true) { interleaved } else { spaced(6, 1s, from: 19m + 50s) }
  with_log(timed([0m, 30m] + late, [retry]), () => {
    expect run_command(once_for_floods) == CommandResult {}
    expect counts() == "x{2 + late.size} <#> WARN retrying query <#>"
  })
}

test "late lines count toward the usual rate" {
  with_log(timed([0m, 2m, 10s, 20s, 30s, 40s] + spaced(6, 1s, from: 30m), [retry]), () => {
    expect run_command(once_for_floods) == CommandResult {}
  })
}

test "a flood from a writer that's two minutes behind is reported, once" {
  with_log(timed(spaced(60, 30s), [retry]), () => {
    var digests = ""
    for minute in 30..40 {
      now = 1m * minute
      append(timed([now, now + 30s] + List.filled(1200, now - 2m), [retry]))
      digests.add(run_command("{once} --learn 10m").stdout)
    }

    expect digests.count("FLOOD") == 1
      and digests.contains("1,202 lines in the minute from 2027-01-04 00:28, usually up to 2\n")
  })
}

test "one line that's stamped ahead doesn't hide the flood after it" {
  with_log(timed([0m, 34m] + spaced(3000, 50ms, from: 30m), [retry]), () => {
    expect run_command(once_for_floods).stdout
      .contains("1,200 lines in the minute from 2027-01-04 00:30, usually up to 1\n")
  })
}

test "a late line in the old file neither hides a flood nor makes a silence" {
  served = "INFO served request 7"
  with_log(timed(spaced(2 * 360, 10s), [served]), () => {
    expect run_command("{once} --learn 1h") == CommandResult {}
    rename("logs/app.log", "logs/app.log.1")
    flood = List.filled(1000, 2h + 10m + 50s)
    times = spaced(66, 10s, from: 2h) + flood + spaced(294, 10s, from: 2h + 11m)
    write_file("logs/app.log", timed(times, [served]))
    append(timed([2h + 40m], [served]), to: "app.log.1")
    expect details(run_command("{once} --learn 1h").stdout)
      == ["1,006 lines in the minute from 2027-01-04 02:10, usually up to 6"]
  })
}
