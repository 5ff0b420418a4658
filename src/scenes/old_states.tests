// A state that an older release saved still opens, and goes on with no false news.
import io
import server/scenarios {
  CommandResult, main_host, read_file_bytes, run_command, start_command, wait,
}
import ./machine {
  append, counts, details, following, list_values, listing, once, rename, run_drop, spaced, timed,
  with_log,
}

with scenarios

fn restore(state: [u8]) {
  main_host().run_function(() => {
    io.make_private_folders("state")
    io.save("state/state", state)
  })
}

// A release that didn't read dated files saved this. It had counted "job 10" to "job 50", each of
// which was the whole log in its turn, and it only remembers the last 33.
const rotated_state: [u8] = embed "../golden/rotated.state"

test "no dated file that an older release counted is counted again, and later ones are read" {
  with_log("job 50\n", () => {
    // Each file makes many more faults to try, so that run only has one of each kind.
    trouble = each("nothing", "faults", "out of reach")
    jobs: List<Int> = if trouble == "faults" {
      [10, 48, 49]
    } else {
      List.filled_by(40, at => 10 + at)
    }

    for job in jobs {
      wait(1s)
      append("job {job}\n", to: "app.2027-01-04.{job}.log")
    }

    wait(1s)
    restore(rotated_state)
    wait(1s)
    append("late\n", to: "app.2027-01-04.49.log")
    wait(1s)
    append("between\n", to: "app.2027-01-05.log")
    wait(1s)
    match trouble {
      "faults" => _ = simulate(() => run_command(once))
      "out of reach" => {
        rename("logs/app.2027-01-04.10.log", "away")
        expect run_command(once).exit_code == 0
        rename("away", "logs/app.2027-01-04.10.log")
      }
      else => {}
    }

    expect run_command(once).exit_code == 0
    expect counts() == "x41 job <#>, x1 late, x1 between"
    wait(1s)
    append("late\n", to: "app.2027-01-04.10.log")
    expect run_command(once).exit_code == 0
    expect counts() == "x41 job <#>, x2 late, x1 between"
  })
}

test "a drop in an older release's state doesn't hide a dated file that was written since" {
  with_log("job 50\n", () => {
    wait(1s)
    append("job 10\n", to: "app.2027-01-04.10.log")
    wait(1s)
    restore(rotated_state)
    wait(1s)
    append("between\n", to: "app.2027-01-05.log")
    wait(1s)
    expect run_drop("1").exit_code == 0
    expect run_command(once).exit_code == 0
    expect counts() == "x1 between" and listing().contains("\n41 in dropped templates\n")
  })
}

// A release that only kept each template's latest minute saved this. It had read one line at 00:00,
// reported a flood of 6 at 00:30, and read 4 lines at 00:45.
const flooded_state: [u8] = embed "../golden/flooded.state"

test "an older release's latest minute, usual rate and reported flood are kept" {
  (at, lines, flood) = each(
    (45m, 1, ""),
    (45m, 2, "6 lines in the minute from 2027-01-04 00:45, usually up to 1"),
    (41m, 6, "6 lines in the minute from 2027-01-04 00:41, usually up to 1"),
    (40m, 30, ""),
  )

  times = [0m] + List.filled(6, 30m) + List.filled(4, 45m) + List.filled(lines, at)
  with_log(timed(times, ["retrying"]), () => {
    restore(flooded_state)
    digest = run_command("{once} --learn 5m --flood 5 --quiet 24h").stdout
    expect (digest.lines().get(2) else "").trim() == flood
    expect counts() == "x{11 + lines} <#> retrying"
  })
}

// A release with no index saved this, once it had read and reported these searches.
const searched_state: [u8] = embed "../golden/searched.state"

test "an older release's templates are all found and widened, and none is new" {
  letters = "a b c d e f g h i j k l m n o p q r s t".words().list()
  searches =
    letters.map(letter => "search for {letter} {letter} {letter}\n").join("") + "search for s s z\n"
  with_log("{searches}{searches}search for t y t\n", () => {
    restore(searched_state)
    digest = """
      Digest 2, 2027-03-01 09:00 +0000: 1 changed
      VALUE #20 search for t <*> t
            1 line with y, before only t
            > search for t y t\n\n
      """

    expect run_command("{once} --learn 0s") == CommandResult { stdout: digest }
    expect counts()
      == letters[..18].map(letter => "x2 search for {letter} {letter} {letter}, ").join("")
        + "x4 search for s s <*>, x3 search for t <*> t"
  })
}

// A release that didn't count values saved this, once it had read these lines.
const widened_state: [u8] = embed "../golden/widened.state"

const widened_log = """
  2027-01-04 00:00:00Z replica database link is up
  2027-01-04 00:00:00Z replica database link is down
  2027-01-04 00:00:00Z probe status=200
  2027-01-04 00:00:00Z the night shift belongs to ann
  2027-01-04 01:00:00Z the night shift belongs to ann\n
  """

test "an older release's blanks are free, and its templates learn statuses for one more period" {
  later = """
    2027-01-04 01:01:00Z replica database link is slow
    2027-01-04 01:02:00Z probe status=404
    2027-01-04 01:03:00Z the night shift belongs to bob
    2027-01-04 01:04:00Z sync status=200
    2027-01-04 01:05:00Z sync status=409
    2027-01-04 01:09:59Z probe status=503
    2027-01-04 01:10:01Z probe status=500
    2027-01-04 01:10:02Z probe status=503\n
    """

  with_log(widened_log, () => {
    restore(widened_state)
    expect run_command(list_values).stdout
      == "#1 <#> replica database link is <*>\n    blank 1 free\n"
    expect read_file_bytes("state/state") == widened_state

    // A restart neither ends that period nor begins it again.
    before_restart = later.lines()[..each(0, 2, 6)].map(line => "{line}\n").join("")
    var said = List<Text>()
    for text in [before_restart[..], later[before_restart.size..]] {
      if text.is_empty() { continue }
      append(text)
      said.append(details(run_command("{once} --learn 10m").stdout))
    }

    expect said.sorted() == [
      "1 line since 2027-01-04 01:03 with bob, before only ann",
      "1 line since 2027-01-04 01:05 with status 409, before only 200",
      "1 line since 2027-01-04 01:10 with status 500, before only 404 503",
      "2 lines since 2027-01-04 01:04",
    ]
    expect run_command(list_values).stdout == """
      #1 <#> replica database link is <*>
          blank 1 free
      #2 <#> probe status=<#>
          status x1 404
          status x2 503
          status x1 500
      #3 <#> the night shift belongs to <*>
          blank 1 x2 ann
          blank 1 x1 bob
      #4 <#> sync status=<#>
          status x1 200
          status x1 409\n
      """
  })
}

test "a status that was waiting is still reported if a longer --learn begins the wait again" {
  with_log(widened_log, () => {
    restore(widened_state)
    append(timed([1h + 1m], ["probe status=200"]))
    process = start_command("{following} --learn 10m --every 1h")
    wait(1s)
    append(timed([1h + 20m], ["probe status=500"]))
    wait(1s)
    process.signal(:term)
    expect process.wait_for_exit(1s) == 143
    append(timed([1h + 21m], ["probe status=500", "probe status=404"]))
    expect details(run_command("{once} --learn 30m").stdout)
      == ["2 lines since 2027-01-04 01:20 with status 500, before only 200"]
  })
}

// A release that didn't mask job-bdaefafe saved this, once it had read `unmasked_log()`. The last
// line's NEW was waiting for a digest.
const unmasked_state: [u8] = embed "../golden/unmasked.state"

const unmasked_messages: List<Text> = [
  "INFO finished job-bdaefafe",
  "INFO stored upload as bdaefafe.tmp",
  "INFO stored upload as notes",
  "INFO stored upload as cafebabe.tmp",
  "lost failed-deadbeef",
  "trace:1a2b3c4d closed",
]

const nodes_alive: List<Text> = ["node-deadbeef alive", "node-7 alive"]

fn unmasked_log() -> Text {
  timed([0m], unmasked_messages)
    + timed(spaced(21, 1m), nodes_alive)
    + timed([20m], ["trace:bdaefafe closed"])
}

test "what an older release saw unmasked keeps its template, and is no news with any identifier" {
  with_log(unmasked_log(), () => {
    restore(unmasked_state)
    append(timed([21m], nodes_alive))
    if each(false, true) { expect run_command("{once} --learn 10m") == CommandResult {} }
    append(
      timed(spaced(29, 1m, from: 22m), nodes_alive) + timed(
        [50m],
        unmasked_messages + [
          "trace:bdaefafe closed",
          "INFO finished job-7",
          "INFO finished job-facefeed",
          "INFO stored upload as 7.tmp",
          "lost failed-7",
          "trace:facefeed closed",
        ],
      )
    )
    expect run_command("{once} --learn 10m") == CommandResult {}
    expect counts()
      == "x4 <#> INFO finished <#>, x7 <#> INFO stored upload as <*>, "
        + "x3 <#> lost <#>, x3 <#> trace:<#> closed, x51 <#> <#> alive, x51 <#> <#> alive, "
        + "x2 <#> trace:<#> closed"
    expect run_command(list_values).stdout.ends_with("blank 1 x5 <#>.tmp\n    blank 1 x2 notes\n")
  })
}
