// The words in blanks and the statuses are counted, and a new one is reported once.
import server/scenarios {
  CommandResult, read_file_bytes, run_command, start_command, wait, write_file,
}
import ../helpers { stamp }
import ./machine {
  append, counts_after_run, following, just_now, list_values, once, saved_digests, with_log,
}

with scenarios

test "values fails as templates does, and changes nothing" {
  with_log("one\n", () => {
    expect run_command("values").exit_code == 2
    expect run_command(list_values)
      == CommandResult { exit_code: 1, stderr: "unseen: nothing has been saved in state\n" }
    expect counts_after_run() == "x1 one"
    saved = read_file_bytes("state/state")
    expect run_command(list_values) == CommandResult {}
    expect read_file_bytes("state/state") == saved
    write_file("state/state", "damaged")
    expect run_command(list_values)
      == CommandResult { exit_code: 1, stderr: "unseen: the state in state is damaged\n" }
  })
}

test "statuses are listed in the order that they came, however many there are" {
  log = """
    2026-03-01T00:00:00Z "GET /orders HTTP/1.1" 404 512
    2026-03-01T00:00:01Z "GET /orders HTTP/2" 200 512
    2026-03-01T00:00:02Z "GET /orders HTTP/1.1" 200 512
    2026-03-01T00:00:03Z "GET /orders HTTP/1.1" 201 512
    2026-03-01T00:00:04Z "GET /orders HTTP/1.1" 204 512
    2026-03-01T00:00:05Z "GET /orders HTTP/1.1" 301 512
    2026-03-01T00:00:06Z "GET /orders HTTP/1.1" 302 512
    2026-03-01T00:00:07Z "GET /orders HTTP/1.1" 304 512
    2026-03-01T00:00:08Z "GET /orders HTTP/1.1" 401 512
    2026-03-01T00:00:09Z "GET /orders HTTP/1.0" 500 512
    2026-03-01T00:01:00Z upload status=100
    2026-03-01T00:01:01Z upload status=599
    2026-03-01T00:01:02Z upload status=600
    2026-03-01T00:01:03Z upload status=099
    2026-03-01T00:01:04Z upload status=2000
    2026-03-01T00:01:05Z upload status=200ms
    2026-03-01T00:02:00Z \{"status": "503"}
    2026-03-01T00:02:01Z \{"status":"200"}
    2026-03-01T00:03:00Z proxied upstream_status=502 status=200
    2026-03-01T00:04:00Z waited 500 seconds\n
    """

  with_log(log, () => {
    expect run_command(once) == CommandResult {}
    expect run_command(list_values).stdout == """
      #1 <#> "GET /orders HTTP/<#>" <#> <#>
          status x1 404
          status x2 200
          status x1 201
          status x1 204
          status x1 301
          status x1 302
          status x1 304
          status x1 401
          status x1 500
      #2 <#> upload status=<#>
          status x1 100
          status x1 599
      #3 <#> \{"status": "<#>"}
          status x1 503
          status x1 200
      #4 <#> proxied upstream_status=<#> status=<#>
          status x1 502\n
      """
  })
}

test "each blank's words are counted as masked, from before it was a blank and across runs" {
  log = """
    2026-03-01T00:00:00Z replica database link is up
    2026-03-01T00:00:30Z replica database link is up
    2026-03-01T00:01:00Z cache warmed
    2026-03-01T00:01:10Z sshd[4]: Accepted publickey for deploy from 10.0.0.1 port 22
    2026-03-01T00:01:20Z replica database link is down\n
    """

  later = """
    2026-03-01T00:02:00Z sshd[5]: Accepted publickey for root from 10.0.0.2 port 22
    2026-03-01T00:02:10Z replica database link is up
    2026-03-01T00:02:20Z sshd[6]: Accepted password for root from 203.0.113.9 port 22
    2026-03-01T00:02:30Z sshd[7]: Accepted publickey for ci7 from 10.0.0.3 port 22
    2026-03-01T00:02:40Z sshd[8]: Accepted publickey for ci8 from 10.0.0.3 port 22
    2026-03-01T00:02:50Z replica database link is not\n
    """

  with_log(log, () => {
    expect run_command(once) == CommandResult {}
    write_file("logs/app.2026-03-01.log", later)
    expect run_command(once) == CommandResult {}
    expect run_command(list_values).stdout == """
      #1 <#> replica database link is <*>
          blank 1 x3 up
          blank 1 x1 down
      #3 <#> sshd[<#>]: Accepted <*> for <*> from <#> port <#>
          blank 1 x4 publickey
          blank 1 x1 password
          blank 2 x1 deploy
          blank 2 x2 root
          blank 2 x2 <#>\n
      """
  })
}

test "a blank goes free at its ninth word or if it's one of many, and known values aren't news" {
  log = """
    2026-03-01T00:00:00Z session opened for user ann
    2026-03-01T00:00:01Z session opened for user bob
    2026-03-01T00:00:02Z session opened for user cyd
    2026-03-01T00:00:03Z session opened for user dan
    2026-03-01T00:00:04Z session opened for user eve
    2026-03-01T00:00:05Z session opened for user fay
    2026-03-01T00:00:06Z session opened for user gus
    2026-03-01T00:00:07Z session opened for user hal
    2026-03-01T00:00:08Z session opened for user ivy
    2026-03-01T00:01:00Z the night shift belongs to ann
    2026-03-01T00:01:01Z the night shift belongs to bob
    2026-03-01T00:01:02Z the night shift belongs to cyd
    2026-03-01T00:01:03Z the night shift belongs to dan
    2026-03-01T00:01:04Z the night shift belongs to eve
    2026-03-01T00:01:05Z the night shift belongs to fay
    2026-03-01T00:01:06Z the night shift belongs to gus
    2026-03-01T00:01:07Z the night shift belongs to hal
    2026-03-01T00:02:00Z ann logged out
    2026-03-01T00:02:01Z bob logged out
    2026-03-01T00:02:02Z cyd logged out
    2026-03-01T00:02:03Z dan logged out
    2026-03-01T00:02:04Z eve logged out
    2026-03-01T00:02:05Z fay logged out
    2026-03-01T00:02:06Z gus logged out
    2026-03-01T00:02:07Z hal logged out
    2026-03-01T00:02:08Z ivy logged out
    2026-03-01T00:03:00Z probe status=200
    2026-03-01T00:03:01Z probe status=503
    2026-03-01T00:03:02Z sync status=0
    2026-03-01T00:30:00Z session opened for user zoe
    2026-03-01T00:30:01Z the night shift belongs to bob
    2026-03-01T00:30:02Z zoe logged out
    2026-03-01T00:30:03Z probe status=503
    2026-03-01T00:30:04Z sync status=200\n
    """

  with_log(log, () => {
    expect run_command("{once} --learn 5m --quiet 24h") == CommandResult {}
    expect run_command(list_values).stdout == """
      #1 <#> session opened for user <*>
          blank 1 free
      #2 <#> the night shift belongs to <*>
          blank 1 x1 ann
          blank 1 x2 bob
          blank 1 x1 cyd
          blank 1 x1 dan
          blank 1 x1 eve
          blank 1 x1 fay
          blank 1 x1 gus
          blank 1 x1 hal
      #10 <#> <*> logged out
          blank 1 free
      #11 <#> probe status=<#>
          status x1 200
          status x2 503
      #12 <#> sync status=<#>
          status x1 200\n
      """
  })
}

const link_and_orders = """
  2027-01-05T09:00:00Z replica database link is up
  2027-01-05T09:00:01Z GET /orders status=200
  2027-01-05T09:00:02Z GET /orders status=404
  2027-01-07T09:12:40Z replica database link is down
  2027-01-07T09:14:02Z GET /orders status=500
  2027-01-07T09:15:02Z GET /orders status=500\n
  """

const changed_digest = """
  Digest 1, 2027-03-01 09:00 +0000: 2 changed
  VALUE #2 <#> GET /orders status=<#>
        2 lines since 2027-01-07 09:14 with status 500, before only 200 404
        > 2027-01-07T09:14:02Z GET /orders status=500
  VALUE #1 <#> replica database link is <*>
        1 line since 2027-01-07 09:12 with down, before only up
        > 2027-01-07T09:12:40Z replica database link is down\n\n
  """

test "a new word and a new status are printed and saved, once" {
  with_log(link_and_orders, () => {
    expect run_command(once) == CommandResult { stdout: changed_digest }
    append(link_and_orders)
    expect run_command(once) == CommandResult {}
    expect saved_digests() == [changed_digest]
  })
}

test "whatever fails, each new value is in one digest" {
  with_log(link_and_orders, () => {
    _ = simulate(() => run_command(once))

    expect run_command(once).exit_code == 0
    expect saved_digests() is [digest] and digest.lines()[1..] == changed_digest.lines()[1..]
    expect run_command(list_values).stdout == """
      #1 <#> replica database link is <*>
          blank 1 x1 up
          blank 1 x1 down
      #2 <#> GET /orders status=<#>
          status x1 200
          status x1 404
          status x2 500\n
      """
  })
}

test "a new template's later values are in the digest that calls it new, by arrival" {
  log = """
    the user ann got reply cached with status=200
    the user ann got reply cached with status=404
    the user ann got reply fresh with status=200
    the user bo got reply stale with status=301\n
    """

  with_log(log, () => {
    digest = run_command("{once} --learn 0s").stdout
    expect digest.contains(": 1 new, 5 changed\n")
    expect digest.lines().filter_map(row => row.strip_prefix("      1 line with ")) == [
      "status 404, before only 200",
      "fresh, before only cached",
      "bo, before only ann",
      "stale, before only cached fresh",
      "status 301, before only 200 404",
    ]
  })
}

test "a blank that goes free is reported in place of its words, by its number in the digest" {
  names = "a b c d e f g h i j".words().list()
  log = names.map(name => "the day shift now belongs to {name}\n").join("")
    + "the night shift now belongs to k\n"
  with_log("{stamp(0s)} began\n{log.lines()[0]}\n{stamp(25h)} began\n{log}", () => {
    expect run_command(once).stdout == """
      Digest 1, 2027-03-01 09:00 +0000: 2 changed
      VALUE #2 the <*> shift now belongs to <*>
            blank 2 is now free
            > the day shift now belongs to i
      VALUE #2 the <*> shift now belongs to <*>
            1 line with night, before only day
            > the night shift now belongs to k\n\n
      """
    append("the day shift now belongs to z\n")
    expect run_command(once) == CommandResult {}
  })
}

test "a blank that's made for one of many is reported as free, and its word isn't" {
  learned = "a b c d e f g h".words().map(name => "{stamp(0s)} {name} logged out\n").join("")
  with_log("{learned}{stamp(25h)} i logged out\n{stamp(25h)} j logged out\n", () => {
    expect run_command(once).stdout == """
      Digest 1, 2027-03-01 09:00 +0000: 1 changed
      VALUE #8 <#> <*> logged out
            blank 1 is now free
            > 2027-01-05 01:00:00 i logged out\n\n
      """
  })
}

type Turn = new_status | old_status | new_word | pause | crash | stop
type Turns = List<Turn> where it.size <= 12

test "through stops and crashes, each new value is in one digest, and its lines are counted once" (
  turns: Turns,
) {
  with_log("", () => {
    command = "{following} --learn 0s --every 3s"
    var process = start_command(command), statuses = 1, names = 1, written = 1
    append(just_now("the reply to x had status=200"))
    for turn in turns {
      match turn {
        :new_status | :old_status | :new_word => {
          statuses += Int(turn is :new_status)
          names += Int(turn is :new_word)
          append(just_now("the reply to {"x".repeat(names)} had status={199 + statuses}"))
          written += 1
        }
        :pause => wait(4s)
        :crash | :stop => {
          process.signal(if turn is :crash { :kill } else { :term })
          _ = process.wait_for_exit(1m)
          process = start_command(command)
        }
      }

      wait(300ms)
    }

    wait(20s)
    reported = saved_digests().join("")
    expect reported.count("with status ") == statuses - 1
    for later in 1..statuses { expect reported.count("with status {200 + later},") == 1 }
    expect reported.count("is now free") == Int(names > 8)
    if names > 8 { return }

    expect reported.count("with x") == names - 1
    for size in 2..=names { expect reported.count("with {"x".repeat(size)},") == 1 }
    rows = run_command(list_values).stdout
    expect total(rows, "    status x") == written
    expect total(rows, "    blank 1 x") == if names > 1 { written } else { 0 }
  })
}

// Adds up the counts in the rows that begin so.
fn total(rows: Str, start: Str) -> Int {
  rows.lines().filter_map(row => (try row.strip_prefix(start)).cut(' ').0.to_int()).sum()
}
