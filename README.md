# unseen

Follows a log, learns the usual shapes of its lines, and then reports only new shapes, sudden floods
and routine messages that have stopped. It runs on Linux. `stet build -o unseen` builds it.

    ./unseen follow app.log --state seen           # until it's stopped by a signal
    ./unseen follow app.log --state seen --once    # to the end of the log, as from cron
    ./unseen templates --state seen                # every template, its count and its last line

A digest is printed, and saved in seen/digests, whenever there's something to say:

    Digest 1, 2027-01-06 09:26 +0000: 1 new, 1 flooding, 1 quiet
    NEW   #9 <#> ERROR payment <#> declined
          1 line since 2027-01-05 19:46
          > 2027-01-05 19:46:09 ERROR payment 7 declined
    FLOOD #3 <#> WARN retrying query <#>
          1,806 lines in the minute from 2027-01-05 17:00, usually up to 6
          > 2027-01-05 17:00:59 WARN retrying query 200090
    QUIET #4 <#> INFO snapshot <#> uploaded by <*>
          none for 2h14m from 2027-01-06 07:11 so far, usually at least every 5m
          > 2027-01-06 07:11:09 INFO snapshot 251100 uploaded by ann

`<#>` is a masked number, time or identifier, and `<*>` is a blank. Don't let the printed digests end
up in the log that's being followed, or they'll be new shapes too.

| Option | Default | What it sets |
|-|-|-|
| `--learn` | 24h | The learning period, from the first line's own time. An existing log counts toward it |
| `--every` | 10m | The time between digests |
| `--flood` | 60 | The fewest lines of one template in a minute that can be a flood. It also takes over 5 times the busiest usual minute |
| `--quiet` | 10m | The shortest silence to report. It also takes over 3 times the longest usual gap |

It reads times in ISO 8601, syslog and web server formats, and Unix times under a key such as `ts`.
Set TZ if they have no offset and aren't in the machine's zone. It follows rotation by renaming and by
copytruncate, but doesn't read compressed files, so use logrotate's `delaycompress`. It exits with 1
for a failure and 2 for a wrong option. NOTES.md has the finer rules.

A backlog goes by at about 400,000 lines a second, in a few MB. Templates are never dropped, and a
line with a new shape is compared with all those of its length, so free text is much slower: 10,000
unrelated lines take 4 seconds, and four times as many take 16 times as long.

## What's proved
- Cutting bytes into lines gives one line for each newline. Counting a line adds one to its template
  and to no other, and the counts add up to the total.
- Once a line's words have a template, they keep it however any template is widened, and they never
  make a template or mark one as new.
- A new template is marked exactly if the log's clock is past the learning period. The next batch of
  findings has every marked template, and clears the marks. That clock is only tested.
- Whatever order a template's lines come in, a flood never has more lines than had their own times in
  its minute. It has at least `--flood` of them, and over 5 times the usual number that it states.
- A message isn't said to be still quiet unless the log's clock is over `--quiet` and over 3 usual gaps
  past its latest time.
- A digest's file is only written after a save of the state, and it's only printed after that.

## What's only tested
- That each byte is read once through rotations, restarts, kills, power cuts and full disks, and that
  a digest outlasts them. The tests use a simulated disk, and test/rotations.py uses a real one.
- Masking, reading times, which lines are similar, what counts as usual or routine, that real floods
  and silences are found, the silences that have already ended, and the text of a digest.

That it can only write inside the state folder is enforced as it runs, by the limits in package.stet.
