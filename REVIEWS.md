# Reviews

## 2027-01-07, after `unseen drop`
I read the code and claims, and tried the built program on: drops with odd numbers, through a link and on a
state that's cut short; logs that are mirrored, edited, compressed or truncated under a writer that keeps its
offset; links, FIFOs and odd names beside the log; times in 1970 and 9999, a leap second and the end of summer
time; and thousands of rotated files. Only what's below went wrong. Crashes and full disks I left to the tests.

Below, "line N" is `TIME INFO served request N`, with TIME in ISO 8601 and a second later for each line.
The follower is `unseen follow app.log --state seen`, and totals are from `unseen templates` once it has stopped.

### Bugs
**1. A running follower counts a whole file again when a longer version of it arrives under a rotated name.**
That's what rotation looks like in a folder that's mirrored as rsync does it. Write each file under a temporary
name, and rename it into place.
- Input: app.log has lines 1 to 1,000. Start the follower. Replace app.log with lines 1 to 1,100, and wait
  a second. Then put lines 1 to 1,200 in app.log.1, and replace app.log with lines 1,201 to 1,210, in either order.
- Right: 1,210 lines, by SPEC.md and rule 1. The same steps with `--once` after each do give that.
- Got: "2,310 lines", and no warning.
- Likewise, with 10 lines in app.log and 1,000 in app.2027-01-06.log, replace the dated file with one that has
  one more line. The total should be 1,011, and is 2,011.

**2. A rotated file that comes back gradually, as from `gunzip`, is counted again.**
- Input: app.log.2 has 2,000,000 lines (97 MB), and app.log has 10. Let the follower read them. Run
  `gzip app.log.2`, wait over 5 minutes or restart the follower, and run `gunzip app.log.2.gz` while it's running.
- Right: 2,000,010 lines, by rule 1, and since NOTES.md says that a file that comes back goes on where it was.
- Got: "4,000,010 lines", and no warning.
- Smaller: run `--once` on 1,000 lines in an app.log.2 that was last written an hour or more ago, and 10 in
  app.log. Remove app.log.2, and start the follower. Write the file back in two halves, a second apart. The total
  is 2,010. If it's renamed into place whole, the total is 1,010, as it should be.

**3. The first run takes minutes if there are very many rotated files.**
- Input: two years of hourly files, named as app.log.2025-01-01_00: 17,520 of them, with 100 lines each. Run `--once`.
- Right: a few seconds. The same lines in one file take 1.4 s, and README.md's only limit on files is `ulimit -Hn`.
- Got: the right total after 187 s. 8,760 files take 49 s (and 0.9 s on the next run), and 2,000 take 2.2 s.

**4. If the state folder is removed and made again, a running follower shares it, and undoes a drop.**
- Input: start the follower on 10 lines, and let it save. Remove `seen`, and add 10 lines to the log. The follower
  warns that it can't save. Run a second one with `--once`, and then `unseen drop --state seen 1`. Add 10 more lines.
- Right: by the ticket and rule 10, either the drop is refused because a follower is using the folder, or it lasts.
- Got: "dropped 1 template" and exit 0. Then the first follower saved into the new folder, and #1 was listed again.

### For the owner to decide
README.md or NOTES.md allows each of these. I tried them, and each could hurt.
- **A dropped template can swallow the message that replaces it.** Drop "legacy billing poller heartbeat ok", and
  log "modern billing poller heartbeat ok" every 5 minutes for 9 hours. There's one VALUE. The live message is
  never in `templates`, gets no QUIET when it stops, and can't be brought back.
- **A URL can hide a status.** `"GET /orders?status=200 HTTP/1.1" 500` counts as 200, so the 500 gets no VALUE.
- **A mask can hide "error".** After "worker-1-INFO payment done", "worker-1-ERROR payment done" isn't reported.
- **Bad news in a blank can go unreported.** "link is down" isn't reported if it came once while learning, nor
  is "backup job state corrupted" once that blank has had nine words.
- **Lines can be missed with no warning.** If the log was empty at one `--once` run, and is written, rotated and
  compressed before the next, nothing is said. There's only a warning if some of that file had been read.
- **Deleting one line counts the rest again.** `sed -i 500d` on 1,000 lines makes the total 1,999, and the
  warning says that lines may have been missed.
- **One odd time misleads it.** A first line from 2020 ends the learning period at once. One line that's 8 hours
  ahead in a backlog gave a false QUIET of 8h21m, and hid a flood of 500 lines in the next minute.
- **A late flood is missed.** 500 lines in one minute, 14 minutes behind their message's latest, give no FLOOD.

## 2027-01-07, a second look at the same code
The review above was mostly about which lines get counted, so this one is mostly about what the digests say. I tried
the built program on: two files that overlap in time, over a year of syslog, random identifiers, byte order marks,
JSON and Docker logs, other time formats, and a log that's written through `mmap`.

These went right: 900 random steps of writing, renaming, copytruncate, SIGKILL and SIGTERM (exact totals, and each
new shape in one digest); a save that runs into a file size limit; output that's closed, full or stalled; `nohup`;
a busy file beside the log; control characters; and very large and zero options. I didn't try a really full disk,
a power cut, a jump of the machine's clock, or files that it has no permission to read.

Below, TZ is UTC, each line starts with its time in ISO 8601 unless another format is given, and "run" is
`unseen follow app.log --state seen --once`.

### Bugs
**1. One line that's written to the old file after a rotation gives a false QUIET, and hides a real flood.**
An old worker that finishes a long request does that. Every time is right, and each file is in order.
- Input: "INFO served request N" every 10 seconds for 30 hours, up to an hour ago. Run. Rename app.log to app.log.1.
  Go on at that rate in a new app.log up to now, with 1,000 more in one minute, 10 minutes in. Add one such line
  to app.log.1, with a time 40 minutes after the rotation. Run.
- Right: a FLOOD of 1,006 lines, and no QUIET, since the message never paused for over 10 seconds. A follower
  that's running as the lines come says just that, and so does a run without the one line.
- Got: no FLOOD, and "QUIET ... none for 40m10s ... and then it came back". README.md warns of a line that's far
  ahead of its neighbors, but this one is only in another file.

**2. After copytruncate, a message that stopped hours ago isn't called quiet.**
That's an application that dies in the evening, logrotate at midnight, and a daily run from cron after it.
- Input: "INFO heartbeat ok" every minute for 48 hours, up to 24 hours ago. Run. Add 18 more hours of it, and set
  the file's time to that of its last line, 6 hours ago. `cp app.log app.log.1`, truncate app.log, and run.
- Right: "none for 6h ... so far", as it says without the rotation. By NOTES.md, the log's clock is its latest
  line's time, plus how long ago that was written.
- Got: nothing. A later run does report it, but leaves the 6 hours out. With a heartbeat every second, `--learn 1h`
  and `--quiet 5s`, a second run 7 seconds after the first said "none for 7s".
- There's no QUIET either if, in place of the rotation, one line with no time has just been added to the log.

**3. A hex identifier isn't masked if it happens to have no digit, and is joined to a word.**
One in about 2,600 random ones of 8 characters has no digit.
- Input: "INFO finished job-1a2b3c4d" two days ago, and "INFO finished job-bdaefafe" now. Run.
- Right: no digest. SPEC.md masks identifiers, and NOTES.md says that hex strings of 8 or more characters are masked.
- Got: "NEW #2 <#> INFO finished job-bdaefafe". A week of that one message, every 30 seconds with random
  identifiers, gave 8 templates and 5 NEWs. `trace:ID` gave 6 NEWs, and "stored upload as ID.tmp" 7 VALUEs.
  An identifier that stands alone gave none.

**4. A log that's written through `mmap` isn't followed, with no warning, and is then partly counted twice.**
Such a writer makes the file long first, and fills in the zeros.
- Input: make app.log 32 MB of zeros, and write 100 lines of "INFO served request N" at its start. Run with
  `--learn 0s`. Write 900 of "ERROR payment declined N" after those, and run again, or have a follower running.
- Right: 1,000 lines, and a NEW for the error, by rule 4. README.md's limits don't rule out such a log.
- Got: "100 lines", no NEW and no warning. Once the file is cut to its real length, as when the writer closes it,
  the next run warns that lines may have been missed, and reports the error. The total is then 1,100.

**5. With over a year of syslog times, last year's flood is reported as this week's, and this week's news is missed.**
- Input: "Jan  7 12:21:00 host app[1]: heartbeat ok" and so on, every 5 minutes for the 400 days up to 2027-01-07.
  Add 300 lines in one minute of 2026-01-04, and 500 in one minute two hours ago. Leave out 6 hours yesterday. Run.
- Right: the FLOOD of 501 lines and the QUIET of 6h, as it says when it's given only the last 300 days. The lines
  are in order, so their years can be told.
- Got: only "301 lines in the minute from 2027-01-04 12:26". That minute had one line.

**6. A byte order mark makes a known message NEW or a VALUE when it's the first line of a file.**
Some .NET loggers start each file with one.
- Input: "INFO ping" and "INFO cache refreshed" every minute for 40 hours. Run. Rotate, and start the new app.log
  with the bytes EF BB BF and then one of those lines. Run.
- Right: no digest, by rule 2.
- Got: a NEW for "INFO ping", which looks just like the old template. For the other, the time becomes a blank,
  and there's a VALUE that reads "with <#>, before only <#>".

### For the owner to decide
README.md or NOTES.md allows each of these. I tried them, and each could hurt.
- **A routine message can stop unreported if it shares a template.** "INFO scheduled job backup finished" came every
  minute, and then not for 24 hours. There's no QUIET, since "... job cleanup finished" went on.
- **A JSON log of one-word events is all one template.** With ten kinds of `{"time":…,"level":"info","event":"login"}`,
  the blank is free. A first "database_wiped" isn't reported, nor is "backup" stopping for a day.
- **Two outages hide a worse one.** After a heartbeat of every minute had stopped for 2 hours on two days, with a day
  between them, a stop of 5 hours got no QUIET.
- **Files that are rotated to app.1.log are missed with no warning.** With two rotations between runs, 300 lines
  counted as 200.
- **Docker's JSON logs have no statuses.** The quote is escaped, as in `HTTP/1.1\" 500`, so a first 500 gets no VALUE.
- **Some times aren't read, so those logs get no floods or silences,** and `follow` doesn't say so. README.md's "ISO 8601"
  and "Unix times" don't cover 20270107T100000Z, 2027-01-07T10:00Z, or a `ts` in micro- or nanoseconds. Nor are the
  formats of glog and `date` read.
- **A log that comes back as a copy is counted again.** Move app.log away, run, copy it back and run: 1,000 lines
  count as 2,000. It's right if the same file is moved back, or if there's no run in between.
- **Half a line can be NEW.** If copytruncate comes between two writes of one line, the rest of it, such as
  "ed request 5 for the portal", is reported as a new shape.
