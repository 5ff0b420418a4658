# Reviews

## 2027-01-07, after `unseen drop`
I read the code and claims, and tried the built program on: drops with odd numbers, through a link and on a
state that's cut short; logs that are mirrored, edited, compressed or truncated under a writer that keeps its
offset; links, FIFOs and odd names beside the log; times in 1970 and 9999, a leap second and the end of summer
time; and thousands of rotated files. Only what's below went wrong. Crashes and full disks I left to the tests.

Below, "line N" is `TIME INFO served request N`, with TIME in ISO 8601 and a second later for each line.
The follower is `unseen follow app.log --state seen`, and totals are from `unseen templates` once it has stopped.

### Bugs
**1. A running follower counts a whole file again when a longer version of it arrives under a rotated name.**
That's what rotation looks like in a folder that's mirrored as rsync does it. Write each file under a temporary
name, and rename it into place.
- Input: app.log has lines 1 to 1,000. Start the follower. Replace app.log with lines 1 to 1,100, and wait
  a second. Then put lines 1 to 1,200 in app.log.1, and replace app.log with lines 1,201 to 1,210, in either order.
- Right: 1,210 lines, by SPEC.md and rule 1. The same steps with `--once` after each do give that.
- Got: "2,310 lines", and no warning.
- Likewise, with 10 lines in app.log and 1,000 in app.2027-01-06.log, replace the dated file with one that has
  one more line. The total should be 1,011, and is 2,011.

**2. A rotated file that comes back gradually, as from `gunzip`, is counted again.**
- Input: app.log.2 has 2,000,000 lines (97 MB), and app.log has 10. Let the follower read them. Run
  `gzip app.log.2`, wait over 5 minutes or restart the follower, and run `gunzip app.log.2.gz` while it's running.
- Right: 2,000,010 lines, by rule 1, and since NOTES.md says that a file that comes back goes on where it was.
- Got: "4,000,010 lines", and no warning.
- Smaller: run `--once` on 1,000 lines in an app.log.2 that was last written an hour or more ago, and 10 in
  app.log. Remove app.log.2, and start the follower. Write the file back in two halves, a second apart. The total
  is 2,010. If it's renamed into place whole, the total is 1,010, as it should be.

**3. The first run takes minutes if there are very many rotated files.**
- Input: two years of hourly files, named as app.log.2025-01-01_00: 17,520 of them, with 100 lines each. Run `--once`.
- Right: a few seconds. The same lines in one file take 1.4 s, and README.md's only limit on files is `ulimit -Hn`.
- Got: the right total after 187 s. 8,760 files take 49 s (and 0.9 s on the next run), and 2,000 take 2.2 s.

**4. If the state folder is removed and made again, a running follower shares it, and undoes a drop.**
- Input: start the follower on 10 lines, and let it save. Remove `seen`, and add 10 lines to the log. The follower
  warns that it can't save. Run a second one with `--once`, and then `unseen drop --state seen 1`. Add 10 more lines.
- Right: by the ticket and rule 10, either the drop is refused because a follower is using the folder, or it lasts.
- Got: "dropped 1 template" and exit 0. Then the first follower saved into the new folder, and #1 was listed again.

### For the owner to decide
README.md or NOTES.md allows each of these. I tried them, and each could hurt.
- **A dropped template can swallow the message that replaces it.** Drop "legacy billing poller heartbeat ok", and
  log "modern billing poller heartbeat ok" every 5 minutes for 9 hours. There's one VALUE. The live message is
  never in `templates`, gets no QUIET when it stops, and can't be brought back.
- **A URL can hide a status.** `"GET /orders?status=200 HTTP/1.1" 500` counts as 200, so the 500 gets no VALUE.
- **A mask can hide "error".** After "worker-1-INFO payment done", "worker-1-ERROR payment done" isn't reported.
- **Bad news in a blank can go unreported.** "link is down" isn't reported if it came once while learning, nor
  is "backup job state corrupted" once that blank has had nine words.
- **Lines can be missed with no warning.** If the log was empty at one `--once` run, and is written, rotated and
  compressed before the next, nothing is said. There's only a warning if some of that file had been read.
- **Deleting one line counts the rest again.** `sed -i 500d` on 1,000 lines makes the total 1,999, and the
  warning says that lines may have been missed.
- **One odd time misleads it.** A first line from 2020 ends the learning period at once. One line that's 8 hours
  ahead in a backlog gave a false QUIET of 8h21m, and hid a flood of 500 lines in the next minute.
- **A late flood is missed.** 500 lines in one minute, 14 minutes behind their message's latest, give no FLOOD.
