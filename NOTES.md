# Notes

## Rules that must always hold
README.md's limits give the cases in which the program is known to fall short of these.

1. Every complete line that's read is counted once, toward one template, through rotations, mirroring,
   restarts and crashes. Half a line isn't counted.
2. A message that I've seen before is never called new, and stays with its template, however
   templates are widened.
3. Catching up on a backlog is never called a flood. A flood is many lines whose own times are close.
4. Nothing is reported during the learning period. After it, every new shape is reported, in one digest.
5. A crash doesn't lose a digest, and every example in one is a line that was really in the log.
6. The follower never changes my logs.
7. After the learning period, every word that's new to its blank and every status that's new to its template
   is in one digest, through restarts and crashes, unless its blank is free by then. One that the blank or
   template has had is never reported.
8. A blank's counts add up to its template's count, until it's free.
9. A drop leaves the other templates' numbers, counts and values as they were. A number is never given to a
   different template.
10. A drop is all or nothing, even in a crash, and it lasts through restarts, until a line is counted toward
    that template.
11. Rotating a log neither invents a silence nor hides a flood.

## Other rules
**Shapes**
- Words end at spaces, commas, `=` and a JSON key's colon. Terminal colors are ignored.
- Any part of a word that has a digit is masked, even an HTTP status. So are email addresses, and hex
  strings of 8 or more characters. Eight or more hex letters in a row count as having a digit, unless a letter of
  any script is beside them.
- Only a line's first 16 KB and 200 words decide its shape. Examples, shapes and values are cut at 400 bytes when
  they're printed, but values are compared whole.
- A line joins a template of as many words if that leaves over two words for each blank, with no two
  blanks in a row. It also does if 8 templates differ from it in just the same word, and two words are
  left. A widening is never NEW, but its word may be a VALUE, and it can renumber the blanks.
- A word such as "error", "failed" or "not" never becomes a blank, or fits one.

**Values**
- A line's status is the first one in its first 16 KB, even past 200 words. Only spaces or `"` may come between it and
  what introduces it, and no letter or digit of any script may follow it.
- Whether a value is past the learning period is judged as for a new shape.
- A template's first line gives no VALUE. Later ones can, even in the digest that calls it NEW.
- A VALUE lists every value that came before its first line, even one that's in the same digest.
- The VALUE that says a blank is free takes the place of those that waited for it, and arrives with the line that freed it.

**Times**
- A line's own time comes before any lower-case text, after `[` or `| `, or under a key such as `time`.
  If the first of those is in quotes, in a nested object, or under a key such as `date` or `start-time`, it
  gives way to a `time`, `timestamp`, `ts`, `t`, `datetime` or `asctime` field of the record itself.
- A written date before 2000, or a time over 5 minutes ahead of our clock, isn't believed.
- Besides the cases in README.md's limits, the log's clock keeps its lag if an untimed line was read from a file that was
  written after the latest line's. In a log that had no times, it only keeps its lag if the first time is at most a minute
  before the last pass to the end of the log, so that an old date can't end the learning period.
- If nothing had been read of the log, a new rotated file is taken for a copytruncate copy if the log is the same file as at
  the last look, and has changed since the rotated one did.

**The learning period**
- A line with no time goes by when it's read if the follower has reached the end of the log since the latest timed line.
  So after a stop it may be reported though it was written in time.
- If `--learn` is raised, findings that were waiting for a digest are held until the longer period ends.

**Floods and silences**
- A rate or a gap is usual if it came up in the learning period, or on two days (in UTC) with a day
  between them. Each template remembers the last 15 days on which it appeared.
- A late line counts toward its own minute's rate, unless it's too far behind to count toward a flood.
- A minute is judged by the minutes before it and by the learning period, and never by itself. One whose
  first line came in the learning period is usual, with any late lines that are added to it.
- A flood is reported once, in whatever order its minutes come, and again if it gets 5 times worse or comes
  back after 10 minutes. A late minute that fills such a pause makes the two floods one.
- A template is routine once it has kept coming for half the learning period and 8 of its usual gaps.
  After the learning period, a gap that's long enough to be a silence starts that again, until it's routine.
- A silence is reported once, even if it ended before the follower got to it. Its length runs from the message's
  latest own time, even if its writer is behind.
- When the log's clock keeps its lag, a writer that's far behind and was read after the latest line is taken to have
  gone on until the last write.

**Digests**
- The first is made on catching up after a start. None is made during a backlog.
- For each template, a digest has only the worst flood, and the longest silence that has ended. A
  flood that was left out is in the next digest if it goes on.
- A printed digest has 10 findings of each kind, those with words such as "error" first. Its file has all.
- VALUE comes just after NEW, and statuses from 500 up come first too. Otherwise VALUEs go by template, then
  by arrival. Those of one line go from the left, with its status last.
- After a crash a digest may be printed and saved again, under the same number. None is ever removed.

**Dropping**
- A line ends a drop even if it was written before it. If that line is late or has no time, the gap that gets no QUIET
  runs on to the template's next later time.
- A number is only digits, and may have leading zeros. One that's too large for any template is "no template".
- A drop holds the folder as a follower does, so a follower or another drop that starts meanwhile is refused.
  A folder that's in use is reported as that, even if nothing has been saved in it yet.

**Files**
- Rotated files are those beside the log with names like LOG.1, LOG-20270106 and LOG.old, or with dated names. A
  dated name is the log's name up to its last dot; `.`, `-` or `_`; a real date from 2000 on, as 2027-01-06 or
  20270106; any digits, dots, dashes, underscores and `T`s; and the rest of the log's name. The file that was being
  read is found under any name there.
- They're read oldest first, even on the first run, going by the first time in their first 16 KB, or else by when they
  were written. But a line goes ahead of those at the end of older files that are all later than it. A line with no
  time goes with the unread timed line before it in its file, or else with the next. If no file has a time within
  16 KB of either end of what's unread, each is read whole.
- A file that's removed or moved away is still read until it has been idle for 5 minutes. If it
  comes back whole, it goes on where it was. The last 32 are remembered, or all while the log is missing.
- If the file that was being read is gone or truncated and there's no copy, a warning says that lines
  may have been missed.
- A copy, or a file that has come back, is recognized by its first and last 1,024 bytes. A rotated file that's shorter
  than what was read of a lost one is an early copy, and isn't read, if its first 1,024 bytes are the same and it wasn't
  written over 5 seconds later.
- A new rotated file that starts with all of one that was read is a longer version of it, and goes on from there.
  The shorter one is then left unread, even if it's the log, until it has something else.
- A new log is read from its start, even if it repeats a rotated file. But if one that was written after it starts
  with all of it, it's a mirror's shorter version of that file.
- A file that's still in the folder isn't taken for a shorter version in either way if it has no time, and the last
  half of its last 1,024 bytes comes earlier in them too.
- A file that changes under the follower over 100 times in a row, or is shorter than it says, is a failure.

**Running**
- The log has to exist on the first run. After its first pass, a running follower warns of a failure
  and keeps trying, unless its output was closed.
- The state is saved about every 5 seconds while lines arrive, and at SIGINT, SIGTERM or SIGHUP. The log is synced first.
  Damaged state is refused, and a new state folder is private to its user.

**States that older releases saved**
- From one that didn't mask eight hex letters, the shapes and the blanks' words are masked as they load, and words that
  become the same are one value. A template that then has another's shape gets no NEW that was waiting.
- From one that only kept each template's latest minute, the minutes before that one start again from no lines.
- From one that didn't read dated files, such a file that was last written before the state's own is read from its
  present end on, unless it's the very file that the state has a position in.
