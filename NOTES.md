# Notes

## Rules that must always hold
1. Every complete line that's read is counted once, toward one template, through rotations,
   restarts and crashes. Half a line isn't counted.
2. A message that I've seen before is never called new, and stays with its template, however
   templates are widened.
3. Catching up on a backlog is never called a flood. A flood is many lines whose own times are close.
4. Nothing is reported during the learning period. After it, every new shape is reported, in one digest.
5. A crash doesn't lose a digest, and every example in one is a line that was really in the log.
6. The follower never changes my logs.
7. After the learning period, every word that's new to its blank and every status that's new to its template
   is in one digest, through restarts and crashes, unless its blank is free by then. One that the blank or
   template has had is never reported.
8. A blank's counts add up to its template's count, until it's free.
9. A drop leaves the other templates' numbers, counts and values as they were. A number is never given to a
   different template.
10. A drop is all or nothing, even in a crash, and it lasts through restarts, until a line is counted toward
    that template.
11. Rotating a log neither invents a silence nor hides a flood. README.md's limits say where the files can't show that.
12. Each line of a mirrored log is counted once.

## Other rules
**Shapes**
- Words end at spaces, commas, `=` and a JSON key's colon. Terminal colors are ignored.
- Any part of a word that has a digit is masked, even an HTTP status. So are email addresses, and hex
  strings of 8 or more characters. Eight or more hex letters in a row count as having a digit, unless a letter of
  any script is beside them.
- In a state from a version that didn't mask those letters, the shapes and the blanks' words are masked now, and
  words that become the same are one value. A line that fitted a template then stays with it, even if another now
  has the same shape. Such a double gets no NEW that was waiting.
- Only a line's first 16 KB and 200 words decide its shape. Examples and shapes are cut at 400 bytes.
- A line joins a template of as many words if that leaves over two words for each blank, with no two
  blanks in a row. It also does if 8 templates differ from it in just the same word, and two words are
  left. A widening is never NEW, but its word may be a VALUE.
- A word such as "error", "failed" or "not" never becomes a blank, or fits one.

**Values**
- A blank counts its words as they're masked, starting with the one from before it was a blank. They're
  compared whole, and each is cut at 400 bytes when it's printed.
- A ninth different word makes a blank free for good. One that's made because 8 templates differ in just that
  word is free at once. Statuses never go free.
- A line's status is the first three digits from 100 to 599 that follow `HTTP/1.1"` (any version), `status=` or
  `"status":`, with only spaces or `"` between, and no letter or digit of any script after. It's looked for
  in the first 16 KB, even past 200 words.
- Whether a value is past the learning period is judged as for a new shape. A template's first line and its
  first status give no VALUE. Later ones do, even in the digest that calls it NEW.
- A VALUE has the time and text of the first line with that value, and their count up to the digest. It lists
  every value that came before that line, even one that's in the same digest.
- A blank that goes free drops the VALUEs that wait for it. After the learning period, one that says so takes
  their place, and arrives with the line that freed it.
- Blanks are numbered from the left, in the shape that's printed with them. So a widening can renumber them.
- In a state from a version that didn't count values, the existing blanks are free, with no finding. Its
  templates learn statuses silently until the log's clock is `--learn` past where that state had it. Their
  later blanks, and later templates, get no such wait.

**Times**
- A line's own time comes before any lower-case text, after `[` or `| `, or under a key such as `time`.
  If the first of those is in quotes, in a nested object, or under a key such as `date` or `start-time`, it
  gives way to a `time`, `timestamp`, `ts`, `t`, `datetime` or `asctime` field of the record itself.
- A written date before 2000, or a time over 5 minutes ahead of our clock, isn't believed.
- The log's clock is its latest line's time, plus how long ago that was written. So a fresh copy of an
  old log hasn't gone quiet. A log with no times goes by our clock.
- If the latest line is in a copy that the log was truncated after, or has untimed lines after it, the clock stays as
  far behind ours as it was, but never behind that line. So it does if an untimed line was read from a file that was
  written later. That takes an earlier pass to the end of the log. In a log that had no times, it also takes a first
  time that's at most a minute before that pass, so that an old date can't end the learning period.
- If nothing had been read of the log, a new rotated file is taken for such a copy if the log is the same file as at
  the last look, and has changed since the rotated one did.
- A line counts toward its own minute, for floods and the usual rate, if that's at most 10 minutes before
  its template's latest. One that's further behind is counted, but toward neither. In a state from a version
  that only kept the latest minute, the minutes before that one start again from no lines.

**The learning period**
- Once it's over it doesn't begin again, even if a late line sets the log's clock back.
- A line with no time goes with the timed line before it. If the follower reached the end of the log
  in between, it goes by when it's read, so after a stop it may be reported though it was written in time.
- If `--learn` is raised, findings that were waiting for a digest are held until the longer period ends.

**Floods and silences**
- A rate or a gap is usual if it came up in the learning period, or on two days (in UTC) with a day
  between them. Each template remembers the last 15 days on which it appeared.
- A minute is judged by the minutes before it and by the learning period, and never by itself. One whose
  first line came in the learning period is usual, with any late lines that are added to it.
- A flood is reported once, in whatever order its minutes come, and again if it gets 5 times worse or comes
  back after 10 minutes. A late minute that fills such a pause makes the two floods one.
- A template is routine once it has kept coming for half the learning period and 8 of its usual gaps.
  After the learning period, a gap that's long enough to be a silence starts that again, until it's routine.
- A silence is counted from a message's latest own time, but it also has to have lasted on the log's clock since
  the message's last line was read. That spares a writer whose times are behind, except as README.md's limits say.
- A silence is reported once, even if it ended before the follower got to it.
- For each template, a digest has only the worst flood, and the longest silence that has ended. A
  flood that was left out is in the next digest if it goes on.

**Digests**
- The first is made on catching up after a start. None is made during a backlog, or if it would be empty.
- A printed digest has 10 findings of each kind, those with words such as "error" first. Its file has all.
- VALUE comes just after NEW, and statuses from 500 up come first too. Otherwise VALUEs go by template, then
  by arrival. Those of one line go from the left, with its status last.
- After a crash a digest may be printed and saved again, under the same number. None is ever removed.

**Dropping**
- A dropped template gets no QUIET, even for a silence that ended before the drop and was waiting for a digest.
  A digest that was made before the drop, and that a crash kept from being sent, is sent as it was.
- Any line that's counted ends its template's drop, even one that was written before the drop. The gap up to that
  line gets no QUIET. If the line is late or has no time, that gap runs on to the template's next later time.
- The lines with no usable time include those in dropped templates.
- A number is only digits, and may have leading zeros. One that's too large for any template is "no template".
- A drop holds the folder as a follower does, so a follower or another drop that starts meanwhile is refused.
  A folder that's in use is reported as that, even if nothing has been saved in it yet.

**Files**
- Rotated files are those beside the log with names like LOG.1, LOG-20270106 and LOG.old, or with dated
  names. They're read oldest first, even on the first run, going by the first time in their first 16 KB,
  or else by when they were written. The file that was being read is found under any name there.
- A line goes ahead of those at the end of older files that are all later than it. So files that are each in
  order are read in order of time. A line with no time goes with the unread timed line before it in its file, or
  else with the next. If no file has a time within 16 KB of either end of what's unread, each is read whole.
- A dated name is the log's name up to its last dot; `.`, `-` or `_`; a real date from 2000 on, as
  2027-01-06 or 20270106; any digits, dots, dashes, underscores and `T`s; and the rest of the log's name.
- With a state from a version that didn't read dated files, one that was last written before that state's
  file is only read from its present end on, unless it's the very file that the state has a position in.
- A file that's removed or moved away is still read until it has been idle for 5 minutes. If it
  comes back later, it goes on where it was. The last 32 are remembered, or all while the log is missing.
- If the file that was being read is gone or truncated and there's no copy, a warning says that lines
  may have been missed. A log that was truncated, even partway, is read from its start.
- A copy is recognized by its first and last 1,024 bytes. So in a log with no times, a file that
  repeats another exactly may be taken for a copy, or for that file come back, and not read.
- A rotated file that's shorter than what was read of a lost one is an early copy, and isn't read, if its
  first 1,024 bytes are the same and it wasn't written over 5 seconds later.
- A new rotated file that starts with all of one that was read is a later version of it, and goes on from there.
  The earlier one is then left unread, even if it's the log, until it has something else.
- A new log is read from its start, even if it repeats a rotated file. But if one that was written after it starts
  with all of it, it's a mirror's earlier version of that file.
- A file that's still in the folder isn't taken for an earlier version in either way if it has no time, and the last
  half of its last 1,024 bytes comes earlier in them too.
- A file that changes under the follower over 100 times in a row, or is shorter than it says, is a failure.
- The log has to exist on the first run. After its first pass, a running follower warns of a failure
  and keeps trying, unless its output was closed.
- The state is saved about every 5 seconds while lines arrive, and at SIGINT, SIGTERM or SIGHUP. The
  log is synced first. Damaged state is refused, and a new state folder is private to its user.
