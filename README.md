# unseen

unseen reads an application's log for a team that has no time to. It learns what the log usually says, and
then reports only four things: a message that it has never seen, a known message that says something new, a
sudden flood of one message, and a routine message that has stopped. It runs on Linux.

It does that by grouping similar lines into *templates*, such as `<#> INFO user <*> logged in`. Each `<#>` is a
number, a time or an identifier that has been *masked*. Each `<*>` is a *blank*, where the lines have different
words. It reports nothing during a *learning period*, and after that it writes its findings in short *digests*.

## Try it
Build it with `stet build -o unseen`. Then run this in the same folder. It moves to an empty one, makes a
small log, and has unseen learn from that, which prints nothing.

```sh
PATH=$PWD:$PATH
cd "$(mktemp -d)"
for minute in $(seq 10 59); do
  echo "2026-03-01 10:$minute:00 INFO heartbeat ok"
  echo "2026-03-01 10:$minute:30 GET /orders/$minute status=200"
done > app.log
unseen follow app.log --state seen --once --learn 30m
```

Now let some things go wrong, and run it again. It goes on from where it stopped.

```sh
echo "2026-03-01 11:00:00 ERROR payment 7 declined" >> app.log
for order in $(seq 100); do
  echo "2026-03-01 11:01:00 GET /orders/$order status=500"
done >> app.log
for minute in $(seq 10 20); do
  echo "2026-03-01 11:$minute:00 GET /orders/$minute status=200"
done >> app.log
unseen follow app.log --state seen --once --learn 30m
```

It prints this digest, and saves it in seen/digests. The first line will have your own date and time.

```text
Digest 1, 2027-01-07 14:30 +0000: 1 new, 1 changed, 1 flooding, 1 quiet
NEW   #3 <#> ERROR payment <#> declined
      1 line since 2026-03-01 11:00
      > 2026-03-01 11:00:00 ERROR payment 7 declined
VALUE #2 <#> GET /orders/<#> status=<#>
      100 lines since 2026-03-01 11:01 with status 500, before only 200
      > 2026-03-01 11:01:00 GET /orders/1 status=500
FLOOD #2 <#> GET /orders/<#> status=<#>
      100 lines in the minute from 2026-03-01 11:01, usually up to 1
      > 2026-03-01 11:01:00 GET /orders/100 status=500
QUIET #1 <#> INFO heartbeat ok
      none for 21m from 2026-03-01 10:59 so far, usually at least every 1m
      > 2026-03-01 10:59:00 INFO heartbeat ok
```

Each finding gives its template's number and shape, what happened, and a real line as an example.

## Running it
    unseen follow app.log --state seen           # until it's stopped by a signal
    unseen follow app.log --state seen --once    # to the end of the log, as from cron
    unseen templates --state seen                # every template, its count and its last line
    unseen values --state seen                   # the words in their blanks, and their statuses
    unseen drop --state seen 4 7                 # stop listing #4 and #7, and calling them quiet

`follow` is the main job, and a run of it is called a *follower*. It keeps its counts and its place in the log in the
`--state` folder, so it can be stopped at any time. Run one for each log, with its own folder. It prints and saves a
digest whenever there's something to say. Don't let the printed digests end up in the log that's being followed,
or they'll be new shapes too. Every command exits with 1 for a failure, and with 2 for a wrong option.

| Option | Default | What it sets |
|-|-|-|
| `--learn` | 24h | The learning period, from the first line's own time. An existing log counts toward it |
| `--every` | 10m | The time between digests |
| `--flood` | 60 | The fewest lines of one template in a minute that can be a flood. It also takes over 5 times the busiest usual minute |
| `--quiet` | 10m | The shortest silence to report. It also takes over 3 times the longest usual gap |

It reads times in ISO 8601, syslog and web server formats, and Unix times under a key such as `ts`.
Set TZ if they have no offset and aren't in the machine's zone.

The learning period and silences go by the *log's clock*. That's the latest line's own time, plus how long ago
that line was written. So a backlog is judged as it happened, and a fresh copy of an old log hasn't gone quiet.
A log with no times goes by the machine's clock.

It follows rotation by renaming and by copytruncate, to names such as app.log.1 and app.2027-01-06.log, and in a
folder that's mirrored as by rsync. NOTES.md has the finer rules.

## Values
A blank or a mask could hide that "link is up" has turned to "link is down", or 200 to 500. So each template
counts the words in each of its blanks, and its lines' statuses. A status is three digits from 100 to 599
after `HTTP/1.1"` (any version), `status=` or `"status":`. After the learning period, a word that's new to
its blank or a status that's new to its template is a VALUE. A template's first status isn't one.

A blank that has had nine different words is taken to hold names, and is free for good: its words are no
longer kept or reported. So is one that's made because 8 templates differ in just that word. If that happens
after the learning period, one VALUE says "blank 1 is now free". Statuses never go free.

`unseen values` lists each template that has a blank or a status. Blanks are numbered from the left, and
values are in the order that they were first seen:

    #3 <#> user <*> got reply <*> with status=<#>
        blank 1 free
        blank 2 x40 cached
        blank 2 x2 fresh
        status x42 200

## Dropping templates
When the application no longer writes a message, stop the follower and give `unseen drop` the template's
number. `templates` and `values` then leave it out, and it gets no QUIET, even for a silence that has already ended.
The others keep their numbers, and its number is never given to another.
Its lines stay in the total, and in the count of those with no usable time:

    1,204 lines, 3 templates
    12 in dropped templates

If any number isn't one that `templates` lists, nothing is dropped. The command doesn't read the log, or make
or change a digest, even one that a crash kept from being sent.

Any line that's counted toward a dropped template ends the drop, even a similar one that widens it. The template is
listed again under its number, with all its lines and values, and it isn't NEW. The gap before that line gets no
QUIET, but later ones can. A NEW, a VALUE or a FLOOD that was waiting at a drop is still reported.

## Limits
**Files that aren't read**
- It doesn't read compressed files, so use logrotate's `delaycompress`. If the log was empty at one run, and is
  written, rotated and compressed before the next, its lines are missed with no warning.
- Files that are rotated to names such as app.1.log aren't read, and there's no warning.
- A log that's written through `mmap` isn't followed. Its later lines are missed with no warning until the writer
  cuts the file to its real length, and then the earlier ones count again.
- A rotated file that the follower has no permission to read is skipped with a warning, so its lines are
  missed. One that can't be opened for any other reason is a failure.
- With no times, a rotated file that only repeats the start of another may go unread. So lines can be lost from
  a log whose lines are all the same.

**Lines that count twice**
- Lines that are put back in the log count again, as when it's cut partway, has a line deleted or starts with a
  rotated file's. So do those of a log that's moved away during one run, and comes back as a copy.
- A rotated file that comes back gradually, as from `gunzip`, counts again if a follower looks before it's whole.
- A mirror of a log with no times whose lines are all the same can count them twice, if a rotated file arrives while
  a shorter version of it is still there.

**Times, floods and silences**
- A log with no times gets no floods or silences. A line with no time goes with the timed line before it
  in a backlog, so it's learned, and not reported, if that one was in the learning period.
- Some time formats aren't read: 20270107T100000Z, 2027-01-07T10:00Z, Unix times in microseconds or nanoseconds, and
  those of glog and `date`. `follow` doesn't warn of that, but `templates` counts the lines with no usable time.
- Syslog's times have no year, so over a year of them misplaces floods and silences.
- One odd time in the past is believed. An old first line ends the learning period at once. A line that's
  far ahead of its neighbors in a backlog makes a false silence, and hides its message's floods until then.
- A line that's over 10 minutes behind its message's latest minute is counted, but not toward a flood.
- A routine message can stop unreported if it shares its template with one that goes on, as "scheduled job backup
  finished" does with "scheduled job cleanup finished".
- Outages can become usual. After a stop of 2 hours on two days with a day between them, one of 5 hours gets no QUIET.
- In a backlog, a writer whose times are behind can be called quiet though it never stopped. Say that in 30 hours
  of backlog "mail sent" comes every minute, stamped an hour behind. Another message comes hourly, on time, and is
  the last line. A first run calls "mail sent" quiet.
- Files that overlap in time are read in order of time, but only as far as they're there when the follower looks.
  A mirror's new log doesn't wait for its rotated file, so if it arrives first, the lines between can seem a silence.
  In the hour that repeats when summer time ends, times with no offset can't be compared, so the older file goes first.
- Nothing shows when the latest timed line was written if it's in a copytruncate copy, or has untimed lines after it.
  Then the log's clock stays as far behind ours as it was before, but never behind that line. So a writer that has
  fallen behind meanwhile can be called quiet. A first run goes by the file's time, and can miss a silence at the end.

**Shapes and values**
- A value is only reported the first time. A link that has been down before can go down again unreported.
- A free blank hides any word but one such as "error". So a JSON log of one-word events can be all one template,
  in which a new kind of event isn't reported.
- Words that are masked, such as "ci7" and "ci8", are one value. A mask can even hide "error", as in "worker-1-ERROR".
- The statuses in Docker's JSON logs aren't read, since the quote before them is escaped.
- A URL can hide a status: `"GET /orders?status=200 HTTP/1.1" 500` counts as 200.
- 1,000 is two numbers, so "sent 1,000 bytes" is new after "sent 999 bytes".
- A byte order mark at the start of a file can make a known message NEW or a VALUE.
- If copytruncate comes between two writes of one line, the rest of that line can be NEW.

**The state folder**
- Don't remove it under a running follower. If it's made again, that follower shares it with any other run, and can
  undo a drop.
- No command undoes a drop, and a drop frees no memory or disk space.

**Speed and size**
- A backlog goes by at about 400,000 lines a second, in a few MB.
- Templates are never forgotten, but they're indexed by their rarer words. So 100,000 unrelated lines take a second,
  200 MB of memory and 26 MB of state, and later lines stay fast. Lines that have no rare words still get ever slower:
  100,000 that are each six words out of the same hundred take over a minute.
- A first run on 8,760 rotated files takes nearly a minute, or more on a slow machine. Later runs take about a second.
  Every rotated file is kept open, so `ulimit -Hn` has to allow for them all.
- Files that overlap in time are read at about half speed, and take about 50 bytes for each second of the overlap in
  which each has a line.

## Limits after an upgrade
These only matter if an older release of unseen has used the state folder.

- After an upgrade from a release that didn't read dated files, those that were last written before its
  last save may be left unread. That goes by the state file's own time, so keep it if you copy the folder.
- Such a release only remembered the last 32 files that it had lost. If an older dated one is written or
  touched between its last save and the upgrade, that file is counted again.
- In a state from a release that didn't count values, the existing blanks are free, with no finding. The existing
  templates learn statuses silently for one more `--learn` of the log's clock, from where that state had it.
  So a status that's new in that time isn't reported, and one that only came before the upgrade can be.
- A release that didn't mask job-bdaefafe made a template for each such identifier. Those keep their lines, and can
  now be listed with the same shape as another.
- None of the releases above can read the state once this one has saved it.

## What's proved
`stet prove` shows that the rules below hold for every input, and `stet test --scripts` tries the rest on examples,
on generated inputs and through simulated crashes. In short, it's proved that a line that has been read counts once,
that a known message is never new, and that a flood goes by its lines' own times. Choosing which bytes to read,
judging what's similar, usual or routine, and most of what follows an upgrade are only tested.

So these rules are about the lines as they're read. That each line of the log is read just once is only tested, and
the limits above have cases where a file is read twice. Its lines then count twice in all that follows.

**Counting**
- However a file's bytes are cut into reads, its complete lines come out once each, in order and byte
  for byte, apart from NUL bytes at a line's start and anything past 16 KB. Half a line doesn't come out.
- Reading only moves the position in a file past bytes that were read there, and passes on all their lines.
- At every save, each line that has been read is in the counts once. The counts and all the positions
  are saved in one file, which reads back as it was.
- Counting a line adds one to its template and to no other, and the counts add up to the total.

Choosing which file a position belongs to after a rotation or a restart is only tested. So are skipping
a file as a copy or a shorter version, and the order in which lines of different files are read.

**New shapes and the learning period**
- A line that has been seen before is never new, whenever it's read. It keeps its template, however any
  template is widened. In a state that an older release saved, that's only tested.
- If a line fits a template, the index gives the same one as trying them all would. That it finds the
  right one to widen for a line that fits none is only tested.
- Nothing is found while the log's clock is in the learning period, and a line that's counted as part of
  that period leaves no new shape, flood or ended silence for later.
- A template is NEW exactly if its first line is past the learning period. Once the log's clock is past it
  too, the next digest reports it, and no later one does.
- The log's clock is its latest line's time plus how long ago that was written, or our own time if there's no such
  line. Where nothing shows when that line was written, it keeps its earlier lag, and is never behind that line. The
  time that counts toward `--learn` never goes down. Which lines those are, what lag a log with no times had, and that
  the clock is given the right time of reading and of writing and is saved in time, are only tested.

**Values**
- Each value's count is the number of its template's lines that had it. A blank's counts add up to its
  template's count until it's free, including the word from before it was a blank.
- A value starts to wait for a digest exactly if its line is past the learning period, its blank isn't free,
  and its template's earlier lines have had other values there, but never this one. It only stops waiting
  if its blank goes free, or it's reported.
- Once the log's clock is past the learning period, the next digest has every value that's waiting and
  no other, with the count of its lines and the time and text of the first. It leaves none waiting.
- A blank that isn't free as soon as it's made goes free exactly at its ninth word. It never stops being free.

These aren't proved for a state that an older release saved. Finding a line's status, which blanks
are free as soon as they're made, that a blank's going free is reported, and that a digest has no value twice
are only tested. So are a VALUE's earlier values, the order of findings and of values, even across a restart,
and what `unseen values` prints.

**Floods, silences and examples**
- Whatever order lines come in and whenever they're read, a flood never has more lines than its template
  had with their own times in that minute. It has over 5 times the usual number that it states, and at
  least `--flood` lines unless that was raised while it waited.
- A flood that waits for a digest is in the next one after the learning period, unless a worse
  one of its template takes its place, or it turns out to be part of one that was reported, and at most 5
  times as bad. Which minutes make up one flood is only tested.
- A line's time is the timestamp that was found in it, and not the time of reading, which only
  supplies a missing year or rules out a time in the future.
- A message isn't said to be still quiet unless the log's clock is over `--quiet` and over 3 usual gaps
  past the latest time of any of its lines, and past where it stood when the last of them was read.
- A finding's example is one of its own template's lines: the first for a new shape, and one from that
  minute for a flood. It's the line's text, without colors or trailing spaces, or the start of it.

These aren't proved for a state that an older release saved, either.
Finding a timestamp, telling it from a time that the message mentions, and removing colors are only tested.

**Dropping**
- A drop saves the state once, and only if each of its numbers was listed. Just those templates are dropped.
  Every template's number, count, values and waiting news are as they were loaded, as are the reading
  positions and any digest that's still to be sent.
- Counting a line leaves its template listed. If that ends a drop, no silence that had ended is left to report.
  Nothing else brings a template back, and only a drop drops one.
- No digest that's made while a template is dropped calls it quiet.
- What's proved above of counts, shapes, values and floods still holds after a drop.

That a drop is all or nothing in a crash and keeps other runs out is only tested. So are which arguments are
wrong options, what it prints, that silences are reported again once it has ended, and what `templates` and
`values` print afterward.

**Digests**
- Findings go straight into a digest, which is saved with the state before its file is written, and is
  only printed after that. It stays in every save until its summary has been printed.
- No digest is made after a pass over the log that failed.

The rules above say what the next digest has. That one is made when it's due, and that a pass reaches the end of
the log first, are only tested.

The proofs say nothing of a call that panics or never ends.

## What's only tested
Besides the jobs that are named above, these are tested and not proved.

- Each byte is read once through rotations, restarts, kills, power cuts and full disks, and a digest that was
  left in the state is sent by the next run. The tests use a simulated disk, and test/rotations.py uses a real one.
- Words are masked, times are read, and similar lines are grouped, by the rules in NOTES.md.
- Real floods and silences are found, going by what's usual and routine, and a flood is reported once.
- A silence that has ended has the right length, and a digest has the right text.
- A state that an older release saved can still be read. No dated file that it counted is counted again, and its
  blanks and statuses fare as the limits after an upgrade say.

## What's checked in other ways
The compiler checks that only src/store.stet changes files. That it can only write inside the state
folder is enforced as it runs, by the limits in package.stet.
