# Notes

## Open questions
- **Should a log whose lines have no times get floods and silences?** Today it doesn't. A backlog of
  such lines can't be judged by its own times, so they're counted and can be new, and nothing more.
- **Should one follower read several logs?** The spec has one reading position, so today it reads one
  log and its rotated files. Run a follower, with its own state folder, for each log.

## Rules that must always hold
1. Every complete line that's read is counted once, toward one template, through rotations,
   restarts and crashes. Half a line isn't counted.
2. A message that I've seen before is never called new, and stays with its template, however
   templates are widened.
3. Catching up on a backlog is never called a flood. A flood is many lines whose own times are close.
4. Nothing is reported about the learning period. After it, every new shape is reported, in one digest.
5. A crash doesn't lose a digest, and every example in one is a line that was really in the log.
6. The follower never changes my logs.
