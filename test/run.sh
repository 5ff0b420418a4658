#!/bin/sh
# Runs the built program, $PROGRAM, with real files, inotify and signals.
set -eu

# wait_for TEST...: waits up to twenty seconds for the test to pass.
wait_for() {
  for _ in $(seq 200); do
    if "$@"; then return; fi
    sleep 0.1
  done
  echo "still not true: $*"
  exit 1
}

printf 'took 1ms\ntook 25ms\nhalf a li' > app.log
"$PROGRAM" follow app.log --state state --once
"$PROGRAM" templates --state state > out
grep -qxF '2 lines, 1 template' out
grep -qxF '#1 x2 took <#>' out

if "$PROGRAM" drop --state missing 1; then echo "a drop needed no state"; exit 1; fi
test ! -e missing

# The hour that repeats in autumn isn't taken for one hour with twice the lines.
printf '2024-10-27 02:%s tick\n' 10:00 59:00 00:00 10:00 10:01 > autumn.log
TZ=CET-1CEST,M3.5.0,M10.5.0/3 "$PROGRAM" follow autumn.log --state autumn --once --learn 0s --flood 2 > out
grep -q '^      2 lines in the minute from 2024-10-27 02:10' out
grep -qxF '      > 2024-10-27 02:10:01 tick' out

# Nor is it if the log is rotated in that hour, though the files then seem to overlap.
printf '2024-10-27 02:%s tick\n' 10:00 30:00 59:00 > turned.log.1
printf '2024-10-27 02:%s tick\n' 00:00 10:00 30:00 > turned.log
TZ=CET-1CEST,M3.5.0,M10.5.0/3 "$PROGRAM" follow turned.log --state turned --once --learn 0s --flood 2 > out
grep -q ': 1 new$' out

# The log is a link into another folder, and is then pointed at a new file.
mkdir logs real
echo first > real/a
ln -s ../real/a logs/current
"$PROGRAM" follow logs/current --state linked --learn 0s --every 0s > digests 2> errors &
follower=$!
trap 'kill $follower 2> /dev/null || true' EXIT
wait_for grep -q '> first' digests
grep -qs '^inotify wd:' /proc/$follower/fdinfo/*

echo second >> real/a
echo third > real/b
ln -sf ../real/b logs/current
wait_for grep -q '> third' digests
grep -q '> second' digests

if "$PROGRAM" follow logs/current --state linked --once; then echo "two followers ran"; exit 1; fi
if "$PROGRAM" drop --state linked 1; then echo "a drop ran beside a follower"; exit 1; fi

kill -TERM $follower
status=0
wait $follower || status=$?
trap - EXIT
test $status = 143
test ! -s errors
cat linked/digests/* | diff - digests
test "$(stat -c %a linked)" = 700

# A named pipe has no position to keep, so it's refused and not waited for.
mkfifo pipe
if "$PROGRAM" follow pipe --state piped --once; then echo "a pipe was accepted"; exit 1; fi

# A file in sysfs is never as long as it says. It's refused, and not tried for ever.
short=/sys/devices/system/cpu/online
if test -r $short && test "$(stat -c %s $short)" -gt "$(cat $short | wc -c)"; then
  status=0
  timeout -s KILL 20 "$PROGRAM" follow $short --state short --once || status=$?
  test $status = 1
fi
