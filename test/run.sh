#!/bin/sh
# Runs the built program, $PROGRAM, on a real file.
set -eu

printf 'took 1ms\ntook 25ms\nhalf a li' > app.log
"$PROGRAM" follow app.log --state state --once
"$PROGRAM" templates --state state > out
grep -qxF '2 lines, 1 template' out
grep -qxF '#1 x2 took <#>' out
