#!/usr/bin/env python3
# Gives the built program, $PROGRAM, two days of lines that are dealt at random among four files. Its
# findings have to be those of the same lines in one file.
import datetime, os, random
from program import run

random.seed(1)
start = datetime.datetime(2024, 5, 1)
lines = []
for second in range(2 * 86400):
    messages = ["INFO served request 7"] * 3
    if second % 60 == 0 and not 100_000 < second < 110_000:
        messages.append("INFO snapshot uploaded")
    if 120_000 <= second < 120_060:
        messages += ["INFO served request 7"] * 20
    lines += [f"{start + datetime.timedelta(seconds=second)}Z {message}\n" for message in messages]


def findings(folder, names):
    os.mkdir(folder)
    files = [open(f"{folder}/{name}", "w") for name in names]
    for line in lines:
        random.choice(files).write(line)
    for file in files:
        file.close()

    return run("follow", f"{folder}/app.log", "--once", state=f"{folder}/state").splitlines()[1:]


together = findings("together", ["app.log"])
assert [row[:5] for row in together[::3]] == ["FLOOD", "QUIET", ""], together
apart = findings("apart", ["app.log", "app.log.1", "app.log.2", "app.2024-05-01.log"])
assert apart == together, apart
