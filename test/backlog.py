#!/usr/bin/env python3
# Gives the built program, $PROGRAM, three days of backlog at once: a million lines, one of 100 MB,
# and one new shape, one flood and one silence. It has to report just those three.
import datetime, re
from program import run

SECONDS = 3 * 86400
USERS = ["ann", "bo", "cy", "dee"]
start = datetime.datetime(2024, 5, 1)
total = 0

with open("app.log", "w") as log:
    for second in range(SECONDS):
        messages = [f"INFO GET /users/{second * n}/cart status=200 took={n}ms" for n in range(3)]
        messages.append(f"INFO user {USERS[second % 4]} logged in from 10.0.0.{second % 250}")
        if second == 5:
            messages.append("DEBUG dump " + "x" * 100_000_000)
        if second % 10 == 0:
            messages.append(f"WARN retrying query {second}")
        if second % 300 == 0 and second < 250_000:
            messages.append(f"INFO snapshot {second} uploaded")
        if 180_000 <= second < 180_120:
            messages += [f"WARN retrying query {second}"] * 30
        if second == 210_000:
            messages.append("ERROR payment 7 declined")
        time = start + datetime.timedelta(seconds=second)
        log.writelines(f"{time}Z {message}\n" for message in messages)
        total += len(messages)

digest = run("follow", "app.log", "--once")
assert re.findall(r"^([A-Z]+) +#\d+ (.*)$", digest, re.M) == [
    ("NEW", "<#> ERROR payment <#> declined"),
    ("FLOOD", "<#> WARN retrying query <#>"),
    ("QUIET", "<#> INFO snapshot <#> uploaded"),
], digest
assert "1,806 lines in the minute" in digest, digest
assert run("follow", "app.log", "--once") == ""
assert run("templates").startswith(f"{total:,} lines, 6 templates\n#1 ")
