#!/usr/bin/env python3
# Gives the built program, $PROGRAM, the most values that one template can hold: a line of 200 words
# with 66 blanks, eight long words in each, and all 500 statuses. Then a ninth word frees every blank.
import re
from program import run

BLANKS = 66


def line(letter, status):
    return " ".join([f"{letter * 230} was said"] * BLANKS) + f" status={status}\n"


def follow(lines):
    with open("app.log", "a") as log:
        log.writelines(lines)
    return run("follow", "app.log", "--once", "--learn", "0s")


digest = follow(line("stuvwxyz"[number % 8], 100 + number % 500) for number in range(4000))
assert f": 1 new, {BLANKS * 7 + 499} changed\n" in digest, digest[:200]
assert re.findall(r"with status (\d+)", digest) == [str(status) for status in range(500, 510)]
assert run("values").splitlines()[1:] == [
    *(f"    blank {blank + 1} x500 {letter * 230}" for blank in range(BLANKS) for letter in "stuvwxyz"),
    *(f"    status x8 {status}" for status in range(100, 600)),
]

assert f": {BLANKS} changed\n" in follow([line("r", 200)])
assert run("values").count(" free\n") == BLANKS
assert follow([line("q", 200)]) == ""
