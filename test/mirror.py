#!/usr/bin/env python3
# Mirrors a log on a real disk, which may give a new file the inode of one that was just replaced.
# The built program, $PROGRAM, is run after each file arrives, and has to count every line once.
import datetime, os, random
from program import run

SEED = int(os.environ.get("SEED", "1"))
random.seed(SEED)
start = datetime.datetime(2024, 5, 1)
origin = [[]]  # The lines of app.log, app.log.1 and so on.
written = 0
sent = set()


def send(number):
    with open("logs/.arriving", "w") as file:
        file.writelines(origin[number])
    os.rename("logs/.arriving", f"logs/app.log.{number}" if number else "logs/app.log")
    sent.update(origin[number])
    run("follow", "logs/app.log", "--once")
    total = run("templates").split()[0]
    assert total == f"{len(sent):,}", (SEED, total, len(sent))


os.mkdir("logs")
send(0)
for _ in range(60):
    for _ in range(random.randrange(1, 50)):
        written += 1
        origin[0].append(f"{start + datetime.timedelta(seconds=written)}Z served request {written}\n")
    is_rotated = random.random() < 0.2
    if is_rotated:
        origin.insert(0, [])
    for number in random.sample(range(len(origin)), len(origin)) if is_rotated else [0]:
        send(number)
