#!/usr/bin/env python3
# Writes to a real log while it's rotated in both of logrotate's ways and to dated names, and kills
# and restarts the follower, $PROGRAM, meanwhile. Every line has to be counted exactly once.
import collections, datetime, os, random, re, shutil, signal, subprocess, time
from program import PROGRAM

SEED = int(os.environ.get("SEED", "1"))
MESSAGES = ["opened", "closed", "paused", "resumed"]
FOLLOW = [PROGRAM, "follow", "logs/app.log", "--state", "state"]
random.seed(SEED)
written = collections.Counter()


def open_log():
    return open("logs/app.log", "ab", buffering=0)


def write(log, count):
    for _ in range(count):
        message = random.choice(MESSAGES)
        written[message] += 1
        now = datetime.datetime.now(datetime.timezone.utc).isoformat()
        line = f"{now} {message} {sum(written.values())}\n".encode()
        half = random.randrange(len(line))
        log.write(line[:half])
        log.write(line[half:])


def shift_old_logs(count):
    for number in range(count, 0, -1):
        os.rename(f"logs/app.log.{number}", f"logs/app.log.{number + 1}")


def start():
    return subprocess.Popen(FOLLOW, stderr=errors)


def counts():
    listing = subprocess.run([PROGRAM, "templates", "--state", "state"], capture_output=True, text=True)
    return {name: int(n) for n, name in re.findall(r"^#\d+ x(\d+) <#> (\w+) <#>$", listing.stdout, re.M)}


os.mkdir("logs")
log = open_log()
errors = open("errors", "a")
follower = start()
try:
    rotations = 0
    for turn in range(150):
        write(log, random.randrange(300))
        time.sleep(random.random() / 10)
        action = random.choice(["none"] * 4 + ["rename", "date", "copytruncate", "restart"])
        if action == "rename":
            shift_old_logs(rotations)
            os.rename("logs/app.log", "logs/app.log.1")
            old, log = log, open_log()
            time.sleep(random.random() / 10)
            write(old, 5)  # The application hasn't reopened its log yet.
            old.close()
            rotations += 1
        elif action == "date":
            os.rename("logs/app.log", f"logs/app-2027-01-06.{turn}.log")
            log.close()
            log = open_log()
        elif action == "copytruncate":
            shift_old_logs(rotations)
            shutil.copyfile("logs/app.log", "logs/app.log.1")
            time.sleep(random.random() / 10)
            os.truncate("logs/app.log", 0)
            rotations += 1
        elif action == "restart":
            stop = random.choice([signal.SIGKILL, signal.SIGTERM])
            follower.send_signal(stop)
            assert follower.wait(30) == -stop, follower.returncode
            follower = start()

    deadline = time.monotonic() + 30
    while counts() != written and time.monotonic() < deadline:
        time.sleep(0.5)
    assert counts() == written, (SEED, counts(), written)
finally:
    follower.kill()
    follower.wait()

subprocess.run(FOLLOW + ["--once"], check=True, stderr=errors)
assert counts() == written, (SEED, counts(), written)
assert open("errors").read() == "", open("errors").read()
