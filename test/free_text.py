#!/usr/bin/env python3
# Gives the built program, $PROGRAM, free text, in which nearly every line is a template of its own.
# It goes by processor time, so that other work on the machine matters less.
import datetime, itertools, os, random, resource, string, subprocess, tempfile

PROGRAM = os.environ["PROGRAM"]
random.seed(1)


def word():
    return "".join(random.choices(string.ascii_lowercase, k=7))


def run(folder, *arguments):
    command = [PROGRAM, *arguments, "--state", f"{folder}/state"]
    return subprocess.run(command, check=True, capture_output=True, text=True, timeout=40).stdout


def seconds_to_follow(folder, messages):
    start = datetime.datetime(2024, 5, 1)
    with open(f"{folder}/app.log", "a") as log:
        for number, message in enumerate(messages):
            log.write(f"{start + datetime.timedelta(seconds=number // 10)}Z {message}\n")

    before = resource.getrusage(resource.RUSAGE_CHILDREN)
    run(folder, "follow", f"{folder}/app.log", "--once")
    after = resource.getrusage(resource.RUSAGE_CHILDREN)
    return after.ru_utime + after.ru_stime - before.ru_utime - before.ru_stime


with tempfile.TemporaryDirectory(dir=".") as folder:
    searches = seconds_to_follow(folder, (f"INFO search for {word()} {word()} {word()}" for _ in range(100_000)))
    assert searches < 10, searches
    ordinary = seconds_to_follow(folder, ["INFO cache hit on key 7"] * 20_000)
    assert ordinary < 2 * searches, (ordinary, searches)
    assert run(folder, "templates").startswith("120,000 lines, 100,001 templates\n")
    assert run(folder, "drop", *(str(number) for number in range(1, 100_001))) == "dropped 100,000 templates\n"
    assert run(folder, "templates").startswith("120,000 lines, 1 template\n100,000 in dropped templates\n#100001 ")

VOCABULARY = [word() for _ in range(50_000)]
WEIGHTS = list(itertools.accumulate(1 / rank for rank in range(1, len(VOCABULARY) + 1)))


def reworded():
    words = [word() for _ in range(4)]
    first = " ".join(words)
    words[random.randrange(4)] = word()
    return [f"INFO search for {first}", f"INFO search for {' '.join(words)}"]


# Each makes a line or two. Some leave a blank in every template, or words that many templates share.
KINDS = {
    "one word": lambda: [f"INFO {word()}"],
    "any length": lambda: [" ".join(word() for _ in range(random.randrange(1, 20)))],
    "fields": lambda: [f"INFO user={word()} query={word()} page={word()} from={word()}"],
    "reworded": reworded,
    "prose": lambda: ["INFO said " + " ".join(random.choices(VOCABULARY, cum_weights=WEIGHTS, k=8))],
}

# If each line were compared with a fixed share of the templates, it would take 64 times as long.
for name, make in KINDS.items():
    times = []
    for count in [5_000, 40_000]:
        with tempfile.TemporaryDirectory(dir=".") as folder:
            times.append(seconds_to_follow(folder, (line for _ in range(count) for line in make())))
    assert times[1] < 24 * times[0], (name, times)
