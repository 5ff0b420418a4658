#!/usr/bin/env python3
# Gives the built program, $PROGRAM, free text, in which nearly every line is a template of its own.
# It goes by processor time, so that other work on the machine matters less.
import contextlib, datetime, functools, itertools, random, resource, string, tempfile
import program

run = functools.partial(program.run, timeout=40)
random.seed(1)


def word():
    return "".join(random.choices(string.ascii_lowercase, k=7))


def seconds_to_follow(messages):
    start = datetime.datetime(2024, 5, 1)
    with open("app.log", "a") as log:
        for number, message in enumerate(messages):
            log.write(f"{start + datetime.timedelta(seconds=number // 10)}Z {message}\n")

    before = resource.getrusage(resource.RUSAGE_CHILDREN)
    run("follow", "app.log", "--once")
    after = resource.getrusage(resource.RUSAGE_CHILDREN)
    return after.ru_utime + after.ru_stime - before.ru_utime - before.ru_stime


with tempfile.TemporaryDirectory(dir=".") as folder, contextlib.chdir(folder):
    searches = seconds_to_follow(f"INFO search for {word()} {word()} {word()}" for _ in range(100_000))
    assert searches < 10, searches
    ordinary = seconds_to_follow(["INFO cache hit on key 7"] * 20_000)
    assert ordinary < 2 * searches, (ordinary, searches)
    assert run("templates").startswith("120,000 lines, 100,001 templates\n")
    assert run("drop", *(str(number) for number in range(1, 100_001))) == "dropped 100,000 templates\n"
    assert run("templates").startswith("120,000 lines, 1 template\n100,000 in dropped templates\n#100001 ")

VOCABULARY = [word() for _ in range(50_000)]
WEIGHTS = list(itertools.accumulate(1 / rank for rank in range(1, len(VOCABULARY) + 1)))


def reworded():
    words = [word() for _ in range(4)]
    first = " ".join(words)
    words[random.randrange(4)] = word()
    return [f"INFO search for {first}", f"INFO search for {' '.join(words)}"]


# Each makes a line or two. Some leave a blank in every template, or words that many templates share.
KINDS = {
    "one word": lambda: [f"INFO {word()}"],
    "any length": lambda: [" ".join(word() for _ in range(random.randrange(1, 20)))],
    "fields": lambda: [f"INFO user={word()} query={word()} page={word()} from={word()}"],
    "reworded": reworded,
    "prose": lambda: ["INFO said " + " ".join(random.choices(VOCABULARY, cum_weights=WEIGHTS, k=8))],
}

# If each line were compared with a fixed share of the templates, it would take 64 times as long.
for name, make in KINDS.items():
    times = []
    for count in [5_000, 40_000]:
        with tempfile.TemporaryDirectory(dir=".") as folder, contextlib.chdir(folder):
            times.append(seconds_to_follow(line for _ in range(count) for line in make()))
    assert times[1] < 24 * times[0], (name, times)
