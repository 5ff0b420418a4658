#!/usr/bin/env python3
# Runs README.md's example with the built program, $PROGRAM. It has to print what README.md shows.
import os, pathlib, re, subprocess
from program import PROGRAM

readme = (pathlib.Path(__file__).parent.parent / "README.md").read_text()
commands = "".join(re.findall(r"^```sh\n(.*?)^```", readme, re.M | re.S))
[shown] = re.findall(r"^```text\n(.*?)^```", readme, re.M | re.S)


def without_its_time(digest):
    return re.sub(r"^Digest 1, .*: ", "Digest 1: ", digest).strip()


os.symlink(PROGRAM, "unseen")
os.environ["TMPDIR"] = os.getcwd()
printed = subprocess.run(["sh", "-ec", commands], check=True, capture_output=True, text=True).stdout
assert without_its_time(printed) == without_its_time(shown), printed
