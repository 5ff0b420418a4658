# Runs the built program, $PROGRAM, for the scripts beside this file.
import os, subprocess

PROGRAM = os.environ["PROGRAM"]


def run(*arguments, state="state", timeout=None):
    """Returns what the command printed. It has to exit with 0."""
    command = [PROGRAM, *arguments, "--state", state]
    return subprocess.run(command, check=True, capture_output=True, text=True, timeout=timeout).stdout
