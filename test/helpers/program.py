"""Runs the built program, whose path is in PROGRAM."""
import os
import subprocess
import time

# README.md promises a class's queue within this many seconds by the clock.
TIME_LIMIT = 10


def run(*arguments):
    """Returns the report."""
    return subprocess.check_output([os.environ["PROGRAM"], *arguments], text=True)


def run_in_time(label, arguments, tries=1):
    """Returns the report, and fails unless one of the tries gives it within the limit."""
    reports = []
    for _ in range(tries):
        start = time.monotonic()
        reports.append(run(*arguments))
        seconds = time.monotonic() - start
        print(f"{label}: {seconds:.1f} s", flush=True)
        assert reports[-1] == reports[0]
        if seconds < TIME_LIMIT:
            return reports[0]

    raise AssertionError(f"{label} took too long")
