#!/usr/bin/env python3
"""Runs a copy of the built program whose old module misbehaves, and checks how it ends."""
import os
import shutil
import subprocess
from pathlib import Path

built = Path(os.environ["PROGRAM"])
program = Path(shutil.copy(built, Path.cwd()))
foreign = shutil.copytree(f"{built}.foreign", f"{program}.foreign", symlinks=True)
[module] = Path(foreign).rglob("patch_order.py")
source = module.read_text()

# Python would use its compiled copy, and never see the changes.
for compiled in module.parent.rglob("patch_order.*.pyc"):
    compiled.unlink()


def run_with(addition):
    module.write_text(f"{source}\n{addition}\n")
    design = "patch a red at 0 0\n#\npatch b blue at 0 0\n#\n"
    return subprocess.run([program, "-"], input=design, capture_output=True, text=True, timeout=60)


def check_refused(function, body):
    ended = run_with(f"import os, sys\ndef {function}(_): {body}")
    assert (ended.returncode, ended.stdout) == (3, ""), (function, body, ended.returncode)
    assert ended.stderr.splitlines()[-1].startswith("rethread: the old Python module"), ended.stderr


assert run_with("").returncode == 0

# However a function ends, other than with a right answer, Python gets the blame.
endings = ["raise ValueError", "raise KeyboardInterrupt", "sys.exit('no grid')", "os._exit(0)", "os.abort()"]
answers = [None, 7, "text", [], [None, None]]
for index in [None, -1, 2, 1 << 70, 0.5, "0"]:
    answers += [[[], [index]], [("red", [0]), ("blue", [index])]]
answers += [[(color, [0]), ("blue", [1])] for color in [None, b"\xff", "\ud800", "green"]]

for function in ["find_overlaps", "merge_neighbors"]:
    for body in endings + [f"return {answer!a}" for answer in answers]:
        check_refused(function, body)
