#!/usr/bin/env python3
# Runs README.md's examples as they're shown.
import os
import re
import resource
import subprocess

from helpers import PROGRAM

with open(os.path.join(os.path.dirname(__file__), "..", "README.md"), encoding="utf-8") as file:
    readme = file.read()


def blocks(kind):
    return re.findall(f"```{kind}\n(.*?)```", readme, re.DOTALL)


os.mkdir("tmp")
os.symlink(PROGRAM, "tmp/main")
[plan] = blocks("json")
with open("plan.json", "w") as file:
    file.write(plan)

examples = re.split(r"(?m)^\$ ", "".join(blocks("console")))[1:]
assert examples
for example in examples:
    line, _, shown = example.partition("\n")
    result = subprocess.run(line, shell=True, capture_output=True, text=True, timeout=60)
    assert result.stdout == shown, result

# The plan needs as many files as it says.
[files] = re.findall(r"=\s(\d+) files", readme)
refused = subprocess.run(
    [PROGRAM, "run", "plan.json", "--data", "data"], capture_output=True, text=True, timeout=60,
    preexec_fn=lambda: resource.setrlimit(resource.RLIMIT_NOFILE, (64, 64)))
assert f"need {files} open files" in refused.stderr, refused
