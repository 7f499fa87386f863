#!/usr/bin/env python3
"""Runs each `sh` block of README.md in order. It has to print the `text` block that follows it, if
there is one, and no warning."""
import os
import pathlib
import re
import shutil
import subprocess

PROJECT = pathlib.Path(__file__).resolve().parent.parent

# This folder stands for the project's, just after `stet build`.
shutil.copytree(PROJECT / "examples", "examples")
os.mkdir("tmp")
os.symlink(os.environ["PROGRAM"], "tmp/main")

readme = (PROJECT / "README.md").read_text(encoding="utf-8")
blocks = re.findall(r"^```(\w+)\n(.*?)^```$", readme, re.MULTILINE | re.DOTALL)
assert [kind for kind, _ in blocks[:2]] == ["sh", "text"], "it begins with an example and its output"
for (kind, commands), (next_kind, shown) in zip(blocks, blocks[1:] + [(None, None)]):
    if kind != "sh":
        continue
    run = subprocess.run(["sh", "-ec", commands], capture_output=True, encoding="utf-8")
    assert run.returncode == 0 and not run.stderr, f"{commands}failed: {run.stderr}"
    assert next_kind != "text" or run.stdout == shown, f"{commands}printed:\n{run.stdout}"
