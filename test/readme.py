#!/usr/bin/env python3
"""Runs the README's examples in order, and checks that each prints what's shown under it."""
import re
import subprocess
from pathlib import Path

readme = Path(__file__).resolve().parent.parent.joinpath("README.md").read_text(encoding="utf-8")
examples = re.findall(r"```sh\n(.*?)```\n+```text\n(.*?)```", readme, re.DOTALL)
assert len(examples) == readme.count("```sh") > 0

as_named = 'draft-tree() { "$PROGRAM" "$@"; }\n'
for commands, shown in examples:
    run = subprocess.run(["bash", "-ec", as_named + commands], check=True, stdout=subprocess.PIPE)
    assert run.stdout.decode() == shown, run.stdout.decode()
