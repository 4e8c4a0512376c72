#!/usr/bin/env python3
"""Checks that the built program believes every time in made-up histories where all are true. Each
draft gets a new headline, one more line or both, so many are equally far from several others."""
import random
import sys

sys.dont_write_bytecode = True
import made_up

for seed in range(100):
    rng = random.Random(seed)
    drafts = [["Zoë Lee", "Seeking work at shop0"] + [made_up.bullet(rng) for _ in range(40)]]
    while len(drafts) < 60:
        lines = list(drafts[-1] if rng.random() < 0.7 else rng.choice(drafts))
        edits = rng.choice([["headline"], ["line"], ["headline", "line"]])
        if "headline" in edits:
            lines[1] = f"Seeking work at shop{len(drafts)}"
        if "line" in edits:
            lines.append(made_up.bullet(rng))
        drafts.append(lines)

    files, time = [], made_up.START
    for index, lines in enumerate(drafts):
        time += made_up.DAY * rng.choice([rng.randint(1, 5), rng.randint(30, 100)])
        files.append((index, "\n".join(lines).encode(), time))

    report, _ = made_up.survey(rng, files)
    assert "not believed" not in report, f"a true time was doubted with seed {seed}"
