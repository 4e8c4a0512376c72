#!/usr/bin/env python3
"""Checks that corrections hold in the built program's reports on made-up histories."""
import random
import re
import sys

sys.dont_write_bytecode = True
import made_up


def check(count, seed, share_stated, is_truthful):
    rng = random.Random(seed)
    drafts, true_parents = made_up.make_history(rng, count, ["trims", "tailors", "jobs"])
    files = made_up.scatter(rng, drafts)

    # Untrue links go against the wording and the times, but make no circle by themselves.
    order = range(count) if is_truthful else rng.sample(range(count), count)
    links = {
        order[at]: true_parents[at] if is_truthful else rng.choice(order[:at])
        for at in rng.sample(range(1, count), round(share_stated * (count - 1)))
    }
    in_use = set(rng.sample(range(count), 3))
    corrections = [("--tip", draft) for draft in in_use]
    for child, parent in links.items():
        corrections += [("--child", child), ("--parent", parent)]

    report, owners = made_up.survey(rng, files, corrections)
    parents, numbers = made_up.read_tree(report, owners)
    stated = re.findall(r"(#\d+)  from (#\d+) as stated, ", report)
    assert {numbers[child]: numbers[parent] for child, parent in stated} == links

    tips = (set(parents) - set(parents.values())) | in_use
    rows = [line.split("  ") for line in made_up.section(report, "BRANCH TIPS")]
    assert {numbers[row[0]] for row in rows} == tips
    assert {numbers[row[0]] for row in rows if row[-1] == "still in use"} == in_use
    made_up.check_headings(report, files, parents, tips, numbers)
    made_up.check_lost(report, drafts, tips, numbers)
    made_up.check_survivors(report, drafts, tips, numbers, parents)


for seed in range(5):
    for share_stated in 0.1, 0.5, 1:
        for is_truthful in True, False:
            check(60, seed, share_stated, is_truthful)
check(1_000, 0, 1, True)
