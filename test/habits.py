#!/usr/bin/env python3
"""Checks the built program on made-up histories whose drafts are also cut down or laid out anew."""
import sys

sys.dont_write_bytecode = True
from made_up import check_all

# These often leave two parents equally likely, so they're judged over all their histories.
for habits in ["trims"], ["tailors"], ["rewraps"], ["jobs", "dates-apart"]:
    assert check_all(60, range(20), habits) >= 0.9

# Two thirds of the misses here are among copies that differ only in their layout or their tailored
# line. No wording can say which of those a draft was made from.
assert check_all(60, range(20), ["trims", "tailors", "rewraps", "jobs", "dates-apart"]) >= 0.85
