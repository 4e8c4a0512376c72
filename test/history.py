#!/usr/bin/env python3
"""Checks the built program on made-up histories that mostly grow."""
import sys

sys.dont_write_bytecode = True
from made_up import check_all

for habits in [], ["jobs"]:
    for count, seed in [(60, seed) for seed in range(20)] + [(1_000, 0)]:
        assert check_all(count, [seed], habits) >= 0.9
