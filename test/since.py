#!/usr/bin/env python3
"""Checks that --since changes just what it should in the built program's reports. What's expected
is worked out from the report without it, by the dates that are shown there."""
import os
import random
import re
import sys
from datetime import date, timedelta

sys.dont_write_bytecode = True
import made_up


def older(count):
    return f"{count} older tip{'' if count == 1 else 's'}"


def shortened(report, since):
    tips = made_up.section(report, "BRANCH TIPS")
    # A time that isn't believed, or a draft that's still in use, has more after its date.
    dated = [re.fullmatch(r"(#\d+)  .*  \(([\d-]{10})\)", line) for line in tips]
    old = {tip[1] for tip in dated if tip and tip[2] < since}
    listed = [line for line in tips if line.split()[0] not in old]
    counted = [f"{older(len(old))} not shown."] if old else []

    def still_in(heading):
        numbers = heading[2].split(", ")
        named = [number for number in numbers if number not in old]
        parts = [", ".join(named)] if named else []
        if len(named) < len(numbers):
            parts.append(older(len(numbers) - len(named)))
        return heading[1] + " and ".join(parts)

    report = report.replace("\n".join(tips), "\n".join(listed + counted))
    return re.sub(r"^(Dropped by .*; still in )(.*)$", still_in, report, flags=re.MULTILINE)


def check(count, seed, days_tried):
    rng = random.Random(seed)
    drafts, _ = made_up.make_history(rng, count, ["trims", "tailors", "jobs"])
    files = made_up.scatter(rng, drafts)
    in_use = [("--tip", draft) for draft in rng.sample(range(count), seed % 3)]

    def report(*options):
        # The same seed gives the files the same names each time.
        return made_up.survey(random.Random(seed), files, in_use, options)[0]

    whole = report()
    days = re.findall(r"\(([\d-]{10})\)", "\n".join(made_up.section(whole, "BRANCH TIPS")))
    for day in rng.sample(days, days_tried):
        next_day = str(date.fromisoformat(day) + timedelta(days=1))
        for since in day, next_day:
            assert report("--since", since) == shortened(whole, since), f"{seed}, since {since}"
    assert report("--since", "9999-12-31") == shortened(whole, "9999-12-31") != whole


for seed, zone in enumerate(["UTC0", "EST5EDT,M3.2.0,M11.1.0", "NZDT-13", "HST10"] * 2):
    os.environ["TZ"] = zone
    check(60, seed, days_tried=4)
check(1_000, 0, days_tried=0)
