"""Makes up a job seeker's history, scatters it over a real disk with misleading names and times,
and checks the built program's report against what really happened.

To try another size by hand: PROGRAM=... python3 made_up.py DRAFTS SEED [HABIT...]
The habits are jobs, dates-apart, trims, tailors and rewraps.
"""
import os
import random
import re
import subprocess
import sys
import tempfile
import textwrap
from pathlib import Path
from time import gmtime, localtime, strftime

DAY = 86_400
START = 1_420_000_000
RESTORED = START + 3_500 * DAY
PAGE = 28  # lines
WIDE = 200  # columns, which no line fills
VERBS = "Led Built Ran Cut Planned Audited Launched Repaired Taught Wrote Moved Tested".split()
NOUNS = """payroll ovens routes menus stock rotas invoices vans suppliers recipes orders kitchens
stalls budgets apprentices contracts displays deliveries freezers tills""".split()


def bullet(rng):
    a, b, c, d = rng.sample(NOUNS, 4)
    return f"- {rng.choice(VERBS)} {rng.randrange(2, 900)} {a} and {b} for {c}, saving {d}"


def time_written(index, count):
    return START + index * 3_000 * DAY // count


def change_jobs(lines, index, count):
    year = gmtime(time_written(index, count)).tm_year
    closed = [line.replace("-present", f"-{year}") for line in lines]
    # Only the latest jobs are kept, so the older drafts predate this one just through a chain.
    dropped = [line for line in closed if line.startswith("Baker")][:-2]
    return [line for line in closed if line not in dropped] + [f"Baker no{index}, {year}-present"]


def revise(rng, lines):
    lines = list(lines)
    if rng.random() < 0.3:
        del lines[rng.randrange(2, len(lines))]
    if rng.random() < 0.3:
        at = rng.randrange(2, len(lines))
        lines[at] = re.sub(r"\d+", str(rng.randrange(2, 900)), lines[at])
    for _ in range(rng.randrange(1, 3)):
        lines.insert(rng.randrange(2, len(lines)), bullet(rng))
    return lines


def trim(rng, lines):
    """Cuts bullets until the rest fits on a page."""
    cut = rng.sample([line for line in lines if line.startswith("-")], len(lines) - PAGE)
    return [line for line in lines if line not in cut]


def lay_out(lines, width, has_dates_apart):
    shown = []
    for line in lines:
        is_split = has_dates_apart and line.startswith("Baker")
        shown += line.split(", ") if is_split else textwrap.wrap(line, width)
    return shown


def make_history(rng, count, habits):
    """Returns each draft's lines and the index of its parent, from oldest to newest."""
    heading = "Seeking work at shop0" if "tailors" in habits else "EXPERIENCE"
    contents, widths = [["Zoë Lee", heading] + [bullet(rng) for _ in range(40)]], [WIDE]
    drafts, parents = [contents[0]], [None]
    while len(drafts) < count:
        # Most drafts start from the one before, and the rest go back to an early one.
        is_branch = rng.random() < 0.25
        parent = rng.randrange(min(len(drafts), 30)) if is_branch else len(drafts) - 1
        lines, width = contents[parent], widths[parent]
        if "trims" in habits and len(lines) > PAGE + 10 and rng.random() < 0.15:
            lines = trim(rng, lines)
        elif "tailors" in habits and rng.random() < 0.25:
            lines = [lines[0], f"Seeking work at shop{len(drafts)}"] + lines[2:]
        elif "rewraps" in habits and rng.random() < 0.2:
            width = rng.choice([30, 40, 50, WIDE])
            lines = revise(rng, lines) if rng.random() < 0.5 else lines
        else:
            lines = revise(rng, lines)
            if "jobs" in habits and rng.random() < 0.5:
                lines = change_jobs(lines, len(drafts), count)
        draft = lay_out(lines, width, "dates-apart" in habits)
        if draft not in drafts:
            contents.append(lines)
            widths.append(width)
            drafts.append(draft)
            parents.append(parent)
    return drafts, parents


def scatter(rng, drafts):
    """Returns each file as its draft's index, its bytes and its time."""
    files = []
    ended = {line[:-4] for lines in drafts for line in lines if re.search(r"-\d{4}$", line)}
    for index, lines in enumerate(drafts):
        written = time_written(index, len(drafts))
        times = [rng.choices([written, 0, RESTORED, 4_000_000_000], [14, 1, 4, 1])[0]]
        if job := next((line for line in lines if line.endswith("-present")), None):
            # It may come from a slow clock, or have been downloaded again after the job ended.
            late = RESTORED + (index + 1) * 3_600 if job[: -len("present")] in ended else written
            times = [rng.choices([times[0], written - 5_000 * DAY, late], [4, 1, 1])[0]]
        if rng.random() < 0.4:
            times.append(RESTORED)
        for time in times:
            ending, encoding = rng.choice([("\n", "utf-8"), ("\r\n", "cp1252"), ("\r\n", "utf-16")])
            files.append((index, (ending.join(lines) + ending).encode(encoding), time))
    return files


def survey(rng, files, corrections=(), options=()):
    """Saves the files under random names, and returns the report and each path's draft. Each
    correction is an option and a draft, which is named by any one of its files."""
    with tempfile.TemporaryDirectory(dir=".") as top:
        owners, finals = {}, rng.sample(range(len(files)), 5)
        for at, (index, contents, time) in enumerate(files):
            name = "final" if at in finals else rng.choice(["cv", "résumé", "old", "untitled"])
            relative = f"disk/{rng.choice(['backup', 'downloads', 'usb/docs'])}/{name} ({at}).txt"
            path = Path(top, relative)
            path.parent.mkdir(parents=True, exist_ok=True)
            path.write_bytes(contents)
            os.utime(path, (time, time))
            owners[relative] = index
        Path(top, "disk/resume final.txt").write_text("Bo Chan\nEXPERIENCE\n- Welded hulls\n")

        def snapshot():
            return {path: path.stat().st_ctime_ns for path in Path(top).rglob("*")}

        before = snapshot()
        example = next(path for path, index in owners.items() if index == 3)
        command = [os.environ["PROGRAM"], example, "disk", *options]
        for option, draft in corrections:
            command += [option, rng.choice([path for path in owners if owners[path] == draft])]
        report = subprocess.run(command, cwd=top, check=True, stdout=subprocess.PIPE).stdout
        assert snapshot() == before, "the disk was changed"
        return report.decode(), owners


def section(report, title):
    return next(part for part in report.split("\n\n") if part.startswith(title)).splitlines()[1:]


def read_tree(report, owners):
    """Returns each draft's parent, and the draft that has each number, having checked that each is
    shown once, with all its files."""
    paths, parents = {}, {}
    for line in section(report, "FAMILY TREE"):
        if heading := re.search(r"[○●] (#\d+)  (?:earliest|from (#\d+))", line):
            number, parent = heading.groups()
            assert parent is None or parent in paths, f"{number} comes before its parent"
            paths[number], parents[number] = [], parent
        else:
            paths[number].append(line.lstrip("│ "))
    drafts = {number: owners[listed[0]] for number, listed in paths.items()}
    assert sorted(drafts.values()) == sorted(set(owners.values()))
    for number, listed in paths.items():
        assert sorted(listed) == sorted(path for path in owners if owners[path] == drafts[number])
    return {drafts[number]: drafts.get(parent) for number, parent in parents.items()}, drafts


def check_headings(report, files, parents, tips, numbers):
    """Checks each draft's mark and date, and that none descends from one believed to be newer."""
    believed = {}
    heading = r"([○●]) (#\d+)  .*  \(([\d-]{10})( not believed.*)?\)$"
    headings = re.findall(heading, report, re.MULTILINE)
    assert len(headings) == len(parents)
    for mark, number, day, doubt in headings:
        draft = ancestor = numbers[number]
        assert (mark == "●") == (draft in tips), f"{number} has the wrong mark"
        assert day in [strftime("%F", localtime(time)) for at, _, time in files if at == draft]
        if not doubt:
            believed[draft] = day
            while (ancestor := parents[ancestor]) is not None:
                assert believed.get(ancestor, day) <= day, f"{number} is older than an ancestor"


def passages(report, title):
    """Returns the heading and the lines of each passage in a section, which may be missing."""
    found = []
    for line in section(report, title) if f"\n{title}" in report else []:
        if line.startswith(" "):
            found[-1][1].append(line.strip())
        else:
            found.append((line, []))
    return [(heading, lines) for heading, lines in found if lines]


def words(*lines):
    return " " + " ".join(re.findall(r"\w+", " ".join(lines).lower())) + " "


def check_lost(report, drafts, tips, numbers):
    """Checks that what's shown as lost or reworded is just what no tip has."""
    lost = passages(report, "LOST")
    tip_lines = {line for tip in tips for line in drafts[tip]}
    for heading, lines in passages(report, "EARLIER"):
        lost.append((heading, [line.removeprefix("was: ") for line in lines[::2]]))
        assert {line.removeprefix("now: ") for line in lines[1::2]} <= tip_lines, heading

    for heading, lines in lost:
        number, start = re.fullmatch(r"Last in (#\d+), .*, line (\d+)", heading).groups()
        assert drafts[numbers[number]][int(start) - 1 :][: len(lines)] == lines, heading

    in_tips = "\n".join(words(*drafts[tip]) for tip in tips)
    shown = [words(line) for _, lines in lost for line in lines]
    assert len(set(shown)) == len(shown), "a line is shown twice"
    assert not any(line in in_tips for line in shown), "a tip has a line that's called lost"

    in_report = "\n".join(words(*lines) for _, lines in lost)
    for line in {line for lines in drafts for line in lines} - tip_lines:
        assert words(line) in in_report or words(line) in in_tips, f"{line} isn't shown"


def check_survivors(report, drafts, tips, numbers, parents):
    """Checks the drafts that are named for each passage that's still in a tip."""
    texts = [words(*lines) for lines in drafts]
    for heading, lines in passages(report, "DROPPED"):
        dropped_by, kept_by = (
            [numbers[number] for number in re.findall(r"#\d+", part)] for part in heading.split(";")
        )
        assert dropped_by and kept_by, heading
        for line in map(words, lines):
            assert sorted(kept_by) == sorted(tip for tip in tips if line in texts[tip]), heading
            assert all(line in texts[parents[at]] and line not in texts[at] for at in dropped_by)


def check(count, seed, habits):
    """Returns how many drafts were given their true parent."""
    rng = random.Random(seed)
    drafts, true_parents = make_history(rng, count, habits)
    files = scatter(rng, drafts)
    report, owners = survey(rng, files)
    parents, numbers = read_tree(report, owners)
    assert read_tree(*survey(rng, files)) == (parents, numbers), "other names gave another tree"

    tips = set(parents) - set(parents.values())
    assert {owners[line.split("  ")[1]] for line in section(report, "BRANCH TIPS")} == tips
    check_headings(report, files, parents, tips, numbers)
    check_lost(report, drafts, tips, numbers)
    check_survivors(report, drafts, tips, numbers, parents)
    if "rewraps" not in habits:
        in_tips = {line for tip in tips for line in drafts[tip]}
        lost = [line.strip() for line in section(report, "LOST") if line.startswith(" ")]
        reworded = re.findall(r"^    was: (.*)$", report, re.MULTILINE)
        written = {line for lines in drafts for line in lines}
        assert sorted(lost + reworded) == sorted(written - in_tips)
    return sum(parents[index] == parent for index, parent in enumerate(true_parents))


def check_all(count, seeds, habits):
    """Returns the share of drafts that were given their true parent."""
    right = [check(count, seed, habits) for seed in seeds]
    print(f"Of {count} drafts with habits {habits}, these have their true parent: {right}")
    return sum(right) / (count * len(right))


if __name__ == "__main__":
    check_all(int(sys.argv[1]), [int(sys.argv[2])], sys.argv[3:])
