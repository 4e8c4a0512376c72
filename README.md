# draft-tree

draft-tree finds the drafts of your résumé that are scattered over old backups and download folders,
and works out which came from which by their wording. It shows the latest draft on each branch,
which it calls a tip, and the passages that were dropped along the way. It only reads your files.

## Trying it
Build the program from this folder, and then move to an empty one.

    stet release -o out/draft-tree
    PATH="$PWD/out:$PATH"
    cd "$(mktemp -d)"

These commands make four drafts and a copy, and give them dates. The last one runs the survey. Its
first operand is any one draft, called the example, and the rest are folders to search.

```sh
mkdir cv
cat > cv/final.txt <<END
Maya Okafor
Seasoned analyst open to offers
Data Analyst, Harbour Logistics, 2017-2021
Led a team of 5 analysts through a warehouse migration
Designed a route cost model
BSc Economics, University of Leeds
END
cp cv/final.txt cv/backup.txt
sed 's/^Seasoned.*/Seeking a credit risk role/' cv/final.txt > cv/bank.txt
sed 's/^Seasoned.*/Keen on hospital demand planning/' cv/final.txt > cv/hospital.txt
sed '/^Designed/d' cv/final.txt > cv/short.txt
touch -d 2022-01-10 cv/final.txt
touch -d 2022-02-10 cv/bank.txt
touch -d 2023-03-10 cv/hospital.txt
touch -d 2023-04-10 cv/short.txt
touch -d 2024-05-05 cv/backup.txt

draft-tree cv/final.txt cv
```

```text
Found 4 drafts in 5 files, after searching 5 files.

FAMILY TREE
○ #1  earliest  (2022-01-10)
│   cv/final.txt
│   cv/backup.txt
├─● #2  from #1, +0 -1 lines  (2023-04-10)
│     cv/short.txt
○ #3  from #1, +1 -1 lines  (2022-02-10)
│   cv/bank.txt
● #4  from #3, +1 -1 lines  (2023-03-10)
    cv/hospital.txt

BRANCH TIPS
#2  cv/short.txt  (2023-04-10)
#4  cv/hospital.txt  (2023-03-10)

LOST PASSAGES (in none of the tips)
Last in #3, cv/bank.txt, line 2
    Seeking a credit risk role

DROPPED, BUT STILL IN A TIP
Dropped by #3; still in #2
    Seasoned analyst open to offers
Dropped by #2; still in #4
    Designed a route cost model
```

Each distinct text is one draft, with all its files listed under it, and ● marks a tip. A name such
as "final" carries no weight. If there are any, the report goes on to list lines that were only
reworded, and files that came close to being taken for drafts.

A file is a draft if it shares 30% of its wording with the example, which `--resemblance PERCENT`
changes. You can save a report among your drafts, and it won't be taken for one.

File times set the direction only where they look believable, and the report says why it doubts one.
An open range counts for more than a time. A draft that says "2017-present" of a job predates one
that gives it as "2017-2021", so it never descends from that one, even if its file is the newer.
[NOTES.md](NOTES.md) has the finer rules.

The program exits with 0 after a full survey. It exits with 1 if some files couldn't be read, and
then it names them and reports on the rest. It exits with 2 if an argument can't be used or a
correction is refused, and with 3 if the report couldn't be written, or 141 if a pipe was closed.

## Keeping old tips out of the way
`--since DATE` counts the tips that the report dates before that day, in place of naming them.

```sh
draft-tree cv/final.txt cv --since 2023-04-01 | sed -n '/^BRANCH TIPS/,$p'
```

```text
BRANCH TIPS
#2  cv/short.txt  (2023-04-10)
1 older tip not shown.

LOST PASSAGES (in none of the tips)
Last in #3, cv/bank.txt, line 2
    Seeking a credit risk role

DROPPED, BUT STILL IN A TIP
Dropped by #3; still in #2
    Seasoned analyst open to offers
Dropped by #2; still in 1 older tip
    Designed a route cost model
```

The rest of the report stays as it is. An old tip keeps its ● in the tree, and what it has isn't
lost. A tip is never old if its time isn't believed, or if `--tip` says that it's still in use. The
date is refused unless it's written as YYYY-MM-DD and is on the calendar.

## Correcting the survey
The tree is only the likeliest one, so you can tell the program what you know. Each correction may
be given many times. A file stands for its text, so naming one copy covers the others. Nothing is
saved between runs.

- `--child FILE --parent FILE` says that one draft came directly from the other, whatever the
  wording and times say. The first `--child` goes with the first `--parent`, and so on.
- `--tip FILE` says that you still use a draft, so it's a tip even if it has children.
- `--leave-out FILE` says that a text isn't a draft.

Above, hospital.txt seemed to come from bank.txt. Suppose that both were tailored from final.txt,
which you still use, and that the folder also has a letter which would pass for a draft.

```sh
{ echo 'Dear hiring manager'; sed -n 4,5p cv/final.txt; } > cv/letter.txt
touch -d 2023-06-10 cv/letter.txt

draft-tree cv/final.txt cv --child cv/hospital.txt --parent cv/final.txt \
    --tip cv/final.txt --leave-out cv/letter.txt
```

```text
Found 4 drafts in 5 files, after searching 6 files.

FAMILY TREE
● #1  earliest  (2022-01-10)
│   cv/final.txt
│   cv/backup.txt
├─● #2  from #1, +1 -1 lines  (2022-02-10)
│     cv/bank.txt
├─● #3  from #1 as stated, +1 -1 lines  (2023-03-10)
│     cv/hospital.txt
● #4  from #1, +0 -1 lines  (2023-04-10)
    cv/short.txt

BRANCH TIPS
#1  cv/final.txt  (2022-01-10)  still in use
#2  cv/bank.txt  (2022-02-10)
#3  cv/hospital.txt  (2023-03-10)
#4  cv/short.txt  (2023-04-10)

LOST PASSAGES (in none of the tips)
None.

DROPPED, BUT STILL IN A TIP
Dropped by #2, #3; still in #1, #4
    Seasoned analyst open to offers
Dropped by #4; still in #1, #2, #3
    Designed a route cost model

LEFT OUT
cv/letter.txt
```

A child, a parent or a tip is a draft however little it resembles the example, even if it's outside
the folders. A stated link can change which drafts count as earlier, and so another draft's parent.

The run is refused if a named file isn't plain text with some words in it, a `--child` or `--parent`
has no partner, or the stated links give a draft two parents or make it its own ancestor. You can't
leave out the example's text, or one that another kind of correction names. Only `--leave-out` may
name a saved report.

## Limits
- Drafts have to be plain text, in UTF-8, Windows-1252, or UTF-16 with a byte order mark. Other
  files, such as Word and PDF ones, are passed over with no warning, so save those as text.
- A draft that's far from the example can be missed with no warning. A lower `--resemblance` helps.
- An export, a file that joins two drafts or a copy that was cut short can pass for the latest
  draft, and `--leave-out` removes it. An old backup or download can too, and a wrong clock can make
  a late draft seem the first. Use `--child` and `--parent` to put those in their places.
- The example's time may be believed even if it came from a bulk copy, unless you search its folder.
- A draft that was trimmed or tailored can get the wrong parent, or pass for the earliest. One that
  undoes a change can have a true time doubted. `--child` and `--parent` put the tree right.
- Only "present" opens a range, and not "current" or "now". It's closed only by the same words with
  a full year, so "2018 to present" isn't closed by "2018-2021". An expected end date can close one,
  and so can another job's, if dates are on lines of their own. Other text, such as a phone number
  before "Present address", can pass for a range. `--child` and `--parent` outweigh a range.
- A change such as "$50k" to "£50k", or of a Thai tone mark, passes for formatting. Turkish or Greek
  capitals, spaces around "+", or a bullet that's an unusual letter, such as "Ø", can pass for a
  loss.
- A short line isn't lost if a tip has its words in another sentence. A lost line can be shown
  twice, and a dropped line that's like a new one may not be shown at all. What a line is said to
  have become can be from an older draft on another branch.
- A Windows-1252 copy is sometimes not merged with its original. `--leave-out` removes it.
- Sixty drafts take well under a second. The time grows with the square of their number, to a few
  seconds for a thousand.

## What's proved
These rules are proved of the survey, which is what the program works out before it prints. They
cover just the files that it took for drafts, and the corrections that it accepted. They hold for
any run that finishes, but don't rule out a crash. Most are stated on `Survey.of`, in
src/survey.stet.

**Drafts and the tree**
- Each distinct text is one draft, which has all the files with that text and no others.
- Each draft is in the tree once, is laid out below its parent, and is never its own ancestor.
- A draft's time is that of one of its own files.
- A time is believed only if it's from 1990 to a day from now, isn't within a minute of another
  draft's file, and wasn't found to be stamped along with three other files in its folder.
- No draft descends from a newer one, where both their times are believed.
- No draft descends from one that it was found to predate, whatever the file times say. Working out
  which predates which is only tested. Where the evidence runs in a circle, as when two drafts each
  close a range of the other, only stated links count among those drafts.

**Corrections**
- The tree has every stated link, and just those are marked as stated. This rests on a check in
  every run, which stops the program if a stated parent wasn't put before its child.
- Just the drafts that `--tip` names are marked as still in use. They count as tips in the rules
  about passages.
- Corrections that give a draft two parents are never accepted.

**Old tips**
- When a list of tips is shortened, each is either named or counted, and never both. That the report
  starts from the right list is only tested.
- A tip is counted just when its time is believed, its local date is before the `--since` day, and
  it isn't marked as still in use. Without the option, all are named.

**Passages**

These rules go by words, and a figure such as "250,000" is one word. A text has a line if the line's
words are anywhere in it, in a row, even inside another sentence. It never has a line unless it has
the line's letters in a row, leaving aside any characters that its own bullets are written with.
What counts as a word or a figure is only tested. So is ignoring case, punctuation and bullets, and
completing a wrapped word from the lines beside it. So the proofs don't rule out a reformatted line
being called lost, or a real change going unreported. Both can happen, as [Limits](#limits) says.
- Each line of a lost passage or an earlier wording is from the draft that's named, and no tip has
  it. However words are split, it's never an exact copy of a line in a tip.
- If a draft has a line that no tip has, a lost passage or an earlier wording has it.
- What an earlier wording is said to have become is a line of a tip. The draft that's named didn't
  have that line already, unless the earlier wording was cut down to it. If an ancestor of that
  draft had the line, so does a tip that descends from that draft.
- A passage that's still in a tip comes with every tip that has its lines, and no other. Each draft
  that's said to have dropped it has a parent with lines of the same words, and lacks those lines.

## What's only tested
The tests in src/ check the rules below, and those in src/scenarios/ run the whole program on a
simulated machine. The scripts in test/ run the built program on the examples above, and on made-up
histories with misleading names and times. `stet test --scripts` runs them all.

**Files and the report**
- Drafts are found and decoded, and each file that couldn't be read is named, even on a failing
  disk. Names, and the order in which files are found, carry no weight.
- A saved report counts as an unrelated file, and is refused as a draft.
- The report prints what the survey found, and says how each draft differs from its parent.

**Times and the tree**
- A draft gets the right copy's time, files that were stamped together are found, and every time
  that should be believed is. The right times are at odds with the wording or a correction, and a
  time that isn't believed has no say.
- No time is outvoted if linking the drafts in time order changes the fewest lines that any tree
  could, so long as the times pass the other tests and the latest years never run backward.
- Open ranges are found, and so are the drafts that close them. A draft's own words never close one,
  and predating carries through a chain of ranges and stated links.
- The likeliest parent is usually the true one. In each made-up history that mostly grows, at least
  nine drafts in ten get their true parent. Where drafts are also trimmed, tailored, rewrapped or
  have dates on lines of their own, that's asked of 20 histories together. With all of those at
  once, it's 85%.

**Options**
- Each `--child` is paired with its `--parent`, the copies of a named text are found, and
  `--leave-out` leaves a text out.
- The other refusals are made, with their messages, and corrections that can all hold are accepted.
- `--tip` changes no link and no belief in a time, and repeating a correction is harmless.
- `--since` reads its date, judges a tip by the date that's printed for it, and changes nothing else
  in the report.

**Passages**
- A line isn't lost however either draft is bulleted or wrapped between letters, and part of a word
  or a figure doesn't pass for the whole.
- A lost line that's written the same way in several drafts is shown once, and a passage's lines
  follow each other. The right passages count as reworded, and a dropped passage that a tip still
  has is listed.

## What's enforced as it runs
The limits in package.stet stop the program from changing a file or using the network. An index or a
sum that isn't proved to be in range is checked, and stops the program if it's wrong. The program
also checks that each named draft was found.
