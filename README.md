# draft-tree

Finds the drafts of your résumé that are scattered over old backups and download folders, and works
out which came from which by their wording. It shows the tip of each branch, and the passages that
were dropped along the way. It only reads your files.

    stet release -o out/draft-tree
    out/draft-tree ~/Documents/resume.txt ~/Documents ~/Downloads

The first operand is any one draft, and the rest are folders to search. A file is a draft if it
shares 30% of its wording with that example, which `--resemblance PERCENT` changes. Drafts have to
be plain text, in UTF-8, UTF-16 or Windows-1252. Word and PDF files aren't understood. Include the
example's own folder, or a time that it got from a bulk copy may be believed. You can save a report
among your drafts. It's never taken for one, so long as it still begins with its "Found" line and
has its FAMILY TREE heading.

    Found 4 drafts in 5 files, after searching 6 files.

    FAMILY TREE
    ○ #1  earliest  (2019-03-02)
    │   old/final.txt
    │   new/final (1).txt
    ○ #2  from #1, +2 -0 lines  (1980-01-01 not believed: too long ago)
    │   old/cv.txt
    ├─● #3  from #2, +2 -1 lines  (2021-05-06)
    │     new/cafe.txt
    ● #4  from #2, +1 -1 lines  (2022-07-08)
        new/rough.txt

    BRANCH TIPS
    #3  new/cafe.txt  (2021-05-06)
    #4  new/rough.txt  (2022-07-08)

    LOST PASSAGES (in none of the tips)
    Last in #2, old/cv.txt, line 5
        Judged it the next year

Where there are any, it goes on to list passages that one branch dropped and a tip still has, lines
that were only reworded, and files that came close to being taken for drafts. The tree is the
likeliest one, and can't be certain. [NOTES.md](NOTES.md) says how it's chosen, and you can
[correct it](#correcting-the-survey).

A tip has a line even as a numbered list, or where either draft wrapped it inside a word. A figure
has to match whole, so "Raised £250" is an earlier wording of "Raised £250,000".

Open ranges count for more than file times. A draft that says "2017-present" of a job predates one
that gives it as "2017-2021", and never descends from it. If its file is the newer, that time isn't
believed, and nor is one from before 2017. Without such a line, an old draft that was downloaded
again can still pass for the newest.

A time is also "at odds with the wording" if it's out of order with two or more of the relatives
that the draft's lines suggest. Where a draft is equally few lines from several others, that tie is
first settled in favor of the times. But a time that whole lines contradict is outvoted, and that
can happen to a true one, as when you undo a change.

A range is never closed by words that its own draft has, so a new role's "2017-present" isn't ended
by the "2017-2021" of another job that's still listed. But where dates are on lines of their own, a
draft that cut the other job can still be misjudged, and put before an older draft that has it.

A range has to be written the same way in both drafts, apart from case and punctuation, so
"2018 to present" is closed by "2018 to 2021" and not by "2018-2021".

A trimmed draft can get the wrong parent or pass for the earliest, even with a true time. Cutting a
line counts for as much as adding one, so the draft may hang from an earlier, shorter relative. And
if it cut the latest year that its relatives mention, that can outweigh a believable time.

It exits with 0 after a full survey, 1 if some files couldn't be read (it names them, and reports on
the rest), 2 if an argument can't be used or a correction is refused, and 3 if the report couldn't
be written, or 141 if that's because a pipe was closed.

Sixty drafts take well under a second. The time grows with the square of their number, to a few
seconds for a thousand.

## Correcting the survey
Each correction may be given many times. A file stands for its text, so naming one copy covers the
others. Nothing is saved between runs.

- `--child FILE --parent FILE` says that one draft came directly from the other, whatever the
  wording and times say. The first `--child` goes with the first `--parent`, and so on. A time that
  this makes too late is "at odds with a correction".
- `--tip FILE` says that you still use a draft, so it's a branch tip even if it has children.
- `--leave-out FILE` says that a text isn't a draft.

Here two copies that were tailored from one master would pass for a chain, and a letter for a draft:

    out/draft-tree cv/master.txt cv --child cv/hospital.txt --parent cv/master.txt \
        --tip cv/master.txt --leave-out cv/letter.txt

    Found 3 drafts in 3 files, after searching 4 files.

    FAMILY TREE
    ● #1  earliest  (2022-01-10)
    │   cv/master.txt
    ├─● #2  from #1, +1 -1 lines  (2022-02-10)
    │     cv/bank.txt
    ● #3  from #1 as stated, +1 -1 lines  (2022-03-10)
        cv/hospital.txt

    BRANCH TIPS
    #1  cv/master.txt  (2022-01-10)  still in use
    #2  cv/bank.txt  (2022-02-10)
    #3  cv/hospital.txt  (2022-03-10)

    LOST PASSAGES (in none of the tips)
    None.

    DROPPED, BUT STILL IN A TIP
    Dropped by #2, #3; still in #1
        Seasoned analyst open to offers

    LEFT OUT
    cv/letter.txt

A child, a parent or a tip is a draft however little it resembles the example, even if it's outside
the folders. A stated link can change which drafts count as earlier, and so another draft's parent.

The run is refused if a named file couldn't be the example, a `--child` or `--parent` has no
partner, or the stated links give a draft two parents or make it its own ancestor. Nor can you leave
out the example's text, or one that another kind of correction names. A saved report is refused as
the example, a child, a parent or a tip, but `--leave-out` accepts one.

## Keeping old tips out of the way
`--since DATE`, written as YYYY-MM-DD, counts the tips that are dated before that day, in place of
naming them. It goes by the date that the report shows. A tip is never old if its time isn't
believed, or if `--tip` says that it's still in use.

    out/draft-tree cv/master.txt cv --since 2023-03-10

    BRANCH TIPS
    #3  cv/hospital.txt  (2023-03-10)
    #4  cv/short.txt  (2023-04-10)
    1 older tip not shown.

    LOST PASSAGES (in none of the tips)
    None.

    DROPPED, BUT STILL IN A TIP
    Dropped by #4; still in #3 and 1 older tip
        Designed a route cost model

The rest of the report stays as it is. An old tip keeps its ● in the tree, and what it has isn't
lost. A date that's in another form or isn't on the calendar is refused. If you give the option
twice, the last one counts.

## What's proved
These rules are proved of the survey, which is what the program works out before it prints. They
cover just the files that it took for drafts, and the corrections that it accepted. They hold for
any run that finishes, but don't rule out a crash. Most are stated on `Survey.of`, in
src/survey.stet.

**Drafts and the tree**
- Each distinct text is one draft, which has all the files with that text and no others.
- Each draft is in the tree once, is laid out below its parent, and is never its own ancestor.
- A draft's time is that of one of its own files.
- A time is believed only if it's from 1990 to a day from now, isn't within a minute of another
  draft's file, and wasn't found to be stamped along with three other files in its folder.
- No draft descends from a newer one, where both their times are believed.
- No draft descends from one that it was found to predate, whatever the file times say. Working out
  which predates which is only tested. Where the evidence runs in a circle, as when two drafts each
  close a range of the other, only stated links count among those drafts.

**Corrections**
- The tree has every stated link, and just those are marked as stated. This rests on a check in
  every run, which stops the program if a stated parent wasn't put before its child.
- Just the drafts that `--tip` names are marked as still in use. They count as tips in the rules
  about passages.
- Corrections that give a draft two parents are never accepted.

**Old tips**
- When a list of tips is shortened, each is either named or counted, and never both. That the report
  starts from the right list is only tested.
- A tip is counted just when its time is believed, its local date is before the `--since` day, and
  it isn't marked as still in use. Without the option, all are named.

**Passages**

These rules go by words, and a figure such as "250,000" is one word. A text has a line if the line's
words are anywhere in it, in a row, even inside another sentence. It never has a line unless it has
the line's letters in a row, leaving aside any characters that its own bullets are written with.
What counts as a word or a figure is only tested. So is ignoring case, punctuation and bullets, and
completing a wrapped word from the lines beside it. So the proofs don't rule out a reformatted line
being called lost, or a change such as "$50k" to "£50k" going unreported. Both can happen, and
[REVIEWS.md](REVIEWS.md) has examples.
- Each line of a lost passage or an earlier wording is from the draft that's named, and no tip has
  it. However words are split, it's never an exact copy of a line in a tip.
- If a draft has a line that no tip has, a lost passage or an earlier wording has it.
- What an earlier wording is said to have become is a line of a tip. The draft that's named didn't
  have that line already, unless the earlier wording was cut down to it. If an ancestor of that
  draft had the line, so does a tip that descends from that draft.
- A passage that's still in a tip comes with every tip that has its lines, and no other. Each draft
  that's said to have dropped it has a parent with lines of the same words, and lacks those lines.

## What's only tested
- Finding and decoding the files, and naming each one that couldn't be read, even on a failing disk.
- That a saved report counts as an unrelated file, and is refused as a draft.
- Printing the survey and its rows as a report, and saying how a draft differs from its parent. The
  built program's reports on made-up histories are checked against what really happened.
- Pairing `--child` with `--parent`, finding the copies of a named text, and all of `--leave-out`.
- The other refusals, their messages, and that corrections which can all hold aren't refused.
- That `--tip` changes no link and no belief in a time, and that repeating a correction is harmless.
- Reading the date for `--since`, that a tip is judged by the same date that's printed for it, and
  that the option changes nothing else in the report, such as a link, a number or a belief.
- Which copy's time a draft gets, finding the files that were stamped together, and believing every
  time that should be.
- Which times are at odds with the wording or a correction, and that a time which isn't believed has
  no say.
- That no time is outvoted if linking the drafts in time order changes the fewest lines that any
  tree could, so long as the times pass the other tests and the latest years never run backward.
- Finding the open ranges and the drafts that close them, that a draft's own words never close one,
  and that predating carries through a chain of ranges and stated links.
- Which parent is the likeliest. The made-up histories have misleading names and times. In each one
  that mostly grows, at least nine drafts in ten have to get their true parent. Where drafts are
  also trimmed, tailored, rewrapped or have dates on lines of their own, that's asked of 20
  histories together. With all of those at once, it's 85%.
- That a line isn't lost however either draft is bulleted or wrapped between letters, and that part
  of a word or a figure doesn't pass for the whole.
- That a lost line is shown only once, that a passage's lines follow each other, which passages
  count as reworded, and that every dropped passage which a tip still has is listed.
- That names, and the order in which files are found, carry no weight.

## What's enforced as it runs
That it can't change a file or use the network is enforced by the limits in package.stet. An index
or a sum that isn't proved to be in range is checked, and stops the program if it's wrong. So is
that each named draft was found.
