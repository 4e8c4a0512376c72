# draft-tree

Finds the drafts of your résumé that are scattered over old backups and download folders, and works
out which came from which by their wording. It shows the tip of each branch, and the passages that
were dropped along the way. It only reads your files.

    stet release -o out/draft-tree
    out/draft-tree ~/Documents/resume.txt ~/Documents ~/Downloads

The first operand is any one draft, and the rest are folders to search. A file is a draft if it
shares 30% of its wording with that example, which `--resemblance PERCENT` changes. Drafts have to
be plain text, in UTF-8, UTF-16 or Windows-1252. Word and PDF files aren't understood.

    Found 4 drafts in 5 files, after searching 6 files.

    FAMILY TREE
    ○ #1  earliest  (2019-03-02)
    │   old/final.txt
    │   new/final (1).txt
    ○ #2  from #1, +2 -0 lines  (1980-01-01 not believed: too long ago)
    │   old/cv.txt
    ├─● #3  from #2, +2 -1 lines  (2021-05-06)
    │     new/cafe.txt
    ● #4  from #2, +1 -1 lines  (2022-07-08)
        new/rough.txt

    BRANCH TIPS
    #3  new/cafe.txt  (2021-05-06)
    #4  new/rough.txt  (2022-07-08)

    LOST PASSAGES (in none of the tips)
    Last in #2, old/cv.txt, line 5
        Judged it the next year

Where there are any, it goes on to list passages that one branch dropped and a tip still has, lines
that were only reworded, and files that came close to being taken for drafts. The tree is the
likeliest one, and can't be certain. [NOTES.md](NOTES.md) says how it's chosen.

Open ranges count for more than file times. A draft that says "2017-present" of a job predates one
that gives it as "2017-2021", and never descends from it. If its file is the newer, that time isn't
believed, and nor is one from before 2017. Without such a line, an old draft that was downloaded
again can still pass for the newest.

It exits with 0 after a full survey, 1 if some files couldn't be read (it names them, and reports on
the rest), 2 if an argument can't be used, and 3 if the report couldn't be written.

Sixty drafts take well under a second. The time grows with the square of their number, to a few
seconds for a thousand.

## What's proved
- Every file that was found is listed under its own text, no text is listed twice, and each draft is
  in the tree once.
- No draft is its own ancestor.
- No draft descends from a newer one, where both their times are believed.
- No draft descends from one that it was found to predate, directly or through a chain, whatever the
  file times say. Drafts that predate each other in a circle are left out. Finding the open ranges,
  and the drafts that close them, is only tested.
- No line of a lost passage has its words, in a row, in any branch tip.

## What's only tested
- Finding and decoding the files, splitting them into words, passing each step's result to the next,
  and printing the report.
- Which times are believed, and which parent is the likeliest. On made-up histories with misleading
  names and times, at least nine drafts in ten have to get their true parent.
- That dropped lines are reported, and which of them count as reworded.
- That names carry no weight. The code that builds the tree is never given them.

That it can't change a file or use the network is enforced by the limits in package.stet.
