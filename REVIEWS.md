# Reviews

## 2027-01-08, at c160ea7
I read all the code, and tried the built program on a real disk:
- 6,000 random families of up to 8 drafts, with odd lines, bad times, and corrections that may
  conflict, in four zones. None panicked, missed a location or was wrongly accepted or refused. Each
  report with `--since` was the one without it, changed just as NOTES.md says.
- 25 dates for `--since`, 12 settings of TZ, and file times out to the limits of 64 bits.
- Links, overlapping folders, names that aren't UTF-8, folders 600 deep, pipes, files cut short or
  replaced during the run, and one document inside another.
- Size: 1,000 drafts took 6 s, 22,000 files in daily backups 2 s, and 10,000 unrelated texts 5 s.
  Sixty drafts of 600 long lines, each wrapped to a random width, took 8 s.

I found no bug in `--since`, the corrections or the search. I didn't try files that deny access.

### Bugs, worst first
M is this text. Unless a case says otherwise, cv/a.txt, cv/b.txt and cv/c.txt are dated 2022-01-10,
2022-02-10 and 2022-03-10, and the command is `draft-tree cv/a.txt cv`.

    Maya Okafor
    Seasoned analyst open to offers
    Data Analyst, Harbour Logistics, 2017-2021
    Led a team of 5 analysts through a warehouse migration
    Designed a route cost model
    BSc Economics, University of Leeds

**1. A saved report becomes the newest tip, and then nothing is lost.**
- Input: a.txt is M, and b.txt is M without lines 3 to 5. Run the command with `> cv/report.txt`,
  and then run it again without.
- Right: two drafts, and lines 3 to 5 lost, as in the first run. No draft has changed, and the
  program's own report isn't a résumé, though it meets the 30% rule by quoting one.
- Got: three drafts, with `#3  cv/report.txt` under BRANCH TIPS, and "None." under LOST PASSAGES.
  The three lines are "Dropped by #2; still in #3". There's no warning. `--leave-out` gets round it.
- How often: I made 20 histories of each size with test/made_up.py (trims, tailors), and gave the
  first draft as the example. The report was taken for a draft in 9 with ten drafts, 15 with twenty,
  and none with sixty.

**2. A line that a tip has as a numbered or `o` list is called lost.**
- Input: a.txt is M and the line `Python, SQL, Excel, Tableau`. b.txt is M and the four lines
  `1. Python`, `2. SQL`, `3. Excel` and `4. Tableau`. It's the same with `o Python` and so on.
- Right: nothing is lost, as with `- Python` and so on. SPEC.md calls a passage lost only if no tip
  has it, and NOTES.md says that bullets and line breaks are ignored, and that these are bullets.
- Got: "+0 -1 lines", and `Python, SQL, Excel, Tableau` under LOST PASSAGES.

**3. Some changes of only case or spacing are called losses.**
- Input: a.txt is M and `Yazılım Mühendisi`, and b.txt is M and `YAZILIM MÜHENDİSİ`, which is the
  same in Turkish capitals. So too for the Greek `Εκπαίδευση` and `ΕΚΠΑΙΔΕΥΣΗ`, and for `Python+SQL`
  and `Python + SQL`.
- Right: nothing is lost, since NOTES.md says that case, punctuation and layout are ignored.
- Got: a.txt's line under LOST PASSAGES.

**4. A Windows-1252 copy with `×£` or `×½` isn't merged with its original.**
- Input: M and the line `Raised 2×£5,000 grants for a café`, as UTF-8 in a.txt and as Windows-1252
  in b.txt. `Ran 3×½-day workshops` isn't merged either.
- Right: one draft in two files. Each distinct draft appears once, whatever a copy's encoding.
- Got: two drafts. The copy is the only tip, and EARLIER WORDINGS says that the line now has a
  Hebrew letter (U+05E3) in place of `×£`, which no one wrote.

**5. A lost line is shown twice, once as "Last in" a draft that wasn't the last to have it.**
- Input: a.txt is M and `PhD in Transport Economics, York`. b.txt is M, `Ph.D. in Transport
  Economics, York` and `First aider`. c.txt is M and `First aider`.
- Right: one lost passage, last in #2. NOTES.md says that "Ph.D." is "PhD", and that a lost line is
  shown once, in the newest draft that has it.
- Got: both "Last in #2" and "Last in #1", though the tree says that #2 dropped nothing from #1. The
  same happens if #2 only broke "warehouse" over two lines with a hyphen.

### For the owner to decide
These follow README.md or NOTES.md, but could hurt a user. I saw each one.
- **A real change can pass for formatting.** `$50k` to `£50k`, `Grade A-` to `Grade A`, and the
  German `3. Platz` to `1. Platz` are all "only rearranged or reformatted", with nothing lost.
- **A short line's loss can go unreported.** The skill `French` isn't lost if a tip says `Opened the
  French office`. And `Fluent in French` is only an earlier wording of `Fluent in Python`.
- **A draft can be missed without a word.** A late draft under 15% like the example isn't even a
  near miss, so a line that it kept is called lost. Nothing is said of a draft that has zeros at its
  end, or is UTF-16 with no byte order mark, either.
- **Other files can pass for the latest draft.** A file that joins two drafts is a tip, and empties
  LOST PASSAGES. A copy that was cut short, with a later time, can be the only tip.
- **Few ways to write a range are understood.** `2019-current` isn't open, and `2019 - 21` and
  `14 June 2021` close nothing. So an old draft that was downloaded again is the only tip.
- **Other text can pass for a range.** `Tel 0113 496 2050 | Present address: Leeds` costs every
  draft that has it its time, so `--since` hides none of them. And a new job's lone `2017-present`
  is closed by an older draft that gives another job as `2017-May 2019`, where the new one says
  `2017-2019`. Then the current job is called lost.
- **A clock that was reset to 2001 can be believed.** The newest of three drafts became the
  earliest, and the line that it added was called lost.
- **Some bullets and line breaks aren't known.** `Ø Chess`, with a Wingdings bullet, is lost when it
  becomes `- Chess`. A text whose lines end in U+2028 is one line, so a dropped line isn't lost.
- **`--since` lists an old draft that `--tip` names,** though the ticket makes no exception. That's
  the open question in NOTES.md. I'd keep it as it is.
