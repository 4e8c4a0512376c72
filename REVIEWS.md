# Reviews

Bugs 1, 2, 6, 7 and 8 have since been fixed. The other findings still stand.

## 2027-01-08, at c160ea7
I read all the code, and tried the built program on a real disk:
- 6,000 random families of up to 8 drafts, with odd lines, bad times, and corrections that may
  conflict, in four zones. None panicked, missed a location or was wrongly accepted or refused. Each
  report with `--since` was the one without it, changed just as NOTES.md says.
- 25 dates for `--since`, 12 settings of TZ, and file times out to the limits of 64 bits.
- Links, overlapping folders, names that aren't UTF-8, folders 600 deep, pipes, files cut short or
  replaced during the run, and one document inside another.
- Size: 1,000 drafts took 6 s, 22,000 files in daily backups 2 s, and 10,000 unrelated texts 5 s.
  Sixty drafts of 600 long lines, each wrapped to a random width, took 8 s.

I found no bug in `--since`, the corrections or the search. I didn't try files that deny access.

### Bugs, worst first
M is this text. Unless a case says otherwise, cv/a.txt, cv/b.txt and cv/c.txt are dated 2022-01-10,
2022-02-10 and 2022-03-10, and the command is `draft-tree cv/a.txt cv`.

    Maya Okafor
    Seasoned analyst open to offers
    Data Analyst, Harbour Logistics, 2017-2021
    Led a team of 5 analysts through a warehouse migration
    Designed a route cost model
    BSc Economics, University of Leeds

**1. A saved report becomes the newest tip, and then nothing is lost.**
- Input: a.txt is M, and b.txt is M without lines 3 to 5. Run the command with `> cv/report.txt`,
  and then run it again without.
- Right: two drafts, and lines 3 to 5 lost, as in the first run. No draft has changed, and the
  program's own report isn't a résumé, though it meets the 30% rule by quoting one.
- Got: three drafts, with `#3  cv/report.txt` under BRANCH TIPS, and "None." under LOST PASSAGES.
  The three lines are "Dropped by #2; still in #3". There's no warning. `--leave-out` gets round it.
- How often: I made 20 histories of each size with test/made_up.py (trims, tailors), and gave the
  first draft as the example. The report was taken for a draft in 9 with ten drafts, 15 with twenty,
  and none with sixty.

**2. A line that a tip has as a numbered or `o` list is called lost.**
- Input: a.txt is M and the line `Python, SQL, Excel, Tableau`. b.txt is M and the four lines
  `1. Python`, `2. SQL`, `3. Excel` and `4. Tableau`. It's the same with `o Python` and so on.
- Right: nothing is lost, as with `- Python` and so on. SPEC.md calls a passage lost only if no tip
  has it, and NOTES.md says that bullets and line breaks are ignored, and that these are bullets.
- Got: "+0 -1 lines", and `Python, SQL, Excel, Tableau` under LOST PASSAGES.

**3. Some changes of only case or spacing are called losses.**
- Input: a.txt is M and `Yazılım Mühendisi`, and b.txt is M and `YAZILIM MÜHENDİSİ`, which is the
  same in Turkish capitals. So too for the Greek `Εκπαίδευση` and `ΕΚΠΑΙΔΕΥΣΗ`, and for `Python+SQL`
  and `Python + SQL`.
- Right: nothing is lost, since NOTES.md says that case, punctuation and layout are ignored.
- Got: a.txt's line under LOST PASSAGES.

**4. A Windows-1252 copy with `×£` or `×½` isn't merged with its original.**
- Input: M and the line `Raised 2×£5,000 grants for a café`, as UTF-8 in a.txt and as Windows-1252
  in b.txt. `Ran 3×½-day workshops` isn't merged either.
- Right: one draft in two files. Each distinct draft appears once, whatever a copy's encoding.
- Got: two drafts. The copy is the only tip, and EARLIER WORDINGS says that the line now has a
  Hebrew letter (U+05E3) in place of `×£`, which no one wrote.

**5. A lost line is shown twice, once as "Last in" a draft that wasn't the last to have it.**
- Input: a.txt is M and `PhD in Transport Economics, York`. b.txt is M, `Ph.D. in Transport
  Economics, York` and `First aider`. c.txt is M and `First aider`.
- Right: one lost passage, last in #2. NOTES.md says that "Ph.D." is "PhD", and that a lost line is
  shown once, in the newest draft that has it.
- Got: both "Last in #2" and "Last in #1", though the tree says that #2 dropped nothing from #1. The
  same happens if #2 only broke "warehouse" over two lines with a hyphen.

### For the owner to decide
These follow README.md or NOTES.md, but could hurt a user. I saw each one.
- **A real change can pass for formatting.** `$50k` to `£50k`, `Grade A-` to `Grade A`, and the
  German `3. Platz` to `1. Platz` are all "only rearranged or reformatted", with nothing lost.
- **A short line's loss can go unreported.** The skill `French` isn't lost if a tip says `Opened the
  French office`. And `Fluent in French` is only an earlier wording of `Fluent in Python`.
- **A draft can be missed without a word.** A late draft under 15% like the example isn't even a
  near miss, so a line that it kept is called lost. Nothing is said of a draft that has zeros at its
  end, or is UTF-16 with no byte order mark, either.
- **Other files can pass for the latest draft.** A file that joins two drafts is a tip, and empties
  LOST PASSAGES. A copy that was cut short, with a later time, can be the only tip.
- **Few ways to write a range are understood.** `2019-current` isn't open, and `2019 - 21` and
  `14 June 2021` close nothing. So an old draft that was downloaded again is the only tip.
- **Other text can pass for a range.** `Tel 0113 496 2050 | Present address: Leeds` costs every
  draft that has it its time, so `--since` hides none of them. And a new job's lone `2017-present`
  is closed by an older draft that gives another job as `2017-May 2019`, where the new one says
  `2017-2019`. Then the current job is called lost.
- **A clock that was reset to 2001 can be believed.** The newest of three drafts became the
  earliest, and the line that it added was called lost.
- **Some bullets and line breaks aren't known.** `Ø Chess`, with a Wingdings bullet, is lost when it
  becomes `- Chess`. A text whose lines end in U+2028 is one line, so a dropped line isn't lost.
- **`--since` lists an old draft that `--tip` names,** though the ticket makes no exception. That's
  the open question in NOTES.md. I'd keep it as it is.

## 2027-01-08, a second look, at a17b35b
I read all the code again, and tried the built program where the review above didn't:
- 1,420 made-up histories in which every file time is true, some of them with uneven gaps.
- About 60 small edits of layout, figures and scripts, and the gaps that README.md names.
- Odd characters in names, `-` and empty operands, `..` after a link, and closed standard output.
- Size: 30,000 copies in one folder took 2 s, and sixty drafts of up to 2,900 lines took 8 s.

Nothing panicked, and I found no new bug in the search or the arguments. Files that deny access are
still untried. The one such operand that I had, /proc/sys/vm, was refused whole, with exit 2.

### Bugs, worst first
The numbers go on from those above, and M, the dates and the command are the same.

**6. A true time is "at odds with the wording" that doesn't contradict it, so the newest draft
isn't a tip, and its new line is called lost.**
- Input: a.txt is M, dated 2021-01-10. b.txt is M with `Seeking a credit risk role` as line 2, and
  a last line `First aider`. c.txt is b.txt and `Fluent in French`. d.txt, dated 2022-04-10, is M
  with `Keen on hospital demand planning` as line 2.
- Right: b and d from a, c from b, every time believed, and c and d as tips. b is "+2 -1 lines" from
  both a and d, so nothing in the wording puts d before it, and SPEC.md has believable times set the
  direction. The program gives just that tree if a.txt is dated 2022-01-10 instead.
- Got: the chain a, d, b, c, with d's time "not believed: at odds with the wording". c is the only
  tip, and `Keen on hospital demand planning` is lost. Stating that d came from a doesn't help.
- The chain is the same if b and c only add their last lines, and d is just M and a blank line.
- How often: I made 100 histories of each size, in which each draft gets a new headline, one more
  line or both, after gaps of days or months. A true time was doubted in 2 with ten drafts, 12 with
  twenty and 42 with sixty. In 0, 6 and 16, a doubted draft that was really a tip had a line lost.

**7. A line is called lost if it was wrapped inside a word, and a tip has it whole.**
- Input: a.txt is M and the three lines `Ran the stock recon-`, an empty one, and `ciliation
  project`, as in double-spaced text. b.txt is M and `Ran the stock reconciliation project`. It's
  the same with `RECON-` right above `CILIATION`, with `See linkedin.com/in/mayaoka` above `for`,
  and with the Korean `물류 창고 이전 프로젝` above `트를 이끌었습니다`, each joined up in b.txt.
- Right: nothing is lost. The tip has the passage, and NOTES.md says that it counts however it's
  laid out. Nothing is lost if the tip is the one that's wrapped.
- Got: "+0 -2 lines", and both halves under LOST PASSAGES.

**8. A changed figure goes unreported if the old one is part of the new.**
- Input: a.txt is M and `5 years of Python`, and b.txt is M and `2.5 years of Python`. So too for
  `Raised £250` and `Raised £250,000`.
- Right: "+1 -1 lines" and an earlier wording, as with `3 years of Python`. NOTES.md says that
  punctuation between digits isn't ignored, so no tip says 5 years.
- Got: "+1 -0 lines", "None." under LOST PASSAGES, and no earlier wording.

**9. A Windows-1252 copy isn't merged if it's valid UTF-8 by chance.** This is akin to bug 4.
- Input: M and `NESTLÉ’S LEEDS OFFICE`, as UTF-8 in a.txt and as Windows-1252 in b.txt.
- Right: one draft in two files. Each distinct draft appears once, whatever a copy's encoding.
- Got: two drafts. The copy is the only tip, and the line, which both have, is called lost.

**10. Thai words that differ in a tone mark count as the same.**
- Input: a.txt is M and `ขายข้าว` (sold rice), and b.txt is M and `ขายข่าว` (sold news).
- Right: "+1 -1 lines", with the old line shown, as for `café` and `cafe`. A tone mark isn't case,
  punctuation or layout.
- Got: "only rearranged or reformatted", and nothing lost.

### For the owner to decide
These follow README.md or NOTES.md, but could hurt a user. I saw each one.
- **A backup can descend from a draft that was written after it was made.** With M in a bulk copy of
  2021, and a shorter draft that's truly from 2022, the backup is the only tip. The line that was
  added in 2022 is called lost. A bulk copy's time has no say, even as the latest possible date.
- **An expected end date closes a range.** If `PhD, York, 2021-2025` later becomes `2021-present`,
  the newer draft loses its time and is put first, and what it added is called lost. So too if
  `2021-now` becomes `2021-present`, above a line that starts with a year, even 2019.
- **An example from a bulk copy can be the only tip,** if its folder isn't searched. The true newest
  draft's added line is then called lost. README.md warns of this, but the report doesn't.
- **A dropped line can be in no section.** If a branch replaces `Responsible for the payroll` and
  `Responsible for the fleet` with `Responsible for the budget`, and another tip keeps both, neither
  is shown as dropped or reworded.
- **"Now" can be older than "was".** If a February tip says `a team of 6`, and a March draft on
  another branch says `a team of 8` and its child drops the line, it "was" 8 and is "now" 6.
- **An HTML or RTF export is a draft, and a tip.** A line that the real drafts went on to drop is
  then "still in" the export, and isn't lost.
