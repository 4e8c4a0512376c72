# Notes

## Open questions about the spec
None.

## Rules that must always hold
1. Each distinct draft appears once, with all its locations.
2. No draft is its own ancestor.
3. A passage is called lost only if it appears in none of the branch tips, however either draft is
   bulleted or wrapped between letters.
4. A file's name carries no weight, even if it says "final".
5. File times set the direction only where they look believable. No draft descends from a newer one
   where both times are believed, or from one that it predates, whatever the times say.
6. Files are only read, and the user is told about any that couldn't be.
7. A draft's open range is never closed by words that the draft itself has.
8. Another copy of a draft, in the same folder and with the same time, never changes whether that
   draft's time is believed.
9. An ancestor's line is never shown as what a later line became, unless a tip that descends from
   that later draft has it.
10. Either every correction holds in the report, or the run is refused.
11. Every tip is either listed under BRANCH TIPS or counted there, and never both. `--since` changes
    no link, no draft's number and no belief in a time.
12. No time is outvoted if linking the drafts in time order changes the fewest lines that any tree
    could. This is for drafts whose times all pass the other tests, and whose latest years never run
    backward.
13. Saving a report in a searched folder changes nothing in the next one but what any unrelated file
    would.

## Other rules
These are the ones that neither SPEC.md nor README.md gives.

**Finding drafts**
- Resemblance is the share of pairs of neighboring words that two texts have in common. It's always
  measured against the example, and a file that gets halfway is listed as a near miss.
- A text is a saved report if its first line is the report's "Found …" line, and another is its
  FAMILY TREE heading.
- A saved report, or a file whose text is left out, is never a near miss, but counts as searched and
  toward a bulk copy. LEFT OUT lists each file in the folders that has a text which `--leave-out`
  names, even if it wouldn't have been taken for a draft.
- Copies have the same text, character for character, but may differ in encoding and line endings.
- A file that isn't valid UTF-8 is Windows-1252. It's read as a mix of the two only if it has a
  UTF-8 character that can't pass for an accented letter and what follows one in prose.
- The example is a draft, even if it's outside the folders, and then the files beside it aren't
  looked at. A child, a parent or a tip that's outside them is treated the same way, and none of its
  copies in the folders is passed over.
- Hidden folders and other mounted disks are searched. Symbolic links are followed only on the
  command line, and pipes and devices are never opened.
- A hard link is another location. A file that several operands lead to is listed once.
- A file isn't text if it has a zero in it, apart from UTF-16 with a byte order mark. A long file is
  also passed over if it starts with more than 1,000 bytes to a word.

**Predating**
- An open range is a year followed on the same line by "present" or "to present". Case, punctuation
  and bullets are ignored. A year is a number from 1950 to 2099, even if it hasn't come yet.
- One draft predates another if it has a line with an open range, and the other lacks that line but
  has its words with an end date in place of "present". An end date is a year, perhaps after one
  word. If the line has several open ranges, closing one is enough.
- The closed range may be wrapped over several lines, so a lone "2014-present" can be closed by a
  line that ends in 2014, if the next has a year as its first or second word. It can't run across a
  bullet such as "2." or "o". Only the digits 0 to 9 have to be divided alike in its words.
- For rule 7, a draft has the closing words however they're laid out. Words with another end date
  still close its line. A year that follows them isn't part of the date, so "2017-2021" above
  "2019 prize" ends in 2021, and not in "2021 2019".
- A stated parent predates its child. Predating carries through a chain, which may mix stated links
  with open ranges. Among the drafts of a circle only stated links count, and chains of them alone,
  but any chain still leads into a circle and out of it.

**File times**
- A draft's time is the earliest modification time among its copies, leaving out any before 1990,
  more than a day in the future, or before the year in which one of its open ranges starts. If that
  leaves none, its time isn't believed. Dates are shown, and years begin, in local time.
- A time is "stamped along with other files" if it's within a minute of another draft's file, or
  within two seconds of three other files in the same folder. The draft's own locations aren't among
  those three, whatever their encoding or line endings, and even if they're hard links.
- If a draft predates another, and both times pass the tests above, but its own is the later, its
  own isn't believed. That's applied before the vote below, even if the other's would be outvoted.
- Of the times that are left, one against one is believed. A time that's out of order with two or
  more of the draft's relatives is outvoted. One that predating gave up still counts against an
  ancestor's that's even later. The relatives are those that the wording suggests, so a time can
  agree with every stated link and still be outvoted.
- Where a draft is equally few lines from several others, that tie is settled in favor of the times,
  before any is outvoted. The relatives are sketched twice, with ties going to the nearest times and
  to the earliest, and the sketch that outvotes fewer is used.
- A time that's too late only because of a stated link is "at odds with a correction", even if it
  would have been outvoted anyway. One that an open range or the vote goes against is "at odds with
  the wording", if there's no other reason to doubt it.

**The tree**
- There's always one tree. Unless it's stated, a draft's parent is the earlier draft that's the
  fewest lines away, where cutting a line counts for as much as adding one. A tie goes to the one
  that supplies more of its wording, and then to the newer.
- To say which drafts are earlier, predating counts first, and then believable times and the latest
  year that each text mentions, which can outweigh a time. Where they're silent, drafts are taken to
  grow.
- Where times don't decide, a stated parent that has to move ahead of its child takes along the
  drafts that its wording seems to come from.
- A draft that predates another needn't be its ancestor, and can be the tip of another branch.
- A draft that differs only in formatting is still a distinct draft, and can be a tip.
- If a draft and its parent have all of each other's lines, it's "only rearranged or reformatted" if
  it has each letter as often. Otherwise it "differs only in what it repeats".

**Options and messages**
- The date for `--since` may be in the future. If the option is repeated, only the last is looked
  at, even if an earlier one is bad.
- A refusal's message is about the first fault that's found.
- Control characters, and bytes of a name that aren't UTF-8, are shown as escapes such as `\u{1b}`.

**Whether a draft has a line**
- Punctuation is ignored inside a word too, so "Ph.D." is "PhD", but not between digits, so "1.5"
  isn't "15" and "10,000" isn't "10000".
- Digits with just a point or a comma between them are one figure. A line doesn't match part of one,
  unless its own draft wrapped the figure at that point or comma. A line break ends a figure in the
  draft that's searched, so "£250" is still in "£250," above "000". Open ranges and years go by a
  figure's parts, so "03.2017" has a year.
- A line may begin or end inside another draft's word where its own neighboring lines supply just
  the rest of that word, with or without a hyphen or blank lines. So "Java" above "Script" is in
  "JavaScript", but not above "Scripting". Digits on both sides of a break stay apart.
- Otherwise, part of a word matches only if a line ends with a letter and a hyphen, and the next
  begins with a small letter. Then each half can match part of any word.
- A line's first word is a bullet if it's "o", or a counter such as "12.", "b.", "B)", "(iv)" or
  "[3]", and other words follow it after a space. A change in that word alone isn't reported as a
  loss. A line can match across a bullet in another draft, either taking it in or passing over it.

**Passages**
- A passage is a run of lines, apart from any that have no words. A lost line is shown in the newest
  draft that has it, and not at all if a later draft's lost passage already has its words in a row,
  as part of a longer line or wrapped over several, with any bullets. For that, the passage has to
  divide the words as the line does, apart from one that the line's own draft wrapped.
- Each line is judged by itself, so a lost passage leaves out a short wrapped line, such as "40%",
  that a tip happens to have. If an older draft has that sentence on one line, it's shown too, in
  full.
- A lost passage is an earlier wording if each of its lines is at least 50% like some line in a tip
  that its own draft lacks, or that it was cut down to. The closest that rule 9 allows is shown as
  "now", and for that rule a draft may have the line in any layout.
