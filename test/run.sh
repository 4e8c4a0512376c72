#!/bin/sh
# Runs the built program on a real disk, among the things that a download folder collects.
set -eu

mkdir -p downloads/old
printf 'Ann Lee\nBaker at Crumb and Co\nRan the night shift\n' > downloads/cv.txt
cp downloads/cv.txt downloads/old/copy
cp downloads/cv.txt "$(printf 'downloads/r\351sum\351')"
TZ=UTC touch -d '2019-03-02 23:00' downloads/cv.txt
mkfifo downloads/pipe
ln -s .. downloads/old/loop
ln -s nowhere downloads/broken
truncate -s 50G downloads/disk.iso

TZ=JST-9 timeout 20 "$PROGRAM" downloads/cv.txt downloads > out
diff - out <<'END'
Found 1 draft in 3 files, after searching 4 files.

FAMILY TREE
● #1  earliest  (2019-03-03)
    downloads/cv.txt
    downloads/old/copy
    downloads/r\x{e9}sum\x{e9}

BRANCH TIPS
#1  downloads/cv.txt  (2019-03-03)

LOST PASSAGES (in none of the tips)
None.
END

# A report that can't be written isn't taken for a full one.
status=0
"$PROGRAM" downloads/cv.txt downloads > /dev/full 2> err || status=$?
test "$status" = 3
grep -q 'the report is incomplete' err

# A correction may name a file outside the folders, even through a link, but not a pipe.
mkdir elsewhere
printf 'Made coffee on weekends\n' > elsewhere/first
ln -s elsewhere/first link
TZ=UTC touch -d '2014-05-01 12:00' elsewhere/first
printf 'Dear Sir\nRan the night shift\n' | tee elsewhere/letter > downloads/letter

TZ=UTC timeout 20 "$PROGRAM" downloads/cv.txt downloads --leave-out elsewhere/letter \
  --child "$(printf 'downloads/r\351sum\351')" --parent link --tip elsewhere/first > out
diff - out <<'END'
Found 2 drafts in 4 files, after searching 5 files.

FAMILY TREE
● #1  earliest  (2014-05-01)
│   link
● #2  from #1 as stated, +3 -1 lines  (2019-03-02)
    downloads/cv.txt
    downloads/old/copy
    downloads/r\x{e9}sum\x{e9}

BRANCH TIPS
#1  link  (2014-05-01)  still in use
#2  downloads/cv.txt  (2019-03-02)

LOST PASSAGES (in none of the tips)
None.

DROPPED, BUT STILL IN A TIP
Dropped by #2; still in #1
    Made coffee on weekends

LEFT OUT
downloads/letter
END

status=0
timeout 20 "$PROGRAM" downloads/cv.txt downloads --tip downloads/pipe > out 2> err || status=$?
test "$status" = 2
test ! -s out
grep -q downloads/pipe err
