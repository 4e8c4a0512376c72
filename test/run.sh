#!/bin/sh
# Runs the built program on a real disk, among the things that a download folder collects.
set -eu

mkdir -p downloads/old
printf 'Ann Lee\nBaker at Crumb and Co\nRan the night shift\n' > downloads/cv.txt
cp downloads/cv.txt downloads/old/copy
cp downloads/cv.txt "$(printf 'downloads/r\351sum\351')"
TZ=UTC touch -d '2019-03-02 23:00' downloads/cv.txt
mkfifo downloads/pipe
ln -s .. downloads/old/loop
ln -s nowhere downloads/broken
truncate -s 50G downloads/disk.iso

TZ=JST-9 timeout 20 "$PROGRAM" downloads/cv.txt downloads > out
diff - out <<'END'
Found 1 draft in 3 files, after searching 4 files.

FAMILY TREE
● #1  earliest  (2019-03-03)
    downloads/cv.txt
    downloads/old/copy
    downloads/r\x{e9}sum\x{e9}

BRANCH TIPS
#1  downloads/cv.txt  (2019-03-03)

LOST PASSAGES (in none of the tips)
None.
END

# A report that can't be written isn't taken for a full one.
status=0
"$PROGRAM" downloads/cv.txt downloads > /dev/full 2> err || status=$?
test "$status" = 3
grep -q 'the report is incomplete' err
