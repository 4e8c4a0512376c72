#!/bin/sh
# Runs the built program on a real disk, among the things that a download folder collects.
set -eu

mkdir -p downloads/old
printf 'Ann Lee\nBaker at Crumb and Co\nRan the night shift\n' > downloads/cv.txt
cp downloads/cv.txt downloads/old/copy
mkfifo downloads/pipe
ln -s .. downloads/old/loop
ln -s nowhere downloads/broken
truncate -s 50G downloads/disk.iso

timeout 20 "$PROGRAM" downloads/cv.txt downloads > out
printf 'downloads/cv.txt downloads/old/copy\n' | diff - out
