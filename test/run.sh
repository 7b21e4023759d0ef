#!/bin/sh
# Runs the built program, $PROGRAM, on real files. It starts in an empty folder.
set -eu

printf 'Series: Harbour Lights\nSeason 1\n1 The Arrival\n' > guide.txt
mkdir tv
touch tv/1x01.mkv
"$PROGRAM" guide.txt tv | grep -qx '  Harbour Lights - S01E01 - The Arrival.mkv'
"$PROGRAM" guide.txt tv --apply > /dev/null
test -f 'tv/Season 01/Harbour Lights - S01E01 - The Arrival.mkv'
