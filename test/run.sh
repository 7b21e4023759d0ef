#!/bin/sh
# Runs the built program, $PROGRAM, on real files. It starts in an empty folder.
set -eu

printf 'Series: Harbour Lights\nSeason 1\n1 The Arrival\n' > guide.txt
"$PROGRAM" guide.txt | grep -qx 'The guide has 1 episode.'
