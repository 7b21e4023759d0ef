#!/bin/sh
# Puts links where the built program, $PROGRAM, has had folders. It starts in an empty folder.
set -eu

cat > guide.txt <<'GUIDE'
Series: Harbour Lights
Season 1
1 The Arrival
2 Low Tide
Season 3
1 Homecoming
2 Salvage
GUIDE

# A season has gone to another disk.
mkdir tv
touch 'tv/hl 1.mkv'
"$PROGRAM" guide.txt tv --apply > applied
mv 'tv/Season 01' elsewhere
ln -s ../elsewhere 'tv/Season 01'
touch 'tv/hl S03E01.mkv'
"$PROGRAM" guide.txt tv --apply > applied
test -f 'tv/Season 03/Harbour Lights - S03E01 - Homecoming.mkv'
