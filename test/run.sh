#!/bin/sh
# Runs the built program, $PROGRAM, on real files. It starts in an empty folder.
set -eu

cat > guide.txt <<'GUIDE'
Series: Harbour Lights
Season 1
1 2019-03-04 The Arrival
2 2019-03-11 Low Tide
3 2019-04-03 Salvage
GUIDE

# A link isn't followed or replaced, and a name needn't be UTF-8.
mkdir -p 'tv/Season 01' elsewhere
echo arrival > "tv/$(printf 'hl 1 \351').mkv"
echo subtitle > "tv/$(printf 'hl 1 \351').pt-BR.srt"
echo tide > tv/1x02.mkv
echo salvage > elsewhere/1x03.mkv
ln -s ../elsewhere tv/linked
ln -s nowhere 'tv/Season 01/Harbour Lights - S01E02 - Low Tide.mkv'

ls -AR tv > before
"$PROGRAM" guide.txt tv > preview
ls -AR tv | diff before -
grep -qF 'Low Tide.mkv is in the way' preview

"$PROGRAM" guide.txt tv --apply > applied
grep -qx arrival 'tv/Season 01/Harbour Lights - S01E01 - The Arrival.mkv'
grep -qx subtitle 'tv/Season 01/Harbour Lights - S01E01 - The Arrival.pt-BR.srt'
grep -qx tide tv/1x02.mkv
grep -qx salvage elsewhere/1x03.mkv

ls -AR tv > before
"$PROGRAM" guide.txt tv --apply > applied
ls -AR tv | diff before -

# An undo needs no guide. It follows no link, and makes missing folders.
mkdir -p tv/old/tapes
echo salvage > tv/old/tapes/1x03.mkv
"$PROGRAM" guide.txt tv --apply > applied
rm -r guide.txt tv/old
ln -s ../elsewhere tv/old
"$PROGRAM" guide.txt tv --undo 2 --apply > undone
grep -qx '    why   old is in the way' undone

rm tv/old
"$PROGRAM" guide.txt tv --undo 2 --apply > undone
"$PROGRAM" guide.txt tv --undo 1 --apply > undone
grep -qx salvage tv/old/tapes/1x03.mkv
grep -qx arrival "tv/$(printf 'hl 1 \351').mkv"
grep -qx subtitle "tv/$(printf 'hl 1 \351').pt-BR.srt"
