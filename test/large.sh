#!/bin/sh
# Shelves a series of 4,000 episodes, named in four ways, each with a subtitle, and undoes that.
# Then it shelves them again, beside a skipped folder of the same size.
set -eu

mkdir tv
awk 'BEGIN {
  print "Series: Harbour Lights" > "guide.txt"
  for (n = 1; n <= 4000; n++) {
    season = int((n - 1) / 200) + 1
    episode = (n - 1) % 200 + 1
    date = sprintf("%d-%02d-%02d", 1990 + season, int(episode / 28) + 1, episode % 28 + 1)
    title = "The Case of "
    for (i = 1; i <= 4; i++) {
      digit = substr(sprintf("%04d", n), i, 1)
      title = title substr("bacedifogukalemiropu", 2 * digit + 1, 2)
    }

    if (episode == 1) print "Season " season > "guide.txt"
    print episode, date, title > "guide.txt"

    if (n % 4 == 0) name = "hl s" season "e" episode
    if (n % 4 == 1) name = "hl " date
    if (n % 4 == 2) name = substr(title, 5)
    if (n % 4 == 3) name = "hl " n
    for (i = 1; i <= 2; i++) {
      path = "tv/" name (i == 1 ? ".mkv" : ".en.srt")
      printf "S%02dE%02d\n", season, episode > path
      close(path)
    }
  }
}'

"$PROGRAM" guide.txt tv 2> errors | head -n 1 > /dev/null
test ! -s errors

"$PROGRAM" guide.txt tv > preview
"$PROGRAM" guide.txt tv --apply > applied
grep -q '^Shelved 4,000 recordings and 4,000 subtitles' applied

# Each file holds the episode that it really is.
test "$(grep -H . tv/Season*/* | grep -c ' - \(S[0-9]*E[0-9]*\) - .*:\1$')" = 8000

"$PROGRAM" guide.txt tv --batches | grep -q '^Batch 1: 4,000 recordings and 4,000 subtitles'
"$PROGRAM" guide.txt tv --undo 1 --apply > undone
grep -q '^Put back 4,000 recordings and 4,000 subtitles' undone
"$PROGRAM" guide.txt tv | cmp preview -

# A skipped copy of every file changes nothing, and stays as it is.
cp -R tv originals
cp -R originals tv/Originals
awk 'BEGIN { for (n = 1; n <= 4000; n++) print "Skip: Tapes/" n; print "Skip: originals" }' >> guide.txt
"$PROGRAM" guide.txt tv --apply | cmp applied -
diff -r originals tv/Originals
