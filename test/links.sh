#!/bin/sh
# Puts links where the built program, $PROGRAM, has had folders. It starts in an empty folder.
set -eu

cat > guide.txt <<'GUIDE'
Series: Harbour Lights
Season 1
1 The Arrival
2 Low Tide
Season 3
1 Homecoming
2 Salvage
GUIDE

# A season has gone to another disk.
mkdir tv
touch 'tv/hl 1.mkv'
"$PROGRAM" guide.txt tv --apply > applied
mv 'tv/Season 01' elsewhere
ln -s ../elsewhere 'tv/Season 01'
touch 'tv/hl S03E01.mkv'
"$PROGRAM" guide.txt tv --apply > applied
test -f 'tv/Season 03/Harbour Lights - S03E01 - Homecoming.mkv'

# Runs the program, and prints its report, its exit code and what it couldn't do, but not why.
run() {
  code=0
  "$PROGRAM" guide.txt tv "$@" 2> errors || code=$?
  echo "exit $code"
  sed 's/: "tv.*//' errors
}

# Shelves and undoes, after folder $1 has gone elsewhere and $2 has taken its place. The folder is
# replaced before the first run if $3 is "first".
play() {
  rm -rf tv elsewhere
  mkdir -p tv/Inbox/deep tv/Subs 'tv/Season 01' tv/new
  touch 'tv/Inbox/deep/hl 1.mkv' 'tv/Subs/hl 1.en.srt' 'tv/Inbox/hl S03E02.mkv'
  [ "$3" = first ] || run --apply

  mv "tv/$1" elsewhere
  ls -AR elsewhere > before
  case $2 in
    file) touch "tv/$1" ;;
    link) ln -s "$PWD/elsewhere" "tv/$1" ;;
    dangling) ln -s nowhere "tv/$1" ;;
    pipe) mkfifo "tv/$1" ;;
  esac

  run --apply
  touch 'tv/new/hl 2.mkv' 'tv/new/hl S03E01.mkv'
  run --apply
  test -f 'tv/Season 03/Harbour Lights - S03E01 - Homecoming.mkv'
  run --batches
  for batch in 2 1; do
    run --undo $batch > preview
    run --undo $batch --apply > undone
    sed -e 's/^Would put/Put/' -e '/^Nothing has moved/d' preview | diff - undone >&2
    cat undone
  done

  ls -AR elsewhere | diff before - >&2
}

# Whichever folder it is, a link stops just the moves that a plain file would.
for folder in 'Season 01' Inbox Inbox/deep Subs; do
  for when in first later; do
    play "$folder" file $when > expected
    for kind in link dangling pipe; do
      play "$folder" $kind $when > found
      diff expected found
    done
  done
done

# Those are the ones into it.
play 'Season 01' link later > found
test "$(grep '^exit' found | tr -d '\n')" = 'exit 0exit 0exit 1exit 0exit 0exit 0'
test "$(grep '^shelve:' found)" = "shelve: couldn't shelve new/hl 2.mkv"
