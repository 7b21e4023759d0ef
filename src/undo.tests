import json

// Plays these events on an empty folder: "+a" adds a file, "-a" removes one, and "a>b,c>d" is a
// batch, whose files are added first if they're missing.
fn after_events(events: Str) -> Listing {
  var listing = Listing { files: [] }
  for event in events.split(' ') {
    if event.strip_prefix("+") is some(path) {
      listing.files.push(path)
    } else if event.strip_prefix("-") is some(path) {
      listing.files.retain(other => other != path)
    } else {
      moves =
        event.split(',').map(move => Move { from: move.cut('>').0, to: move.cut('>').1 else "" })
      for move in moves { _ = listing.files.push_unique(move.from) }
      entered = listing.history.with_moves(listing.files, moves)
      for edit path in listing.files {
        if moves.first_where(move => move.from == path) is some(move) { path = move.to }
      }

      listing.history = entered.settled(listing.files)
    }
  }

  listing
}

fn summary(undo: Undo) -> Text {
  going = undo.going.flat_map(group => group.moves()).map(move => "{move.from}>{move.to}")
  staying = undo.staying.map(held => match held.doubt {
    :later_batch(batch) => "{held.path} waits for {batch}"
    :name_taken(path) => "{held.path} needs {path}"
    :recording_stays(path) => "{held.path} with {path}"
    else => "{held.path} {held.doubt}"
  })

  (going + staying.sorted()).join(", ")
}

// The moves in the order that they're made, and then the files that stay.
fn undoing(batch: Int, events: Text) -> Text { summary(plan_undo(after_events(events), batch)) }

test undoing {
  // Subtitles that were added by hand
  1, "a.ts>S/E.ts +S/E.srt +S/e.pt.BR.SRT"             => "S/E.srt>a.srt, S/e.pt.BR.SRT>a.pt.BR.SRT, S/E.ts>a.ts"
  1, "t/a.1.TS>Mr.E.ts +Mr.E.en.srt"                   => "Mr.E.en.srt>t/a.1.en.srt, Mr.E.ts>t/a.1.TS"
  1, "a.ts>S/E.ts +S/E2.srt +S/E_en.srt +S/E.nfo +E.srt +s/E.srt" => "S/E.ts>a.ts"
  1, "a.ts>E.ts +E.cut.ts +E.cut.en.srt"               => "E.ts>a.ts"
  1, "+E.mkv a.ts>E.ts +E.srt"                         => "E.srt>a.srt, E.ts>a.ts"

  // Lone subtitles
  2, "a.ts>E.ts b.srt>E.srt"                           => "E.srt>b.srt"
  2, "a.ts>E.ts b.srt>E.srt -E.ts +E.mkv"              => "E.srt>b.srt"
  1, "a.ts>E.ts,b.srt>E.srt -E.ts +E.de.srt"           => "E.srt>b.srt"
  1, "a.ts>E.ts,b.srt>E.srt -E.ts +E.mkv"              => "E.srt with E.mkv"
  1, "a.ts>E.ts,b.srt>E.srt -E.ts +E.mkv c.ts>F.ts"    => "E.srt with E.mkv"
  1, "a.ts>E.ts,b.srt>E.srt -E.ts c.ts>E.ts"           => "E.srt with E.ts"
  1, "+E.ts b.srt>E.srt +B.srt"                        => "E.srt needs b.srt"
  1, "+E.ts b.srt>E.srt E.ts>F.ts,E.srt>F.srt"         => "F.srt waits for 2"

  // Later batches
  1, "a.ts>E.ts E.ts>F.ts b.srt>F.srt +a.ts"           => "F.srt with F.ts, F.ts waits for 3"
  2, "a.ts>E.ts E.ts>F.ts"                             => "F.ts>E.ts"
  1, "a.ts>E.ts b.srt>E.srt -E.srt"                    => "E.ts>a.ts"
  1, "a.ts>E.ts a.ts>F.ts"                             => "E.ts>a.ts"

  // Paths in the way
  1, "é.ts>E.ts +É.TS"                                 => "E.ts needs é.ts"
  1, "a.ts>E.ts +E.srt +a.srt"                         => "E.srt with E.ts, E.ts needs a.srt"
  1, "a.ts>E.ts +E.srt +a.srt +a.ts"                   => "E.srt with E.ts, E.ts needs a.ts"
  1, "t/u/a.ts>E.ts +T"                                => "E.ts needs t"
  1, "+F.ts a.ts>E.ts,A.srt>F.srt +E.srt"              => "E.srt with E.ts, E.ts needs a.srt, F.srt needs A.srt"

  // Files that are gone
  1, "a.ts>E.ts,a.srt>E.srt -E.ts -E.srt +F.ts +F.srt" => ""
}

test "only a number that a batch has had can be undone" {
  number = each(-1, 0, 2)
  expect undoing(number, "a.ts>E.ts") fails NoBatch { .. }
}

fn undoing_older(former_paths: Text, files: Text) -> Text {
  history = json.decode<History>("\{\"former_paths\": \{{former_paths}}}")
  summary(plan_undo(Listing { files: files.split(' ').map(path => copy path), history }, 1))
}

test undoing_older {
  `"E.ts": ["a.ts"], "F.ts": ["a.ts", "E.ts"]`, "F.ts"         => "F.ts>a.ts"
  `"E.ts": ["a.ts"], "F.ts": ["a.ts"]`, "E.ts F.ts"            => "E.ts needs a.ts, F.ts needs a.ts"
  `"E.ts": ["a.ts"], "E.srt": ["a.srt"]`, "E.mkv E.srt"        => "E.srt with E.mkv"
  `"E.srt": ["a.srt"]`, "E.mkv E.srt"                          => "E.srt>a.srt"
  `"E.ts": ["E.ts", "F.ts"], "E.srt": ["a.srt"]`, "E.ts E.srt" => "E.srt>a.srt"
  `"E.ts": []`, "E.ts"                                         => ""
}
