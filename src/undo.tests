import json
import random
import ./guide
import ./plan { make_plan }
import ./report
import ./samples { guide_text, moved }

// Plays these events on an empty folder: "+a" adds a file, "-a" removes one, and "a>b,c>d" is a
// batch, whose files are added first if they're missing.
fn after_events(events: Str) -> Listing {
  var listing = Listing { files: [] }
  for event in events.split(' ') {
    if event.strip_prefix("+") is some(path) {
      listing.files.push(path)
    } else if event.strip_prefix("-") is some(path) {
      listing.files.retain(other => other != path)
    } else {
      moves =
        event.split(',').map(move => Move { from: move.cut('>').0, to: move.cut('>').1 else "" })
      for move in moves { _ = listing.files.push_unique(move.from) }
      entered = listing.history.with_moves(listing.files, moves)
      for edit path in listing.files {
        if moves.first_where(move => move.from == path) is some(move) { path = move.to }
      }

      listing.history = entered.settled(listing.files)
    }
  }

  listing
}

fn summary(undo: Undo) -> Text {
  going = undo.going().flat_map(group => group.moves()).map(move => "{move.from}>{move.to}")
  staying = undo.staying.map(entry => match entry.doubt {
    :later_batch(batch) => "{entry.path} waits for {batch}"
    :name_taken(path) => "{entry.path} needs {path}"
    :recording_stays(path) => "{entry.path} with {path}"
    else => "{entry.path} {entry.doubt}"
  })

  (going + staying.sorted()).join(", ")
}

// The moves in the order that they're made, and then the files that stay.
fn undoing(batch: Int, events: Text) -> Text { summary(plan_undo(after_events(events), batch)) }

test undoing {
  // Subtitles that were added by hand
  1, "a.ts>S/E.ts +S/E.srt +S/e.pt.BR.SRT"             => "S/E.srt>a.srt, S/e.pt.BR.SRT>a.pt.BR.SRT, S/E.ts>a.ts"
  1, "t/a.1.TS>Mr.E.ts +Mr.E.en.srt"                   => "Mr.E.en.srt>t/a.1.en.srt, Mr.E.ts>t/a.1.TS"
  1, "a.ts>S/E.ts +S/E2.srt +S/E_en.srt +S/E.nfo +E.srt +s/E.srt" => "S/E.ts>a.ts"
  1, "a.ts>E.ts +E.cut.ts +E.cut.en.srt"               => "E.ts>a.ts"
  1, "+E.mkv a.ts>E.ts +E.srt"                         => "E.srt>a.srt, E.ts>a.ts"

  // Lone subtitles
  2, "a.ts>E.ts b.srt>E.srt"                           => "E.srt>b.srt"
  2, "a.ts>E.ts b.srt>E.srt -E.ts +E.mkv"              => "E.srt>b.srt"
  1, "a.ts>E.ts,b.srt>E.srt -E.ts +E.de.srt"           => "E.srt>b.srt"
  1, "a.ts>E.ts,b.srt>E.srt -E.ts +E.mkv"              => "E.srt with E.mkv"
  1, "a.ts>E.ts,b.srt>E.srt -E.ts +E.mkv c.ts>F.ts"    => "E.srt with E.mkv"
  1, "a.ts>E.ts,b.srt>E.srt -E.ts c.ts>E.ts"           => "E.srt with E.ts"
  1, "+E.ts b.srt>E.srt +B.srt"                        => "E.srt needs b.srt"
  1, "+E.ts b.srt>E.srt E.ts>F.ts,E.srt>F.srt"         => "F.srt waits for 2"

  // Later batches
  1, "a.ts>E.ts E.ts>F.ts b.srt>F.srt +a.ts"           => "F.srt with F.ts, F.ts waits for 3"
  2, "a.ts>E.ts E.ts>F.ts"                             => "F.ts>E.ts"
  1, "a.ts>E.ts b.srt>E.srt -E.srt"                    => "E.ts>a.ts"
  1, "a.ts>E.ts a.ts>F.ts"                             => "E.ts>a.ts"

  // Paths in the way
  1, "é.ts>E.ts +É.TS"                                 => "E.ts needs é.ts"
  1, "a.ts>E.ts +E.srt +a.srt"                         => "E.srt with E.ts, E.ts needs a.srt"
  1, "a.ts>E.ts +E.srt +a.srt +a.ts"                   => "E.srt with E.ts, E.ts needs a.ts"
  1, "t/u/a.ts>E.ts +T"                                => "E.ts needs t"
  1, "+F.ts a.ts>E.ts,A.srt>F.srt +E.srt"              => "E.srt with E.ts, E.ts needs a.srt, F.srt needs A.srt"

  // What was there before the batch
  1, "+E.srt a.ts>E.ts +E.de.srt"                      => "E.de.srt>a.de.srt, E.ts>a.ts"
  2, "a.ts>E.ts,a.srt>E.srt -E.ts b.mkv>E.mkv"         => "E.mkv>b.mkv"
  1, "+E.srt a.ts>E.ts -E.srt b.srt>E.srt"             => "E.srt with E.ts, E.ts waits for 2"
  1, "+A.ts a.ts>E.ts"                                 => "E.ts>a.ts"
  1, "+A.ts a.ts>E.ts +a.TS"                           => "E.ts needs a.ts"
  1, "a.ts>E.ts,A.ts>F.ts"                             => "E.ts>a.ts, F.ts>A.ts"

  // Files that are gone
  1, "a.ts>E.ts,a.srt>E.srt -E.ts -E.srt +F.ts +F.srt" => ""
}

test "only a number that a batch has had can be undone" {
  number = each(-1, 0, 2)
  expect undoing(number, "a.ts>E.ts") fails NoBatch { .. }
}

fn undoing_older(former_paths: Text, files: Text) -> Text {
  history = json.decode<History>("\{\"former_paths\": \{{former_paths}}}")
  listing = Listing { files: files.split(' ').map(path => copy path), history }
  _ = undo_and_check(listing, 1)
  summary(plan_undo(listing, 1))
}

test undoing_older {
  `"F.ts": ["E.ts"], "E.ts": ["a.ts"]`, "F.ts E.ts"            => "E.ts>a.ts, F.ts>E.ts"
  `"F.ts": ["E.ts"], "E.ts": ["F.ts"]`, "E.ts F.ts"            => "E.ts needs F.ts, F.ts needs E.ts"
  `"E.ts": ["a.ts"], "F.ts": ["a.ts", "E.ts"]`, "F.ts"         => "F.ts>a.ts"
  `"E.ts": ["a.ts"], "F.ts": ["a.ts"]`, "E.ts F.ts"            => "E.ts needs a.ts, F.ts needs a.ts"
  `"E.ts": ["a.ts"], "E.srt": ["a.srt"]`, "E.mkv E.srt"        => "E.srt with E.mkv"
  `"E.srt": ["a.srt"]`, "E.mkv E.srt"                          => "E.srt>a.srt"
  `"E.ts": ["E.ts", "F.ts"], "E.srt": ["a.srt"]`, "E.ts E.srt" => "E.srt>a.srt"
  `"E.ts": []`, "E.ts"                                         => ""
}

// A run that's cut short after `count` moves. Each file keeps its position in the listing.
fn after_undo(listing: Listing, batch: Int, count: Int = Int.max_value()) -> Listing {
  var now = copy listing, left = count
  for round in plan_undo(listing, batch).rounds {
    moves = round.groups.flat_map(group => group.moves())
    files = moved(now.files, moves.first_items(left), may_differ_in_case: true)
    now = Listing { files, history: round.history }
    if left <= moves.size { return now }
    left -= moves.size
  }

  Listing { ..now, history: now.history.settled(now.files) }
}

// Shelves the folder, and checks that an undo would restore it.
fn shelve_and_check(listing: Listing, text: Str) -> Listing {
  episodes = guide.parse(text)
  before = make_plan(episodes, listing)
  if before.bundles.is_empty() { return listing }
  files = moved(listing.files, before.moves())
  history = listing.history.with_moves(listing.files, before.moves()).settled(files)
  shelved = Listing { files, history }

  undone = after_undo(shelved, history.last_batch)
  expect undone.files == listing.files
  expect report.describe(episodes, make_plan(episodes, undone)) == report.describe(episodes, before)
  expect undone.history.trails.entry_list()
    == listing.history.settled(listing.files).trails.entry_list()
  shelved
}

// Undoes a batch, and checks that it ends the same wherever it's cut short.
fn undo_and_check(listing: Listing, batch: Int) -> Listing {
  undone = after_undo(listing, batch)
  expect after_undo(undone, batch) == undone
  for count in 0..=listing.files.size {
    expect after_undo(after_undo(listing, batch, count), batch) == undone
  }

  undone
}

const arrivals: [Str] = [
  "2.ts",
  "2.mkv",
  "2.en.srt",
  "2.EN.srt",
  "t/hl 2.ts",
  "t/Subs/hl 2/2_English.srt",
  "1x02.srt",
  "101.ts",
  "102.ts",
  "106.ts",
  "106.srt",
  "Dutch.srt",
  "02 Salvage.ts",
  "03.ts",
  "03.srt",
  "Season 01/Harbour Lights - S01E02 - Low Tide.en.srt",
  "Season 01/Harbour Lights - S01E02 - Low.ts",
]

// Shelves and undoes in a drawn order, while files come and go and a title changes.
fn play(seed: u64) {
  var rng = random.new(seed), listing = Listing { files: [] }, text = copy guide_text
  for _ in 0..40 {
    pick = rng.choice(listing.files) else "2.ts"
    stem = copy pick.cut_last('.').0
    match rng.below(12) {
      0..=3 => _ = listing.files.push_unique(arrivals[rng.below(arrivals.size)])
      4 => _ = listing.files.push_unique("{stem}.{["en.srt", "srt", "mkv"][rng.below(3)]}")
      5 => listing.files.retain(path => path != pick)
      6 => text = guide_text.replace("Low Tide", ["Low", "Low.en", "Low Tide"][rng.below(3)])
      7..=9 => listing = shelve_and_check(listing, text)
      else => if listing.history.last_batch > 0 {
        listing = undo_and_check(listing, 1 + rng.below(listing.history.last_batch))
      }
    }
  }
}

test "an undo restores the folder, ends the same if it's cut short, and then moves nothing" (
  seed: u64,
) {
  play(seed)
}

test "a subtitle only goes back once, even if its old name starts with its recording's new one" {
  listing = after_events("E.720p.ts>E.ts +E.en.srt")
  expect undo_and_check(listing, 1).files == ["E.720p.ts", "E.720p.en.srt"]

  // This seed shows the same fault after a corrected title. "Low.ts" is renamed "Low.en.ts", and
  // the undo is cut short once a subtitle is back at "Low.en.srt". It only draws those steps for as
  // long as `play` and `arrivals` stay as they are.
  play(4428245408766160180)
}
