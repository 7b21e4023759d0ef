import ./bundles { Move }
import ./history { History }
import ./plan { Listing, Plan, make_plan }
import ./samples { guide_skipping, outcomes }

fn is_skipped(typed: Text, path: Text) -> Bool { guide_skipping([typed]).skips.covers_file(path) }

test is_skipped {
  "Old", "old/a.ts"           => true
  "Old/", "OLD/deep/er/a.ts"  => true
  "Rec/Raw", "rec/RAW/a.ts"   => true
  "ÉTÉ", "e\u{301}té/a.ts"    => true
  "ΠΑΛΙΟΣ", "παλιος/a.ts"     => true
  "Old*", "Old*/a.ts"         => true
  "2019: #1", "2019: #1/a.ts" => true
  "Old /", "Old /a.ts"        => true
  "Old", "Older/a.ts"         => false
  "Old", "Rec/Old/a.ts"       => false
  "Old", "Old /a.ts"          => false
  "Old", " Old/a.ts"          => false
  "Old*", "Older/a.ts"        => false
  "Rec/Raw", "Rec/a.ts"       => false
  "Rec\\Raw", "Rec/Raw/a.ts"  => false
  "a.ts", "a.ts"              => false
}

test "a skipped file is no rival, neighbor or namesake" {
  episodes = guide_skipping(["Old", "Subs"])
  expect outcomes(["Low Tide.mkv", "1x02.en.srt", "Old/1x02.ts"], episodes)[..2]
    == ["S01E02", "S01E02.en.srt"]
  expect outcomes(["102.nl.srt", "Low Tide.mkv", "Subs/106.nl.srt"], episodes)[0] == "tie"
}

test "a second name isn't reported if either of the two is skipped" {
  shelved: Text = "Season 01/Harbour Lights - S01E02 - Low Tide.mkv"
  loose: Text = "Old/2.mkv"
  spare = if each(true, false) { (loose, shelved) } else { (shelved, loose) }
  listing = Listing { files: [loose, shelved], second_names: Map.of_pairs([spare]) }
  expect make_plan(guide_skipping(["Old"]), listing) == Plan { in_place: 1 }
}

const low_tide: Str = "Season 01/Harbour Lights - S01E02 - Low Tide"

// What becomes of a new file, if Season 01 is skipped and holds this one.
fn arriving(path: Text, skipped: Text) -> Text {
  outcomes([path, skipped], guide_skipping(["Season 01"]))[0]
}

test arriving {
  "1x02.mkv", "Season 01/hl - S01E02.ts" => "S01E02"
  "1x02.srt", "Season 01/1x02.ts"        => "no_recording"
  "1x02.mkv", "{low_tide}.mkv"           => "name_taken"
  "1x02.avi", "{low_tide}.mkv"           => "same_episode"
  "1x02.en.srt", "{low_tide}.mkv"        => "S01E02.en.srt"
}

test "a subtitle doesn't take the path of a skipped one" {
  expect outcomes(["2.mkv", "2.en.srt", "{low_tide}.en.srt"], guide_skipping(["Season 01"]))[..2]
    == ["S01E02", "S01E02.2.en.srt"]
}

test "what a batch put in a skipped season keeps its old title and its number, and isn't counted" {
  stem = "Season 01/Harbor Lights - S01E02 - Lo Tyde"
  moves = [Move { from: "2.mkv", to: "{stem}.mkv" }, Move { from: "2.srt", to: "{stem}.srt" }]
  history = History {}.with_moves(moves.map(move => move.from), moves)
  files = moves.map(move => move.to)
  episodes = guide_skipping(["Season 01"])
  expect make_plan(episodes, Listing { files: files[each(0, 1)..], history }) == Plan {}

  plan = make_plan(episodes, Listing { files: files + ["1x02.avi"], history })
  expect plan.moves() == []
  expect plan.staying.map(entry => entry.doubt) == [:same_episode("{stem}.mkv")]
}
