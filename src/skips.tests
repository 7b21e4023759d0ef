import random
import ./bundles { Move }
import ./history { History }
import ./plan { Listing, Plan, make_plan }
import ./samples { after_moves, guide_skipping, outcomes, plan_without }

fn is_skipped(typed: Text, path: Text) -> Bool { guide_skipping([typed]).skips.covers_file(path) }

test is_skipped {
  "Old", "old/a.ts"           => true
  "Old/", "OLD/deep/er/a.ts"  => true
  "Rec/Raw", "rec/RAW/a.ts"   => true
  "ÉTÉ", "e\u{301}té/a.ts"    => true
  "ΠΑΛΙΟΣ", "παλιος/a.ts"     => true
  "Old*", "Old*/a.ts"         => true
  "2019: #1", "2019: #1/a.ts" => true
  "Old /", "Old /a.ts"        => true
  "Old", "Older/a.ts"         => false
  "Old", "Rec/Old/a.ts"       => false
  "Old", "Old /a.ts"          => false
  "Old", " Old/a.ts"          => false
  "Old*", "Older/a.ts"        => false
  "Rec/Raw", "Rec/a.ts"       => false
  "Rec\\Raw", "Rec/Raw/a.ts"  => false
  "a.ts", "a.ts"              => false
}

test "a skipped file is no rival or neighbor, and takes no subtitle from the real episode" {
  episodes = guide_skipping(["Old", "Subs"])
  expect outcomes(["Low Tide.mkv", "1x02.en.srt", "Old/1x02.ts"], episodes)[..2]
    == ["S01E02", "S01E02.en.srt"]
  expect outcomes(["102.nl.srt", "Low Tide.mkv", "Subs/106.nl.srt"], episodes)[0] == "tie"
}

test "a second name isn't reported if either of the two is skipped" {
  shelved: Text = "Season 01/Harbour Lights - S01E02 - Low Tide.mkv"
  loose: Text = "Old/2.mkv"
  spare = if each(true, false) { (loose, shelved) } else { (shelved, loose) }
  listing = Listing { files: [loose, shelved], second_names: Map.of_pairs([spare]) }
  expect make_plan(guide_skipping(["Old"]), listing) == Plan { in_place: 1 }
}

const low_tide: Str = "Season 01/Harbour Lights - S01E02 - Low Tide"

// What becomes of a new file, if Season 01 is skipped and holds this one.
fn arriving(path: Text, skipped: Text) -> Text {
  outcomes([path, skipped], guide_skipping(["Season 01"]))[0]
}

test arriving {
  "1x02.mkv", "Season 01/hl S01E02.ts"   => "S01E02"
  "1x02.mkv", "Season 01/hl - S01E02.ts" => "same_episode"
  "1x02.srt", "Season 01/hl 2.ts"        => "no_recording"
  "1x02.srt", "Season 01/1x02.ts"        => "recording_stays"
  "1x02.mkv", "{low_tide}.mkv"           => "name_taken"
  "1x02.avi", "{low_tide}.mkv"           => "same_episode"
  "1x02.en.srt", "{low_tide}.mkv"        => "S01E02.en.srt"
}

test "a subtitle doesn't take the path of a skipped one" {
  expect outcomes(["2.mkv", "2.en.srt", "{low_tide}.en.srt"], guide_skipping(["Season 01"]))[..2]
    == ["S01E02", "S01E02.2.en.srt"]
}

test "what a batch put in a skipped season keeps its old title and its number, and isn't counted" {
  stem = "Season 01/Harbor Lights - S01E02 - Lo Tyde"
  moves = [Move { from: "2.mkv", to: "{stem}.mkv" }, Move { from: "2.srt", to: "{stem}.srt" }]
  history = History {}.with_moves(moves.map(move => move.from), moves)
  files = moves.map(move => move.to)
  episodes = guide_skipping(["Season 01"])
  expect make_plan(episodes, Listing { files: files[each(0, 1)..], history }) == Plan {}

  plan = make_plan(episodes, Listing { files: files + ["1x02.avi"], history })
  expect plan.moves() == []
  expect plan.staying.map(entry => entry.doubt) == [:same_episode("{stem}.mkv")]
}

// Names that say more than the episode, that say just that, and that say nothing.
const stems: [Str] = [
  "Low Tide interview",
  "Harbour Lights Revisited S01E02",
  "Other Show 1x03",
  "S01E02 trailer",
  "hl S01E03 Dave",
  "S01E02",
  "Low Tide",
  "hl 3",
  "03",
  "video",
]

const places: [Str] = [
  "NAME.mkv",
  "a/NAME.mkv",
  "Extras/NAME.mkv",
  "Old/NAME.ts",
  "Old/NAME.ts",
  "a/Raw/NAME.ts",
  "Old/Season 2/NAME.ts",
  "NAME.en.srt",
  "Subs/NAME.srt",
  "a/NAME Farsi.srt",
  "Subs/NAME/2_en.srt",
  "Old/NAME.de.srt",
]

test "a subtitle stays with a skipped recording just where it would with an extra" (seed: u64) {
  var rng = random.new(seed)
  few = List.filled_by(3, _ => stems[rng.below(stems.size)])
  drawn = List.filled_by(
    2 + rng.below(8),
    _ => places[rng.below(places.size)].replace("NAME", few[rng.below(3)]),
  )
  listing = Listing { files: Set.of(drawn).keys().sorted() }
  skipped: List<Text> = ["old", "a/raw"]
  episodes = guide_skipping(skipped)
  expect make_plan(episodes, listing) == plan_without(skipped, listing.files)

  resumed = after_moves(after_moves(listing, rng.below(4), episodes), drawn.size, episodes)
  expect resumed.files == after_moves(listing, drawn.size, episodes).files
}

test "skipping a recording never sends a subtitle that's named just after it to another" {
  stem = stems[each(0..5)]
  subtitle = "{each("", "Subs/", "a/")}{stem}{each("", ".en", " Farsi")}.srt"
  files: List<Text> = [
    subtitle,
    "{each("Old", "Old/Extras", "Season 01")}/{stem}.ts",
    "1x02.mkv",
    "1x03.mkv",
  ]
  expect outcomes(files, guide_skipping(["Old", "Season 01"]))[0] == "recording_stays"
}

test "a subtitle of a skipped recording and its copy follows the copy, even into a skipped season" {
  episodes = guide_skipping(["Old", "Season 01"])
  var listing = Listing { files: ["Old/hl S01E03 Dave.ts", "hl S01E03 Dave.mkv"] }
  listing = after_moves(listing, each(0, 1), episodes)
  listing.files.push("{each("", "Subs/")}hl S01E03 Dave.en.srt")
  expect make_plan(episodes, listing).moves().last()?.to
    == "Season 01/Harbour Lights - S01E03 - The Lighthouse Keeper's Daughter.en.srt"
}
