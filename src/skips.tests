import ./plan { Listing, Plan, make_plan }
import ./samples { guide_skipping, outcomes }

fn is_skipped(typed: Text, path: Text) -> Bool { guide_skipping([typed]).skips.covers_file(path) }

test is_skipped {
  "Old", "old/a.ts"           => true
  "Old/", "OLD/deep/er/a.ts"  => true
  "Rec/Raw", "rec/RAW/a.ts"   => true
  "ÉTÉ", "e\u{301}té/a.ts"    => true
  "ΠΑΛΙΟΣ", "παλιος/a.ts"     => true
  "Old*", "Old*/a.ts"         => true
  "2019: #1", "2019: #1/a.ts" => true
  "Old /", "Old /a.ts"        => true
  "Old", "Older/a.ts"         => false
  "Old", "Rec/Old/a.ts"       => false
  "Old", "Old /a.ts"          => false
  "Old", " Old/a.ts"          => false
  "Old*", "Older/a.ts"        => false
  "Rec/Raw", "Rec/a.ts"       => false
  "Rec\\Raw", "Rec/Raw/a.ts"  => false
  "a.ts", "a.ts"              => false
}

test "a skipped file is no rival, neighbor or namesake" {
  episodes = guide_skipping(["Old", "Subs"])
  expect outcomes(["Low Tide.mkv", "1x02.en.srt", "Old/1x02.ts"], episodes)[..2]
    == ["S01E02", "S01E02.en.srt"]
  expect outcomes(["102.nl.srt", "Low Tide.mkv", "Subs/106.nl.srt"], episodes)[0] == "tie"
}

test "a second name isn't reported if either of the two is skipped" {
  shelved: Text = "Season 01/Harbour Lights - S01E02 - Low Tide.mkv"
  loose: Text = "Old/2.mkv"
  spare = if each(true, false) { (loose, shelved) } else { (shelved, loose) }
  listing = Listing { files: [loose, shelved], second_names: Map.of_pairs([spare]) }
  expect make_plan(guide_skipping(["Old"]), listing) == Plan { in_place: 1 }
}
