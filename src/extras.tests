// These tests add samples, trailers and bonus material to folders of real episodes.
import random
import ./guide
import ./plan { Listing, make_plan }
import ./report
import ./samples { after_moves, outcomes, sample_guide, signs_guide }

test "an extra stays with its subtitles, and the real episode moves with its own" {
  files: List<Text> = [
    "S01E02.mkv",
    "hl 2.en.srt",
    "Bonus/A Harbour Christmas.mkv",
    "Sample/S01E02.mkv",
    "Extras/03.mkv",
    "Extras/03.en.srt",
    "new/S01E04 trailer.mp4",
  ]
  expect outcomes(files, signs_guide())[..3] == ["S01E02", "S01E02.en.srt", "S00E01"]
  expect report.describe(signs_guide(), make_plan(signs_guide(), Listing { files })).ends_with("""
    Staying where they are
      Extras/03.en.srt
        why   it stays with its recording, Extras/03.mkv
      Extras/03.mkv
        why   it's an extra, not an episode
        maybe S01E03 Vital Signs (by running number)
      Sample/S01E02.mkv
        why   it's an extra, not an episode
        maybe S01E02 Low Tide (by season and episode)
      new/S01E04 trailer.mp4
        why   it's an extra, not an episode
        maybe S01E04 Latin Lover (by season and episode)


    """)
}

// Few enough that an extra often has a real file's folder, name or episode, or a rival scheme.
const folders: [Str] = ["", "", "a/", "S01E02/", "S01E06/"]

const stems: [Str] = [
  "S01E02", "hl 2", "6", "Low Tide", "100", "102", "106", "02 Salvage", "03", "video",
]

const real_files: [Str] = [
  "NAME.mkv", "NAME.mkv", "NAME.mkv", "NAME.en.srt", "Subs/NAME.srt", "Dutch.srt", "Subs/2_en.srt",
]

const extra_names: [Str] = [
  "Extras/NAME",
  "BONUS/NAME",
  "featurettes/disc 1/NAME",
  "Trailers/NAME",
  "Sample/NAME",
  "samples/NAME",
  "NAME trailer",
  "NAME.x264-SAMPLE",
  "sample-NAME",
  "NAME (Trailer)",
  "sample",
]

fn draw(patterns: [Str], edit rng: random.Rng) -> Text {
  folder = folders[rng.below(folders.size)]
  folder + patterns[rng.below(patterns.size)].replace("NAME", stems[rng.below(stems.size)])
}

test "extras and their subtitles never move, and never change where anything else goes" (
  seed: u64,
) {
  var rng = random.new(seed)
  real = Set.of(List.filled_by(1 + rng.below(8), _ => draw(real_files, edit rng))).keys()
  extras = List.filled_by(1 + rng.below(4), _ => draw(extra_names, edit rng))
  added = Set.of(extras.flat_map(name => ["{name}.avi", "{name}.fr.srt"])).keys()

  alone = make_plan(sample_guide(), Listing { files: real })
  listing = Listing { files: real + added }
  expect make_plan(sample_guide(), listing).moves() == alone.moves()
  found = outcomes(listing.files)
  for at, path in added {
    expect found[real.size + at] == if path.ends_with(".avi") { "extra" } else { "recording_stays" }
  }

  resumed = after_moves(after_moves(listing, rng.below(real.size)), real.size)
  expect resumed.files == after_moves(listing, real.size).files
}

test "only a confident special, in a folder of bonus material, is no extra" {
  expect outcomes(["{each("Extras", "a/bonus", "Featurettes/1")}/{each("SP1", "Christmas")}.mkv"])
    == ["S00E01"]

  path = each(
    "Trailers/SP1",
    "Sample/SP1",
    "Extras/Samples/SP1",
    "Extras/SP1 trailer",
    "Extras/SP1 Salvage",
  )
  expect outcomes(["{path}.mkv"]) == ["extra"]
}

test "a folder or a word that only resembles an extra's makes none" {
  path = each("Extras 2019/1x02", "No Bonus/1x02", "1x02 samples", "1x02 extras", "1x02 resample")
  expect outcomes(["{path}.mkv"]) == ["S01E02"]
  expect make_plan(sample_guide(), Listing { name: "Extras", files: ["2.mkv"] }).moves().size == 1
}

fn outcome_in(series: Str, path: Str) -> Text {
  text = "Series: {series}\nSeason 1\n1 Pilot\n2 The Last Blood Sample\n3 The Trailer"
  outcomes(["{path}.mkv"], guide.parse(text) catch _ { panic("it's valid") })[0]
}

test outcome_in {
  "Trailer Park", "Trailer.Park.S01E01"               => "S01E01"
  "Trailer Park", "TrailerPark/TrailerPark 1"         => "S01E01"
  "Trailer Park", "Trailer Park S01E02 trailer"       => "tie"
  "Trailer Park", "Trailer Park S01E01 sample"        => "extra"
  "Trailer Park", "Trailer Park S01E01 Pilot trailer" => "extra"
  "Trailer Park", "Trailer Park S01E03 The Trailer"   => "S01E03"
  "Lost", "blood sample"                              => "S01E02"
  "Lost", "S01E02 The Last Blood Sample"              => "S01E02"
  "Lost", "S01E02 The Last Blood Sample sample"       => "extra"
  "Lost", "S01E02 sample"                             => "extra"
  "Lost", "Sample/Blood Sample"                       => "extra"
  "Lost", "trailer"                                   => "S01E03"
  "Lost", "S01E03 The Trailer (trailer)"              => "extra"
  "Sample", "Sample 1x01"                             => "S01E01"
  "Sample", "Sample 1x01 sample"                      => "extra"
  "Extras", "Extras/Season 1/Extras 1x01"             => "S01E01"
  "Extras", "Extras/Extras/1x01"                      => "extra"
  "Extras", "Bonus/1x01"                              => "extra"
}

test "a subtitle with a name that's only an extra's stays with it, wherever it lies" {
  (extra, stem) = each(
    ("new/S01E02 trailer", "S01E02 trailer"),
    ("Extras/S01E02 deleted scenes", "S01E02 deleted scenes"),
    ("Extras/Low Tide interview", "Low Tide interview"),
    ("S01E02/Sample/sample", "sample"),
  )
  subtitle = "{each("S01E02/", "S01E02/Subs/", "b/")}{stem}{each("", ".en", " Farsi")}.srt"
  expect outcomes([subtitle, "{extra}.mkv", "S01E02/S01E02.mkv"])
    == ["recording_stays", "extra", "S01E02"]
}

test "the subtitles and tracks in an extra's own folder stay with it" {
  (extra, subtitle) = each(
    ("Extras/03", "Extras/Subs/03.en"),
    ("Extras/03", "Extras/Dutch"),
    ("Extras/S01E03/video", "Extras/S01E03/Subs/2_en"),
    ("S01E03 trailer/trailer", "S01E03 trailer/2.en"),
  )
  expect outcomes(["{subtitle}.srt", "{extra}.mkv", "S01E03.mkv"])[0] == "recording_stays"
}

test "of several extras with one name, a subtitle stays with the nearest" {
  subtitle = "b/{each("", "Subs/")}sample.srt"
  nearest = "b/{each("", "Sample/")}sample.mkv"
  files: List<Text> = ["a/sample.mkv", "bc/sample.mkv", nearest, "c/sample.mkv", subtitle]
  staying = make_plan(sample_guide(), Listing { files }).staying
  expect staying.first_where(entry => entry.path == subtitle)?.doubt == :recording_stays(nearest)
}
