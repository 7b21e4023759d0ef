import random
import ./samples { after_moves, guide_skipping, outcomes, plan_without, sample_guide }

test "a season and episode has to be in the guide" {
  expect outcomes(["1x02.mkv", "1x09.mkv", "S01E01-E03.ts", "holiday.mp4"])
    == ["S01E02", "not_in_guide", "too_wide", "no_reading"]
}

test "a double occupies both of its numbers, and no others" {
  expect outcomes(["1x01-02.mkv", "1x03.mkv", "1x04.mkv"]) == ["S01E01-E02", "S01E03", "S01E04-E05"]
  expect outcomes(["1x01-02.mkv", "1x02.avi"]) == ["same_episode", "same_episode"]
  expect outcomes(["1x03-04.mkv"]) == ["not_in_guide"]
}

test "a recording that's on the shelf keeps its number" {
  shelved = "Season 01/Harbour Lights - S01E02 - Low Tide.mkv"
  expect outcomes([shelved, "1x02.avi"]) == ["in place", "same_episode"]
  expect outcomes([shelved.lower_ascii(), "1x02.mkv"]) == ["in place", "name_taken"]
}

test "a consistent name isn't enough if its number is only half of a double in the guide" {
  expect outcomes(["Season 01/Harbour Lights - S01E04 - The Storm.mkv"]) == ["S01E04-E05"]
}

test "extensions are known in any case" {
  expect outcomes(["2.MKV", "2.en.SRT"]) == ["S01E02", "S01E02.en.SRT"]
}

test "a subtitle follows the recording that it's named after, and keeps all that follows the name" {
  expect outcomes([
    "hl 2.mkv",
    "hl 2.srt",
    "HL 2.pt-BR.forced.ass",
    "hl 2 [eng].srt",
    "hl 2.my own.vtt",
  ]) == ["S01E02", "S01E02.srt", "S01E02.pt-BR.forced.ass", "S01E02.eng.srt", "S01E02.my own.vtt"]
  expect outcomes(["tide.mkv", "tide.en.srt"]) == ["tie", "recording_stays"]
}

test "a subtitle of another episode doesn't follow a name that it starts like" {
  expect outcomes(["Storm.mkv", "Storm Warning.en.srt", "6.mkv"])
    == ["S01E04-E05", "S01E06.en.srt", "S01E06"]
  expect outcomes(["1.mkv", "1-2.srt", "1-3.srt", "11.srt"])
    == ["S01E01", "no_recording", "too_wide", "no_recording"]
}

test "a subtitle with a name of its own follows its episode" {
  expect outcomes([
    "Low Tide.mkv", "b/1x02.fr.srt", "2019-03-11.es-419.srt", "en_2.srt", "tide.de.srt",
  ]) == ["S01E02", "S01E02.fr.srt", "S01E02.es-419.srt", "S01E02.en.srt", "tie"]
  expect outcomes(["2x04.mkv", "let.it.be.it.srt"]) == ["S02E04", "S02E04.it.srt"]
  expect outcomes(["Low Tide.mkv", "102.nl.srt", "106.nl.srt"])
    == ["S01E02", "S01E02.nl.srt", "no_recording"]
}

test "subtitles in folders of their own" {
  expect outcomes([
    "5.mkv", "2.mkv", "Subs/5.da.srt", "Subs/French/5.sdh.srt", "Subs/5/2_English.srt",
  ])
    == [
      "S01E04-E05", "S01E02", "S01E04-E05.da.srt", "S01E04-E05.French.sdh.srt",
      "S01E04-E05.English.srt",
    ]
  expect outcomes(["a/2.mkv", "a/Subs/Dutch.srt", "3.mkv", "6.mkv", "Dutch.srt"])
    == ["S01E02", "S01E02.Dutch.srt", "S01E03", "S01E06", "no_reading"]
}

test "two subtitles in one language are both kept, and an idx stays with its sub" {
  expect outcomes(["2.mkv", "1x02.en.sub", "2.en.idx", "2.en.sub"])
    == ["S01E02", "S01E02.en.sub", "S01E02.2.en.idx", "S01E02.2.en.sub"]
}

test "a late subtitle joins a recording that's on the shelf" {
  stem = "Season 01/Harbour Lights - S01E02 - Low Tide"
  expect outcomes(["{stem}.mkv", "{stem}.en.srt", "{stem}.2.en.srt", "1x02.en.srt"])
    == ["in place", "in place", "in place", "S01E02.3.en.srt"]
}

test "a subtitle isn't left in a folder whose name differs from its recording's in case" {
  stem = "Harbour Lights - S01E02 - Low Tide"
  expect outcomes(["1x02.mkv", "season 01/{stem}.en.srt"]) == ["S01E02", "S01E02.2.en.srt"]
  expect outcomes(["season 01/{stem}.mkv", "season 01/{stem.lower_ascii()}.en.srt"])
    == ["in place", "in place"]
}

// Few enough names that a generated folder often has rivals, clashes and shared stems.
const folders: [Str] = ["", "", "", "Season 2/", "Subs/", "Subs/French/"]

const stems: [Str] = [
  "2", "02 Salvage", "03", "100", "101", "102", "106", "1-2", "1x02", "1x02-03", "5", "tide",
  "Storm", "Storm Warning", "04-03-2019", "17-04-2019", "let.it.be", "English",
]

const endings: [Str] = [
  ".mkv", ".mkv", ".avi", ".srt", ".en.srt", ".en.idx", ".en.sub", "_pt-BR.srt", ".odd one.srt",
]

type Picks = List<(u8, u8, u8)> where it.size <= 16

fn messy_folder(picks: Picks) -> Listing {
  paths = picks.map(
    ((a, b, c)) => folders[a % folders.size] + stems[b % stems.size] + endings[c % endings.size]
  )
  Listing { files: Set.of(paths).keys().sorted() }
}

test "a run that's cut short ends the same way, and then nothing more moves" (
  picks: Picks,
  cut: u8,
) {
  listing = messy_folder(picks)
  finished = after_moves(listing, picks.size)
  resumed = after_moves(after_moves(listing, cut % 8), picks.size)
  expect resumed.files == finished.files
  expect make_plan(sample_guide(), finished).moves() == []
}

test "a subtitle that's named after a recording moves if and only if that does" (picks: Picks) {
  listing = messy_folder(picks)
  moved = Map.of(make_plan(sample_guide(), listing).moves(), move => (move.from, move.to))
  for recording in listing.files {
    stem = recording.strip_suffix(".mkv") else continue
    for ending in [".srt", ".en.srt", ".en.idx", ".en.sub", ".odd one.srt"] {
      if not listing.files.has(stem + ending) { continue }
      expect moved.has(stem + ending) == moved.has(recording)
      home = moved.get(recording) else continue
      to = moved[stem + ending]
      expect to.starts_with(home.trim_suffix("mkv")) and to.ends_with(ending)
    }
  }
}

test "a shelved recording and its subtitle take up a title that's corrected in the guide" {
  stem = "Season 01/Harbour Lights - S01E02 - Lo Tyde"
  expect outcomes(["{stem}.mkv", "{stem}.2.en.srt"]) == ["S01E02", "S01E02.2.en.srt"]
}

test "no two recordings end up with the same number" (picks: Picks) {
  var seen = Set<Text>()
  for path in after_moves(messy_folder(picks), picks.size).files {
    if not path.ends_with(".mkv") and not path.ends_with(".avi") { continue }
    label = path.split_text(" - ").get(1) else continue
    for episode in label[3..].split('-') { expect seen.add("{label[..3]}{episode}") }
  }
}

// These add the shelf's own folders and names, episodes' own folders, and names that tie.
const tangled_folders: [Str] = [
  "", "", "", "a/", "Subs/", "French/", "Season 01/", "Season 01/", "Season 01/Subs/", "Season 2/",
  "S01E02/", "S01E02/Subs/", "Subs/2/",
]

const tangled_stems: [Str] = [
  "2",
  "03",
  "02 Salvage",
  "100",
  "102",
  "106",
  "S01E02",
  "1x01-02",
  "tide",
  "English",
  "video",
  "Harbour Lights - S01E02 - Low Tide",
]

const tangled_endings: [Str] = [
  ".mkv", ".mkv", ".mkv", ".avi", ".srt", ".en.srt", "_pt-BR.srt", ".odd one.srt", " Salvage.srt",
]

fn tangled_folder(seed: u64) -> Listing {
  var rng = random.new(seed)
  paths = List.filled_by(2 + rng.below(9), _ => {
    folder = tangled_folders[rng.below(tangled_folders.size)]
    stem = tangled_stems[rng.below(tangled_stems.size)]
    folder + stem + tangled_endings[rng.below(tangled_endings.size)]
  })

  Listing { files: Set.of(paths).keys().sorted() }
}

test "a tangled folder ends the same way wherever a run is cut short" (seed: u64) {
  listing = tangled_folder(seed)
  count = make_plan(sample_guide(), listing).moves().size
  finished = after_moves(listing, count)
  for cut in 1..=count {
    expect after_moves(after_moves(listing, cut), listing.files.size).files == finished.files
  }
}

test "after a run, every subtitle is beside a recording, or was reported as staying" (seed: u64) {
  listing = tangled_folder(seed)
  staying = make_plan(sample_guide(), listing).staying.map(entry => entry.path)
  finished = after_moves(listing, listing.files.size).files
  expect staying.all(path => finished.has(path))

  recordings = finished.filter(path => not path.ends_with(".srt") and not staying.has(path))
  for path in finished {
    is_beside = recordings.any(recording => path.starts_with("{recording.cut_last('.').0}."))
    expect staying.has(path) or is_beside
  }
}

test "subtitles never change what becomes of a recording" (seed: u64) {
  files = tangled_folder(seed).files.sorted_by(path => path.ends_with(".srt"))
  count = files.count(path => not path.ends_with(".srt"))
  expect outcomes(files)[..count] == outcomes(files[..count])
}

test "skipping folders gives the same plan as keeping only their recordings, as extras" (
  seed: u64,
) {
  listing = tangled_folder(seed)
  var rng = random.new(seed +% 1)
  choices: List<Text> = ["a", "subs", "subs/2", "season", "season 2", "s01e02", "season 01/subs"]
  skipped = List.filled_by(rng.below(4), _ => choices[rng.below(choices.size)])
  expect make_plan(guide_skipping(skipped), listing) == plan_without(skipped, listing.files)
}

test "a run into a skipped season moves nothing there, and ends the same if it's cut short" (
  seed: u64,
  picks: Picks,
  cut: u8,
) {
  episodes = guide_skipping(["Season 01"])
  for listing in [tangled_folder(seed), messy_folder(picks)] {
    count = make_plan(episodes, listing).moves().size
    finished = after_moves(listing, count, episodes)
    expect listing.files.all(path => finished.files.has(path) or not path.starts_with("Season 01/"))
    expect make_plan(episodes, finished).moves() == []

    begun = after_moves(listing, cut % (count + 1), episodes)
    expect after_moves(begun, listing.files.size, episodes).files == finished.files
  }
}

test "a subtitle that has moved into a skipped season is still a neighbor to the next" {
  episodes = guide_skipping(["Season 01"])
  listing = Listing { files: ["101 Arrival.srt", "102.srt", "Arrival.mkv", "Low Tide.mkv"] }
  moves = make_plan(episodes, listing).moves()
  expect moves.size == 4
  expect make_plan(episodes, after_moves(listing, 2, episodes)).moves() == moves[2..]
}
