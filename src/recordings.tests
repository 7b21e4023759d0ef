// These tests shelve a folder again and again, while its guide is corrected.
import random
import ./guide
import ./plan { Listing, make_plan }
import ./samples { after_moves, outcomes }

// A shelved name with a date for its title follows that date to a new number. The others stay.
const episodes: [(Str, Str)] = [
  ("2019-03-04", "4 March"),
  ("2019-03-11", "11 March"),
  ("2019-03-18", "18 March"),
  ("", "Salvage"),
  ("", "Low Tide"),
  ("", "Blood Sample"),
  ("", ""),
]

fn draw_guide(edit rng: random.Rng) -> Guide {
  var order = List.filled_by(episodes.size, at => at)
  rng.shuffle(edit order)
  var text = "Series: {["Harbour Lights", "Harbour Lights", "Haven", "?"][rng.below(4)]}\nSeason 1"
  var number = 1
  for at in order[..3 + rng.below(4)] {
    is_double = rng.below(8) == 0
    numbers = if is_double { "{number}-{number + 1}" } else { "{number}" }
    text.add("\n{numbers} {episodes[at].0} {episodes[at].1}")
    number += if is_double { 2 } else { 1 }
  }

  if rng.below(5) == 0 { text.add("\nSkip: Season 01") }
  guide.parse(text) catch _ { panic("it's valid") }
}

// Each number that a recording on the shelf has in its name, as often as it's there.
fn numbers_on_shelf(files: [Text]) -> List<Text> {
  files
    .filter(path => path.starts_with("Season 01/") and not path.ends_with(".srt"))
    .flat_map(path => {
      after = path.cut_text("S01").1 else panic("it has a number")
      after.cut(' ').0.cut('.').0.split('-').map(number => copy number)
    })
}

fn play(edit rng: random.Rng) {
  var listing = Listing { files: [] }
  for _ in 0..4 {
    today = draw_guide(edit rng)
    for _ in 0..rng.below(4) {
      title = episodes[rng.below(episodes.size)].1
      stem = if title.is_empty() { "1x0{1 + rng.below(5)}" } else { copy title }
      for ending in [".mkv", ".en.srt"] { _ = listing.files.push_unique(stem + ending) }
    }

    count = make_plan(today, listing).moves().size
    finished = after_moves(listing, count, today)
    for cut in 1..=count {
      begun = after_moves(listing, cut, today)
      numbers = numbers_on_shelf(begun.files)
      expect numbers == Set.of(numbers).keys()
      expect after_moves(begun, count, today).files == finished.files
    }

    listing = Listing { ..finished, history: finished.history.settled(finished.files) }
  }
}

test "however the guide changes, no number is ever on the shelf twice, and one run does the job" (
  seed: u64,
) {
  var rng = random.new(seed)
  for _ in 0..8 { play(edit rng) }
}

// What becomes of a new S01E02, if this file is there already.
fn beside(path: Text, skip: Text) -> Text {
  text = "Series: Harbour Lights\nSeason 1\n1 The Arrival\n2 Low Tide\n3 Salvage\nSkip: {skip}"
  outcomes(["new/Low Tide.avi", path], guide.parse(text) catch _ { panic("it's valid") })[0]
}

test "a name of the shelf's form holds its numbers, skipped or not" {
  path = each(
    "Season 01/Harbour Lights - S01E02 - Salvage.mkv",
    "Season 01/Harbour Lights - S01E01-E02 - Salvage.mkv",
    "Season 01/Harbour Lights - S01E02-E03 - The Arrival.mkv",
    "Season 01/Haven - S01E02 - Ebb.mkv",
    "Season 01/4x4 - Haven - S01E02.mkv",
    "season 01/harbour lights - s01e02 - salvage.MKV",
    "Season 03/Harbour Lights - S01E02 - Salvage.mkv",
  )
  expect beside(path, each("Old", "Season 01", "Season 03")) == "same_episode"
}

test "an extra holds no number, and nor does a file without the shelf's form and folder" {
  path = each(
    "Season 01/hl S01E02 Salvage.mkv",
    "Season 01/S01E02 - Salvage.mkv",
    "Season 01/Harbour Lights - 1x02 - Salvage.mkv",
    "Season 01/Harbour Lights - S01E02 - Salvage.srt",
    "Season 01/Harbour Lights - S01E02 - Low Tide trailer.mkv",
    "Season 01/Harbour Lights - S01E03 - Low Tide.mkv",
    "Season 01/Old/Harbour Lights - S01E02 - Salvage.mkv",
    "Old/Season 01/Harbour Lights - S01E02 - Salvage.mkv",
    "Harbour Lights - S01E02 - Salvage.mkv",
  )
  expect beside(path, each("Old", "Season 01")) == "S01E02"
}
