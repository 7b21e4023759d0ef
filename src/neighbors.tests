import ./file_names { split_path }
import ./guide
import ./samples { sample_guide }
import ./span { Span }

// Each name's episode, or "?" if it's unsure.
fn verdicts(paths: [Str], episodes: Guide = sample_guide()) -> Text {
  names = paths.map(path => Name { folder: split_path(path).0, stem: split_path(path).1 })
  labels = read_together(episodes, names).map(readings => match readings.verdict() {
    :sure(span) => span.label()
    :unsure(_) => "?"
  })

  labels.join(" ")
}

test "the same name is read by whichever scheme explains its neighbors" {
  expect verdicts(["101", "102", "201"]) == "S01E01 S01E02 S02E01"
  expect verdicts(["101", "102", "100"]) == "S03E02 S03E03 S03E01"
  expect verdicts(["01-02", "01-03", "01-01"]) == "S01E02 S01E03 S01E01"
  expect verdicts(["01-02", "03"]) == "S01E01-E02 S01E03"
}

test "a tie stays a tie" {
  expect verdicts(["101", "102", "103"]) == "? ? ?"
  expect verdicts(["101", "100", "201"]) == "? S03E01 S02E01"
  expect verdicts(["101", "S01E02"]) == "? S01E02"
  expect verdicts(["01-03", "02-05"]) == "? ?"
}

test "neighbors tell whether the day or the month comes first" {
  expect verdicts(["04-03-2019", "17-04-2019"]) == "S01E01 S01E04-E05"
  expect verdicts(["04-03-2019", "04-17-2019"]) == "S01E03 S01E04-E05"
}

test "neighbors don't settle a name that contradicts itself" {
  expect verdicts(["S01E02 2019-03-04", "S01E03", "S01E06"]) == "? S01E03 S01E06"
}

test "a folder's name or a neighbor's title says which season the numbers count in" {
  expect verdicts(["Season 2/03", "Season 2/06", "Season 2/101", "S2/10"]) == "S02E03 ? ? S02E04"
  expect verdicts(["Season 2/tide", "Season 2/Salvage", "Season 2/Christmas"]) == "S02E05 ? S00E01"
  expect verdicts(["Season 2/S01E02", "Season 2/2019-03-04"]) == "S01E02 S01E01"
  expect verdicts(["Specials/2", "S3 - 02", "Series 2 tide"]) == "S00E02 S03E02 S02E05"
  expect verdicts(["02 Salvage", "03", "04"]) == "S03E02 S03E03 S03E04"
  expect verdicts(["02 Low Tide", "03", "06"]) == "S01E02 S01E03 S01E06"
  expect verdicts(["02 Salvage", "03", "07"]) == "S03E02 ? ?"
}

test "a number counts in a season that's named in words" {
  expect verdicts(["Harbour Lights Specials/01", "Season Two/03", "hl 2×04"])
    == "S00E01 S02E03 S02E04"
}

test "a number stays if its neighbors' scheme points to an episode that the guide lacks" {
  expect verdicts(["Season 2/03", "Season 2/10"]) == "S02E03 ?"
  expect verdicts(["Season 2/03", "Season 2/10", "Season 2/11"]) == "S02E03 S02E04 S02E05"

  short = guide.parse("Series: X\nSeason 1\n6\nSeason 9\n1 #107")
  readings = read_together(short, ["106", "107"].map(stem => Name { folder: "", stem }))
  expect readings[1].verdict() == :unsure(:unlike_neighbors(Span { season: 1, first: 7 }))
}

test "a long series has running numbers that look like years" {
  long = guide.parse("Series: X\nSeason 1\n1 #1899\n2\n3")
  expect verdicts(["1900"], long) == "?"
  expect verdicts(["1900", "1899"], long) == "S01E02 S01E01"
  expect verdicts([each("Ep 1900", "#1900", "1.02 1901")], long) == "S01E02"
  expect verdicts(["1899-1900"], long) == "S01E01-E02"
}

test "a name that can't be shelved favors no scheme" {
  expect verdicts(["04-03-2019", "S04E01 17-04-2019"]) == "? ?"
}

test "each folder has its own scheme" {
  expect verdicts(["a/101", "a/201", "b/101", "b/100", "101"]) == "S01E01 S02E01 S03E02 S03E01 ?"
}

type Batch = List<(Bool, u8)> where it.size <= 12

// This model knows the sample guide's numbers, and calls none of the code.
test "a folder of numbers agrees with a plain count" (batch: Batch) {
  meanings: List<(Str, Str, Str)> = [
    ("3", "S01E03", ""),
    ("11", "S02E05", ""),
    ("100", "S03E01", ""),
    ("101", "S03E02", "S01E01"),
    ("103", "S03E04", "S01E03"),
    ("106", "", "S01E06"),
    ("304", "", "S03E04"),
    ("999", "", ""),
  ]
  files = batch.map(((is_in_a, pick)) => (if is_in_a { "a" } else { "b" }, meanings[pick % 8]))
  expected = files.map(((folder, (_, running, packed))) => {
    for_running = files.count(other => other.0 == folder and other.1.1 != "")
    for_packed = files.count(other => other.0 == folder and other.1.2 != "")
    if running != "" and (packed == "" or for_running > for_packed) {
      running
    } else if packed != "" and (running == "" or for_packed > for_running) {
      packed
    } else {
      "?"
    }
  })

  paths = files.map(((folder, meaning)) => "{folder}/{meaning.0}")
  expect verdicts(paths.map(path => path[..])) == expected.join(" ")
}
