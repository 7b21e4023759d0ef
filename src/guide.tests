fn episodes(lines: Str) -> List<Episode> { parse("Series: X\n{lines}").episodes }

fn running_numbers(lines: Str) -> List<Int?> { episodes(lines).map(episode => episode.running) }

fn mistakes(text: Str) -> List<Text> {
  _ = parse(text) catch e { return e.mistakes }
  []
}

test "an episode has a number, and may have a date and a title" {
  expect episodes("Season 2:\r\n# a comment\n\n1. 2020-01-06 - Low  Tide\n2-3 | The Storm\n4") == [
    Episode { span: Span { season: 2, first: 1 }, date: Date.of(2020, 1, 6), title: "Low Tide" },
    Episode { span: Span { season: 2, first: 2, is_double: true }, title: "The Storm" },
    Episode { span: Span { season: 2, first: 4 } },
  ]
}

expect episodes("Specials\n1 \"11/22/63\"")[0].title == "11/22/63"
expect parse("\u{feff}series : Trek: Beyond\nSeries 1\n1").series == "Trek: Beyond"

test "running numbers count doubles and gaps, but not specials or an episode 0" {
  expect running_numbers("Season 2\n0\n1\nSpecials\n1\nSeason 1\n1\n2-3\n5")
    == [none, 1, 2, 5, none, 6]
}

test "the second half of a double 0-1 has a running number" {
  expect parse("Series: X\nSeason 1\n0-1\nSeason 2\n1").find_running(1) == (1, 1)
}

test "running numbers count each episode from 1 on, however the lines group them" {
  // A season's lines, and its last episode.
  shapes = [("0", 0), ("1", 1), ("0\n1", 1), ("0-1", 1), ("0-1\n2", 2), ("0\n1-2\n3", 3)]
  var text = "Series: X", counted = List<(Int, Int)>()
  for season in 1..=3 {
    (lines, last) = shapes[each(0..shapes.size)]
    text.add("\nSeason {season}\n{lines}")
    for number in 1..=last { counted.push((season, number)) }
  }

  guide = parse(text)
  for running in 1..=counted.size + 1 {
    found = guide.find_running(running).map(((season, number)) => (Int(season), Int(number)))
    expect found == counted.get(running - 1)
  }
}

test "after a missing season, running numbers are unknown until one is typed" {
  expect running_numbers("Season 1\n1\nSeason 3\n1\nSeason 4\n1\n2 #40\n3\nSeason 5\n1")
    == [1, none, none, 40, 41, 42]
}

test "every mistake is reported with its line" {
  expect mistakes("1 Early\nSeason 1\n1-3 Long\n2x\n4 04/03/2019\n5 2019-02-30\n6-7\n7\nWhat") == [
    "line 1: {Mistake.no_season.message}",
    "line 3: {Mistake.bad_double.message}",
    "line 4: {Mistake.bad_number.message}",
    "line 5: {Mistake.bad_date.message}",
    "line 6: {Mistake.bad_date.message}",
    "line 9: {Mistake.unknown_line.message}",
    "line 8: S01E07 clashes with line 7",
    "there's no \"Series: NAME\" line",
  ]
  expect mistakes("Series: X") == ["there are no episodes"]
  expect mistakes("Series: X\nSeries: Y") == ["line 2: {Mistake.second_series.message}"]
  expect mistakes("Series: X\nSpecials\n1 #2") == ["line 3: {Mistake.special_running.message}"]
  expect mistakes("Series: X\nSeason 1\n1-2\n3 #2")
    == ["line 4: the running number has to be above 2"]
}

test "a Skip line is written and placed like an Also line" {
  guide = parse("Skip: a\nSeries: X\nSeason 1\n1\n  SKIP :b/ \n2\nskip: .c/..d/...")
  expect guide.episodes.size == 2
  expect ["a", "b", ".c/..d/..."].all(folder => guide.skips.covers(folder))
}

test "a skipped path has to lead down from the folder" {
  path = each("", " ", "/", "//", "/a", "a//b", "a//", ".", "./a", "a/.", "..", "../a", "a/../b/")
  expect mistakes("Series: X\nSkip:{path}\nSeason 1\n1") == ["line 2: {Mistake.bad_skip.message}"]
}

test "the message for an unknown line mentions Skip" {
  expect mistakes("Series: X\n{each("Skip Old", "Skip", "Also:", "Series:")}") == [
    `line 2: expected "Series: NAME", "Also: NAME", "Skip: FOLDER", "Season N", "Specials" or an episode`,
  ]
}

test "any text is either a guide or a list of mistakes" (lines: List<Text>) {
  _ = mistakes("Series: X\nSeason 1\n{lines.join("\n1")}")
}

test "a span resolves to whole lines of the guide" {
  guide = parse("Series: X\nSeason 1\n1 A\n2 B\n3-4 C\n5 D\n7\nSeason 2\n8 E")
  numbers: List<Number> = [0, 1, 2, 3, 4, 5, 6, 7, 8]
  singles = numbers.map(first => guide.resolve(Span { season: 1, first })?.label() else "")
  expect singles == ["", "S01E01", "S01E02", "S01E03-E04", "S01E03-E04", "S01E05", "", "S01E07", ""]

  doubles =
    numbers.filter(first => guide.resolve(Span { season: 1, first, is_double: true }) is not none)
  expect doubles == [1, 3]
  expect guide.title_of(Span { season: 1, first: 1, is_double: true }) == "A & B"
}
