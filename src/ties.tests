// These tests build folders with a name that's known to have two equally good readings, and check
// that the file stays and that the report shows both.
import ./plan { Listing, make_plan }
import ./report
import ./samples { outcomes, sample_guide }

// Each has two recordings, whose spelled-out numbers favor neither reading. A name's `start` has
// only the first reading, or none.
table Tie          | stem: Str           | start: Str | first: Str   | second: Str {
  two_schemes      | "hl 102"            | "hl"       | "S01E02"     | "S03E03"
  double_or_season | "01-02"             | "01"       | "S01E01-E02" | "S01E02"
  day_or_month     | "hl 04-03-2019"     | "hl"       | "S01E01"     | "S01E03"
  one_day          | "hl 2020-01-20"     | "hl"       | "S02E02"     | "S02E03"
  shared_word      | "hl tide"           | "hl"       | "S01E02"     | "S02E05"
  two_titles       | "Low Tide Salvage"  | "Low"      | "S01E02"     | "S03E02"
  number_and_title | "S01E02 Salvage"    | "S01E02"   | "S01E02"     | "S03E02"
  after_a_dot      | "1x02.Homecoming"   | "1x02"     | "S01E02"     | "S03E01"
  number_and_date  | "S01E02 2019-03-04" | "S01E02"   | "S01E02"     | "S01E01"
  title_and_date   | "Salvage 11 March"  | "Salvage"  | "S03E02"     | "S01E02"
}

// Checks that the report gives the tie as this file's reason, and then both of its episodes.
fn expect_shown(tie: Tie, path: Str, others: [Text]) {
  guide = sample_guide()
  plan = make_plan(guide, Listing { files: others + [copy path] })
  expect not plan.moves().any(move => move.from == path)

  shown = report.describe(guide, plan)
  lines = shown.lines()
  at = lines.find("  {path}") else panic("{path} isn't listed in {shown}")
  expect lines[at + 1] == "    why   its best readings are equally good"
  episodes = lines[at + 2..at + 4].map(line => line.trim_prefix("    maybe ").cut(' ').0)
  expect episodes.sorted() == [tie.first, tie.second].sorted()
}

test "a recording with two equally good readings stays, and both are shown" {
  tie = each(Tie.all)
  expect_shown(tie, "{each("", "a/")}{tie.stem}.mkv", ["S01E06.mkv"])
}

test "a subtitle with two equally good readings stays, whichever of those episodes is there" {
  tie = each(Tie.all)
  path = each(
    "{tie.stem}.srt",
    "{tie.stem}.pt-BR.srt",
    "French Subs/{tie.stem}.srt",
    "Subs/{tie.stem}/English.srt",
    "Subs/{tie.stem}/3_English.srt",
  )
  episodes: List<Str> = each([], [tie.first], [tie.second], [tie.first, tie.second])
  expect_shown(tie, path, episodes.map(episode => "Harbour Lights {episode}.mkv"))
}

test "a subtitle's tie isn't settled by a recording that only has the start of its name" {
  tie = each(Tie.all)
  if tie == :double_or_season { return }  // The name 01 is a neighbor that favors running numbers.
  expect_shown(tie, "{each("", "Subs/", "b/")}{tie.stem}{each("", ".en")}.srt", ["{tie.start}.mkv"])
}

test "a subtitle stays with a namesake that's a tie, whose readings are shown" {
  tie = each(Tie.all)
  files: List<Text> = ["{each("", "Subs/", "b/")}{tie.stem}.en.srt", "b/{tie.second}.mkv"]
  expect_shown(tie, "{tie.stem}.mkv", files)
  expect outcomes(files + ["{tie.stem}.mkv"])[0] == "recording_stays"
}

test "a subtitle whose name alone is a tie follows a namesake that its neighbors settled" {
  expect outcomes(["{each("a", "a/Subs", "b")}/102.en.srt", "a/102.mkv", "a/106.mkv"])[0]
    == "S01E02.en.srt"
}
