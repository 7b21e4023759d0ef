// These tests have titles with a number, a date or the series' name in them.
import ./guide { Guide }
import ./readings { read_name }
import ./samples { is_shelved, outcomes }
import ./span { Number, Span }

test "a title's number isn't an episode's, even among unknown words" {
  expect outcomes(["hl Room 101 from Dave.mkv", each("hl 6.mkv", "hl 106.mkv")])[0] == "loose_title"
  expect outcomes(["hl Room 101.ckb-IQ.srt", "S03E02.mkv", "hl 6.mkv"])[0] == "loose_title"
}

test "a title with the series' name or a date in it is a reading too" {
  episodes = guide.parse(
    "Series: Lost\nSeason 1\n1 Lost and Found\n2 Found\n3 The 4th of July\n4 2019-07-04 Ebb"
  )
  expect outcomes([each("Lost and Found.mkv", "Lost - The 4th of July.mkv")], episodes) == ["tie"]
}

// Episodes 11 and on of season 2. Season 1 has what each of them could be mistaken for.
const tricky_titles: List<Text> = [
  "12 Angry Men",
  "Room 101",
  "3 Men and a Boat",
  "Wrecked, Part 2",
  "Lost and Found",
  "Paradise Lost",
  "Lost 2",
  "The 4th of July",
  "March 4 Justice",
  "1x1",
  "The Season 1 Ticket",
]

fn tricky_guide() -> Guide {
  var text = """
    Series: Lost
    Season 1
    1 2019-07-04 Found
    2 2019-03-04 Paradise
    3 Justice
    12 Ticket
    Season 2
    1 #101
    """
  for at, title in tricky_titles { text.add("\n{11 + at} {title}") }
  guide.parse(text) catch _ { panic("it's valid") }
}

test "a file that's named by a title is that episode or stays, whatever else is in the name" {
  episodes = tricky_guide()
  at = each(0..tricky_titles.size)
  label = "S02E{11 + at}"
  before = each("", "Lost - ", "Lost 2022-02-22 ", "{label} ")
  after = each("", " 720p", " 2022-02-22", " from Dave", " on Dave's old box")
  ending = each(".mkv", ".ckb-IQ.srt")

  others: List<Text> = ["Lost 1.avi", "Lost 2.avi", "Lost 3.avi", "Lost 12.avi", "S02E01.avi"]
  path = "{before}{tricky_titles[at]}{after}{ending}"
  found = outcomes([path] + if ending == ".mkv" { [] } else { others }, episodes)[0]
  expect not is_shelved(found) or found == label or found.starts_with("{label}.")
}

test "a title is always among the best readings of a name that's just that title" {
  at = each(0..tricky_titles.size)
  readings = read_name(tricky_guide(), "{each("", "Lost - ")}{tricky_titles[at]}").all
  expect readings.any(
    reading => reading.span.label() == "S02E{11 + at}"
      and readings.all(other => other.merit <= reading.merit)
  )
}

test "the series' name and a spelled-out number aren't taken for a title that's part of them" {
  title = each("Harbour Lights", "Lights", "Episode 2", "2019", "1")
  episodes = guide.parse("Series: Harbour Lights\nSeason 1\n2 2019-03-11\n3 \"{title}\"")
  stem = each("Season 1 Episode 2", "1x02", "2019-03-11")
  expect outcomes(["Harbour Lights {stem}.mkv"], episodes) == ["S01E02"]
}

// Episodes 11 and on of season 2. Some are part of a longer title, or have the series or a date.
const whole_titles: List<Text> = [
  "Salvage",
  "Low Tide",
  "Salvage of the Old Sky Blue Ferry Boat",
  "Lost and Found",
  "The 4th of July",
  "Room 101",
  "Wrecked Part 1",
  "Wrecked Part 2",
  "Homecoming",
  "Friday Night Dinner Party",
]

fn whole_guide() -> Guide {
  var text = "Series: Lost\nSeason 1\n1\n2\n3\nSeason 2"
  for at, title in whole_titles { text.add("\n{11 + at} {title}") }
  guide.parse(text) catch _ { panic("it's valid") }
}

test "a bare number never beats a whole title, whatever other words and neighbors there are" {
  episodes = whole_guide()
  number = each("Sky 1", "RTE 2", "2", "Ep 3", "103", "1.02", "2-3")
  others = each("", " - Dave", " - Friday on Dave's old box", " (repeat) 720p")
  for title in whole_titles {
    for stem in ["Lost - {number} - {title}{others}", "Lost - {title} - Dave {number}{others}"] {
      for folder in ["", "Season 1/"] {
        files: List<Text> = ["{folder}{stem}.ts", "{folder}Lost 3.ts", "{folder}Lost 101.ts"]
        found = outcomes(files, episodes)[0]
        expect "{stem}: {found}" == "{stem}: tie"
      }
    }
  }
}

test "a bare number and another episode's whole title are both among a name's best readings" {
  at = each(0..whole_titles.size)
  stem =
    "Lost - {each("RTE 3", "3")} - {whole_titles[at]}{each("", " - Dave", " - Friday on Dave")}"
  readings = read_name(whole_guide(), stem)
  expect readings.verdict() == :unsure(:tie)
  expect readings.favors(Span { season: 1, first: 3 })
  expect readings.favors(Span { season: 2, first: Number(11 + at) })
}

fn among_whole_titles(stem: Text) -> Text { outcomes(["Lost {stem}.ts"], whole_guide())[0] }

test among_whole_titles {
  "S01E03 - Salvage - Dave" => "S01E03"
  "Sky 3 - Tide - Dave"     => "S01E03"
  "Sky 3 - Dave"            => "S01E03"
  "Sky 14 - Salvage - Dave" => "S02E11"
  "Wrecked Part 1 - 2 pm"   => "S02E17"
  "Wrecked Part 2 CD1"      => "S02E18"
  "Wrecked Ep 1 & 2"        => "S02E17-E18"
  "Wrecked 1 Wrecked 2"     => "S02E17-E18"
}
