// These tests name a season in each way that people write one, before a number that's also a
// running number in another season.
import ./guide
import ./samples { outcomes, signs_guide }

const namings: [(Str, Str)] = [
  ("Season 2", "S02"),
  ("S02", "S02"),
  ("Season Two", "S02"),
  ("series.two", "S02"),
  ("Series II", "S02"),
  ("2nd Season", "S02"),
  ("The Complete Second Series", "S02"),
  ("Season Twelve", "S12"),
  ("Season XII", "S12"),
  ("Twelfth Season", "S12"),
  ("Specials", "S00"),
  ("Specials (2019)", "S00"),
  ("Christmas Specials", "S00"),
  ("Season 2 Specials", "S00"),
  ("Special Episodes", "S00"),
]

fn episode_of(path: Str) -> Text {
  seasons = [0, 1, 2, 12].map(season => "Season {season}\n1\n2\n3\n")
  episodes = guide.parse("Series: Harbour Lights\n{seasons.join("")}") catch _ {
    panic("it's valid")
  }

  outcomes([copy path], episodes)[0]
}

test "a number counts in the season that its folder or its name gives" {
  (naming, season) = namings[each(0..namings.size)]
  path = each(
    "{naming}/03",
    "Harbour Lights {naming}/disc 1/hl 03",
    "Season 1/Harbour Lights - {naming}/Episode 3",
    "hl {naming} - 03",
  )
  expect episode_of("{path}.mkv") == "{season}E03"
}

test "a cross parts a season from an episode, however it's typed" {
  expect episode_of("hl 2{each("x", "X", "×", " x ", " × ")}03.mkv") == "S02E03"
}

test "a folder that has more than one season gives none" {
  folder = each("Season 2-12", "Season Two-Twelve", "Complete + Specials", "All with Specials")
  expect episode_of("{folder}/03.mkv") == "S01E03"
}

test "a season's folder is that season's, even if it has the specials too" {
  expect episode_of("Season 2 {each("&", "and", "plus", "incl.")} Specials/03.mkv") == "S02E03"
}

test "a season's folder may be named in another language, but not by a number alone" {
  files: List<Text> = ["Staffel 2/03.mkv", "Staffel 2/03.de.srt", "Säsong 2/01.mkv", "2/02.mkv"]
  expect outcomes(files, signs_guide()) == ["S02E03", "S02E03.de.srt", "S02E01", "S01E02"]
}

// The last two are a Mac's spelling of an accent, and capitals.
const other_languages: [Str] = [
  "Staffel",
  "Saison",
  "Temporada",
  "Stagione",
  "Seizoen",
  "Säsong",
  "Sæson",
  "Sesong",
  "Sezon",
  "Sa\u{308}song",
  "SÆSON",
]

// Every place where the word Season counts. Each file is tried beside S02E03.avi.
const season_places: [Str] = [
  "Season 2/03.mkv",
  "Harbour.Lights.Season02.720p/disc 1/3.mkv",
  "Season 2 + Specials/03.mkv",
  "Season 1-2/03.mkv",
  "Season 2/Arrival.mkv",
  "Season 2 - 01.mkv",
  "Season 2 Episode 1.mkv",
  "Season 2 E01-E02.mkv",
  "Season 1 Episode 1 & Season 2 Episode 2.mkv",
  "Season 2/03.srt",
  "Season 2 Episode 3/2.en.srt",
  "S02E03 Season 2 Farsi.srt",
  "S02E03 Season2 Farsi.srt",
]

test "before digits, another language's word for a season does all that Season does" {
  word = other_languages[each(0..other_languages.size)]
  path = season_places[each(0..season_places.size)]
  expect outcomes([path.replace("Season", word), "a/S02E03.avi"])
    == outcomes([copy path, "a/S02E03.avi"])
}

test "another language's word for a season heads one in the guide, and may be part of a title" {
  word = other_languages[each(0..other_languages.size)]
  episodes = guide.parse("Series: Lost\nSeason 1\n1 The {word} 2 Ticket\n{word} 2\n1")
  expect outcomes(["The {word} 2 Ticket.mkv", "2x01.mkv"], episodes) == ["S01E01", "S02E01"]
}

test "without digits after it, another language's word for a season is like any other word" {
  expect episode_of("{each("Staffel Two", "Saison II", "2nd Staffel")}/03.mkv") == "S01E03"
  expect episode_of("2. Staffel.mkv") == "unknown_words"
}
