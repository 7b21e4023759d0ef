import ./guide
import ./samples { is_shelved, sample_guide }

// The verdict on a name that has no neighbors, and its readings if it's unsure.
fn read_in(episodes: Guide, stem: Str) -> Text {
  readings = read_name(episodes, stem)
  match readings.verdict() {
    :sure(span) => span.label()
    :unsure(doubt) => {
      labels = readings.all.map(reading => " {reading.span.label()}")
      "{"{doubt}".trim_prefix(":").cut('(').0}{labels.join("")}"
    }
  }
}

fn read_alone(stem: Str) -> Text { read_in(sample_guide(), stem) }

test "a number that only one scheme explains" {
  expect read_alone(each("7", "007", "Ep7", "#7", "201", "0201", "2.1", "2-01", "harbourlights7"))
    == "S02E01"
}

test "numbers that aren't an episode's are passed over" {
  extra = each("720p", "x264", "H.264", "DD5.1", "(2)", "2019", "1920x1080", "part 2", "CD1")
  expect read_alone("Harbour Lights 7 {extra}") == "S02E01"
  expect read_alone("Harbour Lights {extra}") == "no_reading"
}

test "a repeat's channel or hour isn't its episode" {
  expect read_alone("hl 2023-06-01 {each("BBC 2", "9 pm")}") == "no_reading"
}

test "a number that two schemes explain has both readings" {
  expect read_alone("102") == "tie S03E03 S01E02"
  expect read_alone("01-02") == "tie S01E01-E02 S01E02"
}

test "two numbers are a double only if they're consecutive and in one season" {
  expect read_alone(each("7-8", "7 & 8", "ep7ep8", "7 and 8", "201-202")) == "S02E01-E02"
  expect read_alone(each("4", "5", "4-5")) == "S01E04-E05"
  expect read_alone(each("7-9", "7-8-9", "Ep 01-03")) == "too_wide"
  expect read_alone(each("6-7", "3-4")) == "no_reading"
  expect read_alone("01-03") == "may_be_range S01E03"
}

expect read_alone("tape 99 show 7") == "several_numbers S02E01"

test "digits in the series' name aren't an episode" {
  expect read_in(guide.parse("Series: Babylon 5\nSeason 1\n2\n5"), "babylon.5.02") == "S01E02"
  expect read_in(guide.parse("Series: 24\nSeason 1\n2\n24"), each("24 24", "S01E24")) == "S01E24"
}

test "an Arabic stretching stroke that's used as a dash is passed over" {
  expect read_alone(each("hl \u{640} 2", "Low \u{640}\u{640} Tide", "\u{640} 1x02")) == "S01E02"
}

test "any name can be read" (stem: Text) { _ = read_alone(stem) }

test "a date in any order that it can be read in" {
  stem = each(
    "2019-03-11",
    "2019.3.11",
    "rec20190311",
    "11-03-2019",
    "3.11.2019",
    "11032019",
    "190311",
    "11_03_19",
    "11th of March 2019",
    "Mar 11, 2019",
    "11Mar19",
    "2019-Mar-11",
    "11 March",
    "20190311_0101",
    "201903112100",
    "2019-03-11T01-01-01",
    "2019-03-11 1h01",
  )
  expect read_alone(stem) == "S01E02"
}

test "the digits of a date that isn't in the guide aren't an episode's number" {
  expect read_alone(each("2018-03-11", "1-2-2019", "7 March", "Jan 2 1999")) == "no_reading"
}

test "a date can have two readings" {
  expect read_alone("04-03-2019") == "tie S01E01 S01E03"
  expect read_alone("2020-01-20") == "tie S02E02 S02E03"
}

test "a date and a number settle each other, or contradict each other" {
  expect read_alone(each("102 2019-03-11", "2.11.03.2019", "Episode 2 March 11 2019")) == "S01E02"
  expect read_alone(each("S01E03 04-03-2019", "S01E03-2019-04-03")) == "S01E03"
  expect read_alone("S01E01E02 2019-03-11") == "S01E01-E02"
  expect read_alone("S01E02 2023-06-01") == "S01E02"
  expect read_alone("S01E02 2019-03-04") == "tie S01E02 S01E01"
}

test "a title, or a piece of one" {
  stem = each(
    "The Lighthouse Keeper's Daughter",
    "harbour.lights.lighthouse.keepers.HDTV",
    "daughter",
    "The Lighthouse Ke",
    "lighth",
    "KeepersDaughter",
    "thelighthousekeepersdaughter",
  )
  expect read_alone(stem) == "S01E03"
  expect read_alone("cafe society") == "S03E04"
  expect read_alone("Christmas special") == "S00E01"
}

test "a piece that two titles share is a tie, unless it's all of one" {
  expect read_alone("tide") == "tie S01E02 S02E05"
  expect read_alone("Wrecked") == "tie S02E02 S02E03"
  expect read_alone("storm") == "S01E04-E05"
  expect read_alone(each("storm warning", "6 storm")) == "S01E06"
}

test "a number in a title isn't an episode's number" {
  expect read_alone("Room 101") == "S02E01"
  expect read_alone(each("Wrecked 2", "wrecked pt II", "Wrecked (2)", "Wrecked 2 of 2")) == "S02E03"
  expect read_alone(each("Wrecked 1 of 2", "Wrecked Part One (2)")) == "S02E02"
}

test "two consecutive titles are a double" {
  expect read_alone(each("Arrival & Low Tide", "S01E01E02 Arrival", "1x01 Arrival + Low Tide"))
    == "S01E01-E02"
  expect read_alone("Wrecked parts 1 & 2") == "S02E02-E03"
  expect read_alone("Low Tide & Salvage") == "tie S01E02 S03E02"
}

test "a double never spans two seasons, or takes half of another double" {
  episodes = guide.parse("Series: X\nSeason 1\n1 Ant\nSeason 2\n2 #2 Bee\n3-4 Cat\n5 Dog")
  expect read_in(episodes, each("1-2", "2-3", "4-5")) == "no_reading"
  expect read_in(episodes, "101-202") == "too_wide" and read_alone("101-202") == "too_wide"
  expect read_in(episodes, "Ant & Bee") == "tie S01E01 S02E02"
  expect read_in(episodes, "Bee & Cat") == "tie S02E02 S02E03-E04"
}

test "a name that lists three episodes, or two that are apart, isn't just some of them" {
  stem = each(
    "S01E01, 02, 03",
    "S01E01~03",
    "S01E01 Arrival & S01E03 Lighthouse",
    "Arrival & Low Tide & Lighthouse",
    "hl 2019-03-11_2019-04-24",
  )
  expect not is_shelved(read_alone(stem))
}

test "a title among other words is only a guess" {
  expect read_alone("salvage yard visit") == "loose_title S03E02"
  expect read_alone("The Storm part 2") == "loose_title S01E04-E05 S01E06"
  expect read_alone(each("Low Tide Dave", "102 tide dave")) == "S01E02"
}

test "a title settles a number, or contradicts it" {
  expect read_alone("101 Salvage") == "S03E02"
  expect read_alone("S01E02 Salvage") == "tie S01E02 S03E02"
  expect read_alone("S01E02 2021-01-25 Salvage") == "S03E02"
  expect read_alone("S04E01 Salvage") == "not_in_guide S03E02"
}

test "a number isn't enough for a name that may be something else" {
  stem = each("holiday 2", "Northern Lights S01E02", "2019-03-11 birthday")
  expect read_alone(stem) == "unknown_words S01E02"
}

test "a number is enough if the name has the series, or nothing unexplained" {
  stem = each(
    "HL2 from Dave",
    "havenlichten 2 eb",
    "Harbour 2",
    "tape 2",
    "S01E02 Lo Tyde",
    "Dave 2 Low Tide",
  )
  expect read_alone(stem) == "S01E02"
}
