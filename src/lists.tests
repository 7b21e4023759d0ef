// These tests write several episodes in one name, in each way that people list them.
import ./guide { Guide }
import ./samples { is_shelved, outcomes }

const titles: List<Text> = ["Arrival", "Low Tide", "Salvage", "Storm Warning", "Homecoming"]

fn list_guide() -> Guide {
  var text = "Series: Harbour Lights\nSeason 1"
  for at, title in titles { text.add("\n{at + 1} 2019-03-2{at + 1} {title}") }
  guide.parse(text) catch _ { panic("it's valid") }
}

// How the first episode and the later ones are written. N is the number, and TITLE the title.
table Style | first: Str            | later: Str     | makes_doubles: Bool {
  numbers   | "S01E0N"              | "0N"           | true
  lettered  | "S01E0N"              | "E0N"          | true
  repeated  | "S01E0N"              | "S01E0N"       | true
  crossed   | "1x0N"                | "1x0N"         | true
  worded    | "Season 1 Episodes N" | "N"            | true
  titled    | "S01E0N TITLE"        | "S01E0N TITLE" | true
  untitled  | "S01E0N Lo Tyde"      | "S01E0N Sal"   | true
  titles    | "TITLE"               | "TITLE"        | true
  led       | "S01E0N TITLE"        | "TITLE"        | false
  counted   | "N TITLE"             | "N TITLE"      | false
  dated     | "2019-03-2N"          | "2019-03-2N"   | false
  day_first | "2N.03.2019"          | "2N.03.2019"   | false
}

fn shelved_as(style: Style, numbers: [Int], joiner: Str) -> Text {
  items = List.filled_by(numbers.size, at => {
    pattern = if at == 0 { style.first } else { style.later }
    pattern.replace("N", "{numbers[at]}").replace("TITLE", titles[numbers[at] - 1])
  })

  outcomes(["hl {items.join(joiner)}.mkv"], list_guide())[0]
}

const joiners: [Str] = [" & ", "+", ",", ", ", " and "]

test "a list of episodes is shelved as exactly those episodes, or stays" {
  style = each(Style.all)
  joiner = joiners[each(0..joiners.size)]
  for numbers in [[1, 3], [2, 4], [2, 5], [4, 2]] {
    expect not is_shelved(shelved_as(style, numbers, joiner))
  }

  for numbers in [[1, 2, 3], [2, 3, 4], [1, 2, 4]] {
    expect not is_shelved(shelved_as(style, numbers, joiner))
  }

  double = shelved_as(style, [2, 3], joiner)
  expect double == "S01E02-E03" or (not style.makes_doubles and not is_shelved(double))
}

test "a range is shelved only if it's a double" {
  style = each(Style.numbers, Style.lettered, Style.repeated, Style.crossed, Style.worded)
  joiner = each("-", "–", "—", "~", "..", " to ", " thru ", " through ")
  expect shelved_as(style, [2, 3], joiner) == "S01E02-E03"
  expect shelved_as(style, [2, 4], joiner) == "too_wide"
}

test "after the word Episodes, a dash with spaces is a range too" {
  expect shelved_as(:worded, [2, 3], " - ") == "S01E02-E03"
  expect shelved_as(:worded, [2, 4], " - ") == "too_wide"
}

test "one episode isn't a list" {
  stem = each(
    "S01E02, 2019",
    "S01E02, 720p",
    "S01E02 - 002 - Low Tide",
    "S01E02 Low Tide (S01E02)",
    "S01E02 Low Tide (aired as S01E03)",
    "1x02 Low Tide 4x3",
    "Low Tide, from Dave, S01E02",
    "2019-03-22 2019",
  )
  expect outcomes(["hl {stem}.mkv"], list_guide()) == ["S01E02"]
}

fn parts_guide() -> Guide {
  parts = [1, 2, 3, 4].map(part => "\n{part + 2} Wrecked Part {part}")
  text = "Series: Harbour Lights\nSeason 1\n1 The Arrival\n2 Low Tide{parts.join("")}"
  guide.parse(text) catch _ { panic("it's valid") }
}

test "three parts aren't a double, even with only spaces between them" {
  expect outcomes(["Wrecked Part 1{each(" 2 3", ", 2, 3")}.mkv"], parts_guide())
    == ["several_titles"]
}

const gaps: [Str] = [" ", ".", "_", " - ", "-", ", ", " & "]

test "three parts or titles are never shelved as fewer, whatever is between them" {
  (first, second) = (gaps[each(0..gaps.size)], gaps[each(0..gaps.size)])
  for [a, b, c] in [[1, 2, 3], [2, 3, 4], [1, 2, 4], [1, 3, 4]] {
    for start in ["Wrecked Part ", "hl Wrecked ", "S01E0{a + 2}E0{a + 3} Wrecked Part "] {
      stem = "{start}{a}{first}{b}{second}{c}"
      expect (stem, is_shelved(outcomes(["{stem}.mkv"], parts_guide())[0])) == (stem, false)
    }
  }

  stem = "{each("hl", "S01E01E02", "S01E02E03")} Arrival{first}Low Tide{second}Salvage"
  expect not is_shelved(outcomes(["{stem}.mkv"], list_guide())[0])
}

test "two consecutive parts are a double" {
  stem = "Wrecked Part 1{gaps[each(0..gaps.size)]}2"
  expect outcomes(["{stem}.mkv"], parts_guide()) == ["S01E03-E04"]
}
