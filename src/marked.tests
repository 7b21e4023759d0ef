import ./tokens { tokenize }

fn read_marked(name: Str) -> Text {
  var found = tokenize(name)
  marked = take_marked(edit found) else return "nothing"
  marked.span?.label() else "too wide"
}

test "the usual ways to write one episode" {
  name = each(
    "Show.S01E02.720p",
    "s1e2",
    "ShowS01E02",
    "S01.E02",
    "Season 1, Episode 2",
    "series 1 ep 2",
    "1x02",
    "1X2",
    "4x4 S01E02",
    "S01E02 - 4x4",
    "S01E02-720p",
    "S01E02 - 3",
    "S01E02 3",
    "S01E02 - Episode 3",
    "S01E02 - And 3 Makes Four",
    "1x02 x264",
    "S01E02.S01E02",
  )
  expect read_marked(name) == "S01E02"
}

test "the usual ways to write a double" {
  name = each(
    "S01E02E03",
    "S01E02-E03",
    "S01E02-03",
    "s1e2+3",
    "S01E02_03",
    "S01E02 S01E03",
    "1x02x03",
    "1x02-03",
    "1x02 & 1x03",
    "Season 1 Episodes 2 and 3",
    "s1ep2ep3",
  )
  expect read_marked(name) == "S01E02-E03"
}

test "numbers that are neither one episode nor a double" {
  name = each("S01E01-E03", "S01E01E02E03", "S01E02E01", "S01E09-S02E10", "1x01-1x04", "SP 1 to 3")
  expect read_marked(name) == "too wide"
}

test "specials" {
  expect read_marked(each("Special 2", "SP02", "S00E02", "0x02")) == "S00E02"
}

test "a number that spells out no season and episode isn't marked" {
  name = each("102", "1920x1080", "Special 2019", "Special 720p", "S01", "S1E12345678901", "x1", "")
  expect read_marked(name) == "nothing"
}

test "a label reads back as its span" (span: Span) {
  expect read_marked("Show - {span.label()} - Title") == span.label()
}
