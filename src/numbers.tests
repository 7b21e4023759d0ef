// These tests add what a recorder says of a recording to its name, in a series that's long enough
// for any such number to be an episode.
import ./guide { Guide }
import ./samples { outcomes }

fn long_guide() -> Guide {
  var text = "Series: Harbour Lights"
  for season in 1..=10 {
    text.add("\nSeason {season}")
    for episode in 1..=30 { text.add("\n{episode}") }
  }

  guide.parse(text) catch _ { panic("it's valid") }
}

const remarks: [Str] = [
  "BBC 2", "BBC2", "ITV 3", "Channel 4", "9 pm", "9pm", "7 am", "9.30 pm", "10.15 am", "9:30 PM",
  "9:30", "20:21", "DTS 5.1", "DD 5.1", "AAC 2.1", "AC3 5.1",
]

test "a channel, a time of day or a sound format never changes which episode a name is" {
  remark = remarks[each(0..remarks.size)]
  (stem, expected) = each(
    ("hl", "no_reading"),
    ("hl 2023-06-01 Thursday", "no_reading"),
    ("hl 42", "S02E12"),
    ("hl S03E07", "S03E07"),
    ("hl S03E19", "S03E19"),
    ("hl Season 3 Episode 8", "S03E08"),
  )
  expect outcomes(["{stem}{each(" - ", " ", ", ")}{remark}.mkv"], long_guide()) == [expected]
}

test "a number that's only near such a word is still an episode's" {
  stem = each("hl BBC - 2", "hl BBC 02", "hl 2 BBC", "hl AAC 02", "hl 2 - PM", "hl: 2", "hl 2.am")
  expect outcomes(["{stem}.mkv"], long_guide()) == ["S01E02"]
}
