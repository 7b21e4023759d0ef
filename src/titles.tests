// These tests have titles with a number, a date or the series' name in them.
import ./guide
import ./samples { outcomes }

test "a title's number isn't an episode's, even among unknown words" {
  expect outcomes(["hl Room 101 from Dave.mkv", each("hl 6.mkv", "hl 106.mkv")])[0] == "loose_title"
  expect outcomes(["hl Room 101.ckb-IQ.srt", "S03E02.mkv", "hl 6.mkv"])[0] == "loose_title"
}

test "a title with the series' name or a date in it is a reading too" {
  episodes = guide.parse(
    "Series: Lost\nSeason 1\n1 Lost and Found\n2 Found\n3 The 4th of July\n4 2019-07-04 Ebb"
  )
  expect outcomes([each("Lost and Found.mkv", "Lost - The 4th of July.mkv")], episodes) == ["tie"]
}
