// The guide that most tests use. Its running numbers above 100 can also be read as a season and an
// episode, and two of its dates are each other with the day and the month swapped.
import ./guide { Guide }

pub const guide_text: Str = """
  Series: Harbour Lights
  Also: Havenlichten
  Season 1
  1   2019-03-04 The Arrival
  2   2019-03-11 Low Tide
  3   2019-04-03 The Lighthouse Keeper's Daughter
  4-5 2019-04-17 The Storm
  6   2019-04-24 Storm Warning
  Season 2
  1   2020-01-13 Room 101
  2   2020-01-20 Wrecked, Part 1
  3   2020-01-20 Wrecked, Part 2
  4   2020-01-27 Let It Be
  5   2020-02-03 High Tide
  Season 3
  1 #100 2021-01-18 Homecoming
  2      2021-01-25 Salvage
  3      2021-02-01 The French Connection
  4      2021-02-08 Café Society
  Specials
  1   2019-12-25 A Harbour Christmas
  2   2020-12-25 Behind the Scenes
  """

pub fn sample_guide() -> Guide {
  guide.parse(guide_text) catch _ { panic("the sample is valid") }
}
