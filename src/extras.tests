// These tests add samples, trailers and bonus material to folders of real episodes.
import ./plan { Listing, make_plan }
import ./report
import ./samples { outcomes, signs_guide }

test "an extra stays with its subtitles, and the real episode moves with its own" {
  files: List<Text> = [
    "S01E02.mkv",
    "hl 2.en.srt",
    "Bonus/A Harbour Christmas.mkv",
    "Sample/S01E02.mkv",
    "Extras/03.mkv",
    "Extras/03.en.srt",
    "new/S01E04 trailer.mp4",
  ]
  expect outcomes(files, signs_guide())[..3] == ["S01E02", "S01E02.en.srt", "S00E01"]
  expect report.describe(signs_guide(), make_plan(signs_guide(), Listing { files })).ends_with("""
    Staying where they are
      Extras/03.en.srt
        why   it stays with its recording, Extras/03.mkv
      Extras/03.mkv
        why   it's an extra, not an episode
        maybe S01E03 Vital Signs (by running number)
      Sample/S01E02.mkv
        why   it's an extra, not an episode
        maybe S01E02 Low Tide (by season and episode)
      new/S01E04 trailer.mp4
        why   it's an extra, not an episode
        maybe S01E04 Latin Lover (by season and episode)


    """)
}
