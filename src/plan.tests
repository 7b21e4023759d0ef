import ./samples { sample_guide }

// What becomes of each recording, in a word or two.
fn outcomes(files: [Text]) -> List<Text> {
  make_plan(sample_guide(), Listing { files }).recordings.map(recording => match recording.outcome {
    :shelve(span) => span.label()
    :in_place(_) => "in place"
    :stay(doubt) => "{doubt}".trim_prefix(":").cut('(').0
  })
}

test "a season and episode has to be in the guide" {
  expect outcomes(["1x02.mkv", "notes.txt", "1x09.mkv", "S01E01-E03.ts", "holiday.mp4"])
    == ["S01E02", "not_in_guide", "too_wide", "no_reading"]
}

test "a double occupies both of its numbers, and no others" {
  expect outcomes(["1x01-02.mkv", "1x03.mkv", "1x04.mkv"]) == ["S01E01-E02", "S01E03", "S01E04-E05"]
  expect outcomes(["1x01-02.mkv", "1x02.avi"]) == ["same_episode", "same_episode"]
  expect outcomes(["1x03-04.mkv"]) == ["not_in_guide"]
}

test "a recording that's on the shelf keeps its number" {
  shelved = "Season 01/Harbour Lights - S01E02 - Low Tide.mkv"
  expect outcomes([shelved, "1x02.avi"]) == ["in place", "same_episode"]
  expect outcomes([shelved.lower_ascii(), "1x02.mkv"]) == ["in place", "name_taken"]
}
