import ./plan { Listing, make_plan }
import ./samples { sample_guide }

// What's shown for the first of these files: why it stays, and then the grounds of each reading.
fn shown_for(paths: Str) -> Text {
  files = paths.split(',').map(path => copy path)
  staying = make_plan(sample_guide(), Listing { files }).staying
  plan = Plan { staying: staying.filter(entry => entry.path == files[0]) }
  text = describe(sample_guide(), plan)
  lines = text.lines()
  grounds = lines[3..lines.size - 1].map(line => line[line.find_or_end('(')..])
  "{lines[2].trim_prefix("    why   ")} {grounds.join(" ")}"
}

test shown_for {
  "04-03-2019.ts"                        => "its best readings are equally good (by date, day first) (by date, month first)"
  "01-03.ts"                             => "its numbers may be a range of more than two episodes (by season, then episode)"
  "2019-03-11 party.ts"                  => "the guide doesn't know \"party\" (if that's the series, add an Also: line) (by date, year first)"
  "Season 2/Salvage.ts"                  => "its name or its folder says season 2 (by title)"
  "S2 03.srt"                            => "no recording of S02E03 is on the shelf or on its way there (by number within season 2) (by running number)"
  "b/102.srt,b/100.ts,a/102.ts,a/106.ts" => "a recording with its name in another folder is S01E02 (by running number, like 1 neighbor) (by season and episode in one number)"
}
