// Words the plan for the user.
import printf
import ./batches { Batch }
import ./bundles { Bundle }
import ./file_names { File }
import ./groups { Group }
import ./guide { Guide }
import ./plan { Plan, Staying }
import ./span { label_of }
import ./undo { Undo }
import ./verdict { Doubt, Reading, Scheme }

const nothing_moved: Str = "Nothing has moved yet: add --apply.\n"
const staying_heading: Str = "Staying where they are"

// The season folders with what goes in them, and then the files that stay.
pub fn describe(guide: Guide, plan: Plan) -> Text {
  printable(season_lines(guide, plan) + staying_lines(guide, plan))
}

// File names come from elsewhere, and mustn't be able to control the terminal.
fn printable(lines: [Text]) -> Text {
  lines.map(line => printf.replace_control_chars(line) + "\n").join("")
}

pub fn describe_batches(batches: [Batch]) -> Text {
  if batches.is_empty() { return "Nothing to undo.\n" }
  printable(batches.map(batch => {
    counts = count_kinds(batch.recordings, batch.subtitles)
    "Batch {batch.number}: {counts}, such as {batch.example}"
  }))
}

pub fn preview_summary(plan: Plan) -> Text {
  counts = "Would shelve {count_files(plan.bundles)}. {count_rest(plan)}\n"
  if plan.bundles.is_empty() { counts } else { counts + nothing_moved }
}

pub fn apply_summary(plan: Plan, shelved: [Bundle]) -> Text {
  "Shelved {count_files(shelved)}. {count_rest(plan)}\n"
}

// The files that go back, and then those that stay.
pub fn describe_undo(undo: Undo) -> Text {
  moves = undo.going().flat_map(group => group.moves()).sorted_by(move => move.from)
  going = moves.map(move => (move.to, "from  {move.from}"))
  staying = undo.staying
    .sorted_by(entry => entry.path)
    .map(entry => (entry.path, "why   {reason(entry.doubt)}"))
  printable(section_lines("Going back", going) + section_lines(staying_heading, staying))
}

fn section_lines(heading: Str, entries: [(Text, Text)]) -> List<Text> {
  if entries.is_empty() { return [] }
  var lines: List<Text> = [heading]
  for (path, detail) in entries { lines += ["  {path}", "    {detail}"] }
  lines + [""]
}

pub fn undo_preview_summary(undo: Undo) -> Text {
  counts = "Would put back {count_undo(undo, undo.going())}.\n"
  if undo.going().is_empty() { counts } else { counts + nothing_moved }
}

pub fn undo_summary(undo: Undo, done: [Group]) -> Text { "Put back {count_undo(undo, done)}.\n" }

fn count_undo(undo: Undo, groups: [Group]) -> Text {
  moves = groups.flat_map(group => group.moves())
  recordings = moves.count(move => File.at(move.from) is some(file) and file.is_recording())
  "{count_kinds(recordings, moves.size - recordings)}, and {count_staying(undo.staying.size)}"
}

fn count_staying(count: Int) -> Text { count.with_noun("file stays", "files stay") }

fn count_rest(plan: Plan) -> Text {
  in_place = plan.in_place.with_noun("recording was", "recordings were")
  "{in_place} already in place, and {count_staying(plan.staying.size)}."
}

fn count_files(bundles: [Bundle]) -> Text {
  recordings = bundles.count(bundle => bundle.recording.outcome is :shelve(_))
  count_kinds(recordings, bundles.sum(bundle => bundle.subtitles.size))
}

fn count_kinds(recordings: Int, subtitles: Int) -> Text {
  "{recordings.with_noun("recording", "recordings")} and {subtitles.with_noun("subtitle", "subtitles")}"
}

fn season_lines(guide: Guide, plan: Plan) -> List<Text> {
  var lines = List<Text>()
  bundles = plan.bundles.sorted_by(bundle => bundle.place_in_guide())
  for season in bundles.chunks_by(bundle => bundle.recording.home.folder) {
    lines.push("{season[0].recording.home.folder}/")
    for bundle in season { lines += bundle_lines(guide, bundle) }
    lines.push("")
  }

  lines
}

fn bundle_lines(guide: Guide, bundle: Bundle) -> List<Text> {
  var lines = List<Text>()
  if bundle.recording.outcome is :shelve(span) {
    lines.push("  {bundle.recording.home.name()}")
    lines.push("    from  {bundle.recording.file.path()}")
    for reading in best_first(bundle.recording.readings) {
      verb = if reading.span == span { "as " } else { "not" }
      lines.push("    {verb}   {explain(guide, reading)}")
    }
  }

  for subtitle in bundle.subtitles {
    lines.push("  {subtitle.to.name()}")
    lines.push("    from  {subtitle.from.path()}")
  }

  lines
}

// Whether one of these lines offers this reading's episode.
spec fn offers(lines: [Text], reading: Reading) -> Bool {
  any line in lines {
    line.bytes.starts_with("    maybe ".bytes + label_of(reading.span) + " ".bytes)
  }
}

// Whether some lines in a row give this file's path, a reason, and then each of its readings.
spec fn shows(lines: [Text], staying: Staying) -> Bool {
  any at in 0..lines.size {
    at + 2 + staying.readings.size <= lines.size
      and lines[at].bytes == "  ".bytes + staying.path.bytes
      and (every reading in staying.readings {
        offers(lines[at + 2..at + 2 + staying.readings.size], reading)
      })
  }
}

fn staying_lines(guide: Guide, plan: Plan) -> List<Text> {
  claim every staying in plan.staying { shows(result, staying) }

  if plan.staying.is_empty() { return [] }
  var lines: List<Text> = [staying_heading]
  for staying in plan.staying {
    lines.push("  {staying.path}")
    lines.push("    why   {reason(staying.doubt)}")
    lines += maybe_lines(guide, staying.readings)
  }

  lines.push("")

  lines
}

fn maybe_lines(guide: Guide, readings: [Reading]) -> List<Text> {
  claim result.size == readings.size and (every reading in readings { offers(result, reading) })

  best_first(readings).map(reading => "    maybe {explain(guide, reading)}")
}

fn best_first(readings: [Reading]) -> List<Reading> {
  claim result.size == readings.size and (every reading in readings { result.has(reading) })

  var sorted = copy readings
  sorted.sort_with((a, b) => a.merit > b.merit)
  sorted
}

fn explain(guide: Guide, reading: Reading) -> Text {
  claim result.bytes.starts_with(label_of(reading.span) + " ".bytes)

  title = guide.title_of(reading.span).trim_end()
  var grounds = reading.schemes.map(scheme => scheme_name(scheme)).join(" + ")
  if reading.merit.neighbors > 0 {
    grounds += ", like {reading.merit.neighbors.with_noun("neighbor", "neighbors")}"
  }

  label = reading.span.label()
  if title.is_empty() { "{label} (by {grounds})" } else { "{label} {title} (by {grounds})" }
}

fn scheme_name(scheme: Scheme) -> Text {
  match scheme {
    :marked => "season and episode"
    :running => "running number"
    :packed => "season and episode in one number"
    :dotted => "season, then episode"
    :in_season(season) => "number within season {season}"
    :date(:year_first) => "date, year first"
    :date(:day_first) => "date, day first"
    :date(:month_first) => "date, month first"
    :title => "title"
  }
}

fn reason(doubt: Doubt) -> Text {
  match doubt {
    :no_reading => "nothing in its name matches the guide"
    :tie => "its best readings are equally good"
    :extra => "it's an extra, not an episode"
    :too_wide => "its numbers are neither one episode nor two consecutive ones"
    :may_be_range => "its numbers may be a range of more than two episodes"
    :may_be_year => "its number may be a year"
    :may_be_language => "what looks like its title or its month may be its language"
    :several_numbers => "it has several numbers, and any of them may be the episode's"
    :several_titles => "its titles are neither one episode nor two consecutive ones"
    :loose_title => "it has words that aren't in the title that it resembles"
    :outside_season(season) => "its name or its folder says season {season}"
    :unknown_words(words) =>
      "the guide doesn't know \"{words}\" (if that's the series, add an Also: line)"
    :unlike_neighbors(span) => "read like its neighbors it's {span.label()}, which the guide lacks"
    :not_in_guide(span) => "the guide has no {span.label()}"
    :same_episode(other_path) => "{other_path} has the same episode"
    :name_taken(path) => "{path} is in the way"
    :second_name(path) => "it's a second name for {path}, and can be removed"
    :no_recording(span) => "no recording of {span.label()} is on the shelf or on its way there"
    :unlike_namesake(span) => "a recording with its name in another folder is {span.label()}"
    :recording_stays(path) => "it stays with its recording, {path}"
    :later_batch(number) => "undo batch {number} first"
  }
}
