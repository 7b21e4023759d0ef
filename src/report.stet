// Words the plan for the user.
import printf
import ./file_names { shelf_place }
import ./guide { Guide }
import ./plan { Plan }
import ./verdict { Doubt, Reading, Scheme }

// The season folders with what goes in them, and then the files that stay.
pub fn describe(guide: Guide, plan: Plan) -> Text {
  sections = [season_lines(guide, plan), staying_lines(guide, plan)]

  // File names come from elsewhere, and mustn't be able to control the terminal.
  sections.flat_map(lines => lines.map(line => printf.replace_control_chars(line) + "\n")).join("")
}

pub fn summary(plan: Plan) -> Text {
  moving = plan.recordings.count(recording => recording.outcome is :shelve(_))
  in_place = plan.recordings.count(recording => recording.outcome is :in_place(_))
  staying = plan.recordings.count(recording => recording.outcome is :stay(_))
  "{moving} to shelve, {in_place} already in place, {staying} staying."
}

fn season_lines(guide: Guide, plan: Plan) -> List<Text> {
  var lines = List<Text>(), folder = ""
  in_order = plan.recordings.sorted_by(
    recording => recording.span().map(span => (span.season, span.first)) else (0, 0)
  )
  for recording in in_order {
    :shelve(span) = recording.outcome else continue
    place = shelf_place(guide, span, recording.file.extension)
    if place.folder != folder {
      if not lines.is_empty() { lines.push("") }
      lines.push("{place.folder}/")
      folder = place.folder
    }

    lines.push("  {place.name()}")
    lines.push("    from  {recording.file.path()}")
    for reading in best_first(recording.readings) {
      lines.push(
        "    {if reading.span == span { "as " } else { "not" }}   {explain(guide, reading)}"
      )
    }
  }

  if not lines.is_empty() { lines.push("") }
  lines
}

fn staying_lines(guide: Guide, plan: Plan) -> List<Text> {
  var lines = List<Text>()
  for recording in plan.recordings {
    :stay(doubt) = recording.outcome else continue
    lines += entry_for_staying(guide, recording.file.path(), doubt, recording.readings)
  }

  if not lines.is_empty() {
    lines.insert(0, "Staying where they are")
    lines.push("")
  }

  lines
}

fn entry_for_staying(guide: Guide, path: Str, doubt: Doubt, readings: [Reading]) -> List<Text> {
  var lines: List<Text> = ["  {path}", "    why   {reason(doubt)}"]
  for reading in best_first(readings) { lines.push("    maybe {explain(guide, reading)}") }
  lines
}

fn best_first(readings: [Reading]) -> List<Reading> {
  var sorted = copy readings
  sorted.sort_with((a, b) => a.merit > b.merit)
  sorted
}

fn explain(guide: Guide, reading: Reading) -> Text {
  episode = "{reading.span.label()} {guide.title_of(reading.span)}"
  var grounds = reading.schemes.map(scheme => scheme_name(scheme)).join(" + ")
  if reading.merit.neighbors > 0 {
    grounds += ", like {reading.merit.neighbors.with_noun("neighbor", "neighbors")}"
  }

  "{episode.trim()} (by {grounds})"
}

fn scheme_name(scheme: Scheme) -> Text {
  match scheme {
    :marked => "season and episode"
    :running => "running number"
    :packed => "season and episode in one number"
    :dotted => "season, then episode"
    :in_season(season) => "number within season {season}"
    :date(:year_first) => "date, year first"
    :date(:day_first) => "date, day first"
    :date(:month_first) => "date, month first"
    :title => "title"
  }
}

fn reason(doubt: Doubt) -> Text {
  match doubt {
    :no_reading => "nothing in its name matches the guide"
    :tie => "its best readings are equally good"
    :too_wide => "its numbers are neither one episode nor two consecutive ones"
    :may_be_range => "its numbers may be a range of more than two episodes"
    :several_numbers => "it has several numbers, and any of them may be the episode's"
    :loose_title => "it has words that aren't in the title that it resembles"
    :outside_season(season) => "its name or its folder says season {season}"
    :unknown_words(words) => "it may be something else, since the guide doesn't explain \"{words}\""
    :unlike_neighbors(span) => "read like its neighbors it's {span.label()}, which the guide lacks"
    :not_in_guide(span) => "the guide has no {span.label()}"
    :same_episode(other_path) => "{other_path} has the same episode"
    :name_taken(path) => "{path} is in the way"
  }
}
