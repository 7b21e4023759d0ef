// Reads the episode guide that the user typed. README.md describes its format.
import text_search
import time { Date }
import unicode
import ./marked { foreign_season_words }
import ./skips { Skips }
import ./span { Number, Span, parse_number, specials }
import ./titles { Titles }

// One line of the guide. A double that's typed on one line is one Episode.
pub data Episode { span: Span, running: Int? = none, date: Date? = none, title: Text = "" }

// The episodes are in order of season and number, and no two of them share a number.
pub type Guide {
  pub readonly series: Text,
  pub readonly other_names: List<Text>,
  pub readonly skips: Skips,
  pub readonly episodes: List<Episode>,
  pub readonly titles: Titles,
  by_running: Map<Int, (Number, Number)>,
  by_day: Map<(Int, Int), List<Episode>>,
}

pub data BadGuide { mistakes: List<Text> }

table Mistake     | message: Str {
  unknown_line    | "expected \"Series: NAME\", \"Also: NAME\", \"Skip: FOLDER\", \"Season N\", \"Specials\" or an episode"
  second_series   | "a guide is for one series, and that's already named"
  bad_skip        | "expected a subfolder such as Old/Tapes, with no \"/\" first and no empty name, \".\" or \"..\""
  no_season       | "an episode needs a \"Season N\" or \"Specials\" line above it"
  bad_number      | "expected an episode number such as 5, or 5-6 for a double"
  bad_double      | "a double episode takes exactly two consecutive numbers, as in 5-6"
  bad_date        | "expected a real date as YYYY-MM-DD (put a title like this in quotes)"
  special_running | "a special has no running number"
}

data Line { number: Int, episode: Episode }

// What has been read so far.
data Draft {
  series: Text = "",
  other_names: List<Text> = [],
  skips: Skips = Skips(),
  season: Number? = none,
  lines: List<Line> = [],
}

// Fails with every mistake in the guide, so that they can all be mended at once.
pub fn parse(text: Str) -> Guide {
  var draft = Draft {}, mistakes = List<Text>()
  for index, line in text.trim_prefix("\u{feff}").lines() {
    draft.add(index + 1, unicode.trim(line)) catch mistake {
      mistakes.push("line {index + 1}: {mistake.message}")
    }
  }

  draft.lines.sort_by(line => (line.episode.span.season, line.episode.span.first))
  mistakes += repeated_numbers(draft.lines)
  if mistakes.is_empty() { mistakes += count_running_numbers(edit draft.lines) }
  if draft.series.is_empty() { mistakes.push("there's no \"Series: NAME\" line") }
  if draft.lines.is_empty() and mistakes.is_empty() { mistakes.push("there are no episodes") }
  if not mistakes.is_empty() { fail BadGuide { mistakes } }

  episodes = draft.lines.map(line => line.episode)
  Guide {
    series: draft.series,
    other_names: draft.other_names,
    skips: draft.skips,
    episodes,
    titles: Titles(episodes.map(episode => (episode.span, episode.title))),
    by_running: index_by_running(episodes),
    by_day: index_by_day(episodes),
  }
}

fn Draft.add(edit self, number: Int, line: Str) {
  if line.is_empty() or line.starts_with("#") { return }

  if line[0].is_digit() {
    season = @season else fail Mistake.no_season
    @lines.push(Line { number, episode: parse_episode(season, line) })
  } else if value_of("series", line) is some(name) and not name.is_empty() {
    if not @series.is_empty() { fail Mistake.second_series }
    @series = name
  } else if value_of("also", line) is some(name) and not name.is_empty() {
    @other_names.push(name)
  } else if value_of("skip", line) is some(path) {
    if not @skips.add(path) { fail Mistake.bad_skip }
  } else {
    @season = parse_heading(line) else fail Mistake.unknown_line
  }
}

// Returns what follows the key in a line such as "Series: Harbour Lights".
fn value_of(key: Str, line: Str) -> Str? {
  (before, after) = line.cut(':')
  value = unicode.trim(try after)
  if before.trim().equals_no_case_ascii(key) { value } else { none }
}

fn parse_heading(line: Str) -> Number? {
  heading = line.trim_suffix(":").lower_ascii()
  match unicode.words(heading) {
    ["specials"] => specials
    ["season" | "series", digits] => parse_number(digits)
    [word, digits] if foreign_season_words.has(text_search.fold(word)) => parse_number(digits)
    else => none
  }
}

// Reads a line such as "5-6 #27 2019-04-01 The Storm", in which only the number is required.
fn parse_episode(season: Number, line: Str) -> Episode {
  words = unicode.words(line).filter(word => word != "|")
  var episode = Episode { span: parse_span(season, words[0]) }, at = 1
  while words.get(at) is some(word) {
    if episode.running is none and parse_running(word) is some(running) {
      if season == specials { fail Mistake.special_running }
      episode.running = running
    } else if episode.date is none and looks_like_date(word) {
      episode.date = Date.parse(word) else fail Mistake.bad_date
    } else if word != "-" {
      break
    }

    at += 1
  }

  title = words[at..].join(" ")
  episode.title = unquoted(title) else title
  episode
}

fn parse_span(season: Number, word: Str) -> Span {
  var numbers = List<Number>()
  for digits in word.trim_chars(ascii_set(".:)")).split('-') {
    numbers.push(parse_number(digits) else fail Mistake.bad_number)
  }

  Span.of(season, numbers) else fail Mistake.bad_double
}

fn parse_running(word: Str) -> Number? { parse_number(try word.strip_prefix("#")) }

// A date in another format would otherwise become part of the title without anyone noticing.
fn looks_like_date(word: Str) -> Bool {
  groups = word.split_in(ascii_set("-./")).list()
  word.size >= 6 and groups.size == 3 and groups.all(group => parse_number(group) is not none)
}

fn unquoted(title: Str) -> Str? {
  inside = try (try title.strip_prefix("\"")).strip_suffix("\"")
  if inside.contains("\"") { none } else { inside }
}

fn repeated_numbers(lines: [Line]) -> List<Text> {
  var mistakes = List<Text>()
  for at in 1..lines.size {
    earlier = lines[at - 1]
    span = lines[at].episode.span
    if earlier.episode.span.overlaps(span) {
      mistakes.push("line {lines[at].number}: {span.label()} clashes with line {earlier.number}")
    }
  }

  mistakes
}

// Counts on from the start of season 1, or from the last running number that was typed. After a
// season that the guide leaves out, they're unknown until the next one that was typed.
fn count_running_numbers(edit lines: List<Line>) -> List<Text> {
  var mistakes = List<Text>(), season = 0, highest = 0
  var offset: Int? = 0  // What to add to an episode's number in this season.
  for edit line in lines {
    span = line.episode.span
    if span.season == specials { continue }
    if span.season != season {
      offset = if span.season == season + 1 and offset is not none { highest } else { none }
      season = span.season
    }

    if line.episode.running is some(typed) {
      if typed <= highest {
        mistakes.push("line {line.number}: the running number has to be above {highest}")
      }

      offset = typed - span.first
    } else if span.last() == 0 {
      continue  // An episode 0 comes before the count.
    }

    known = offset else continue
    line.episode.running = known + span.first
    highest = known + span.last()
  }

  mistakes
}

// Returns the lines of the guide that share a number with this span.
pub fn Guide.episodes_in(self, span: Span) -> [Episode] {
  start = @episodes.partition_point(
    episode => (episode.span.season, episode.span.last()) < (span.season, Int(span.first))
  )
  count = @episodes[start..].find_where(episode => not episode.span.overlaps(span))
  @episodes[start..start + (count else @episodes.size - start)]
}

// Returns the numbers that a recording of this span occupies. That's both numbers of a double in
// the guide, even if the span has just one. Returns none if the guide lacks one of the numbers, or
// if the span would split a double.
pub fn Guide.resolve(self, span: Span) -> Span? {
  match @episodes_in(span) {
    [only] if only.span.has(span.first) and only.span.has(span.last()) => only.span
    [first, second] if not first.span.is_double and not second.span.is_double => span
    else => none
  }
}

pub fn Guide.title_of(self, span: Span) -> Text {
  var titles = @episodes_in(span).map(episode => episode.title)
  titles.retain(title => not title.is_empty())
  titles.dedup()
  titles.join(" & ")
}

fn index_by_running(episodes: [Episode]) -> Map<Int, (Number, Number)> {
  var index = Map<Int, (Number, Number)>()
  for episode in episodes {
    running = episode.running else continue
    span = episode.span
    for number in Int(span.first)..=span.last() {
      // The 0 of a double 0-1 comes before the count, so it doesn't take the last season's number.
      _ = index.get_or_insert(running + number - span.first, (span.season, number))
    }
  }

  index
}

// Returns the season and the episode that have this running number.
pub fn Guide.find_running(self, running: Int) -> (Number, Number)? { try @by_running.get(running) }

fn index_by_day(episodes: [Episode]) -> Map<(Int, Int), List<Episode>> {
  var index = Map<(Int, Int), List<Episode>>()
  for episode in episodes {
    if episode.date is some(date) {
      index.get_or_insert((date.month, date.day), []).push(episode)
    }
  }

  index
}

// Returns the episodes that were broadcast on this day of any year.
pub fn Guide.broadcast_on(self, month: Int, day: Int) -> [Episode] {
  @by_day.get((month, day)) else return []
}

pub fn Guide.has_season(self, season: Number) -> Bool {
  start = @episodes.partition_point(episode => episode.span.season < season)
  @episodes.get(start) is some(episode) and episode.span.season == season
}
