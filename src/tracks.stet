// Tells a track's name, such as "German_2", from one that gives an episode, such as "hl 2".
import ./dissection { dissect }
import ./guide { Guide }
import ./marked { episode_words }
import ./marks { is_only_marks, marks_in, without_regions }
import ./numbers { find_runs }
import ./readings { Context, read_name }
import ./seasons { mentions_specials }
import ./segments { segments }
import ./series { initials, series_names }
import ./tokens { is_word_at }
import ./vocabulary { full_part_word }

pub fn is_track_number(text: Str) -> Bool { text.size <= 2 and text.parse_digits(10) is not none }

// Whether a folder's name spells out a season and one episode or a double, even one that the guide
// lacks. Such a folder may have tracks.
pub fn spells_episode(guide: Guide, name: Str) -> Bool {
  dissect(guide, name, :folder).marked is some(marked) and marked.span is not none
}

// Returns the marks of a name that has only words that point to no episode, and at most one bare
// number of one or two digits.
pub fn track_marks(guide: Guide, stem: Str) -> Text? {
  if has_episodes_number(guide, stem) { return none }
  words = without_track_number(stem)
  if is_only_marks(words) { return marks_in(words) }

  readings = read_name(guide, stem, Context { is_subtitle: true })
  has_title = readings.all.any(reading => reading.schemes.has(:title))
  if has_title or readings.hits.any(hit => hit.is_surely_date()) { return none }
  if readings.series_end == 0 { return marks_in(words) }
  marks_in(stem, series_names(guide) + [initials(guide) else ""])
}

// Whether it has any number but a short one that nothing says is an episode's.
fn has_episodes_number(guide: Guide, stem: Str) -> Bool {
  name = dissect(guide, without_regions(stem), :track)
  has_whole_date = name.dates.any(date => not date.year.is_empty())
  if has_whole_date or name.marked is not none { return true }

  tokens = name.tokens
  has_series = name.series_end is not none
  has_season = name.season is not none or mentions_specials(tokens)
  runs = find_runs(tokens)
  [run] = runs else return runs.size > 1
  at = run.end - 1
  is_counted = is_word_at(tokens, at - 1, episode_words) or tokens[at].gap.ends_with("#")
  has_series or has_season or is_counted or run.numbers.size > 1 or tokens[at].text.size > 2
}

// A dot takes its place, so that the words around it don't join up as a tag.
fn without_track_number(stem: Str) -> Text {
  all = segments(stem)
  var kept = ""
  for at, segment in all {
    is_left_out = is_track_number(segment.key) and all.get(at - 1)?.key != full_part_word
    kept.add(if is_left_out { "." } else { segment.gap + segment.text })
  }

  kept
}
