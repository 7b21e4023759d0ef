// Corrects the scored readings by what only the whole name shows.
part of readings

fn Readings.correct(
  edit self,
  guide: Guide,
  name: Dissection,
  evidence: Evidence,
  context: Context,
) {
  // A list of titles is the weightiest doubt. The next two steps only doubt what has none yet.
  if evidence.titled.is_too_wide { @doubt_several_titles() }

  // These two can go in either order, since one doubts readings that are only a title, and the
  // other those that have none.
  if evidence.season is some(season) { @favor_season(season) }
  if name.series_end is none {
    // What follows S01E02 is a title, however it's spelled. What comes before it is a series.
    before_number = name.tokens[..name.marked?.start else name.tokens.size]
    @doubt_unknown(name_words(guide, before_number, context))
  }

  // This adds titles to the readings, so it comes after the steps that ask which have one.
  whole_titles = evidence.hits.filter(hit => hit.closeness == :whole) + evidence.titled.outdone
  @tie_bare_number(whole_titles)

  // This is last, since that tie is a contradiction too, and the favored season mustn't settle one.
  if @is_contradictory() { @rank_by_parts_alone() }
}

fn Readings.doubt_several_titles(edit self) {
  for edit reading in @all { reading.doubt = :several_titles }
}

fn Readings.favor_season(edit self, season: Number) {
  for edit reading in @all {
    reading.merit.is_in_named_season = reading.span.season == season

    // The named season may have an episode with the same title that the guide leaves out. But
    // specials are often kept with the season that they were shown in.
    is_elsewhere = reading.span.season != season and reading.span.season != specials
    if is_elsewhere and reading.schemes == [:title] and reading.doubt is none {
      reading.doubt = :outside_season(season)
    }
  }
}

// Keeps "holiday 2" and "Other Show S01E02" from being shelved for their numbers alone.
fn Readings.doubt_unknown(edit self, words: [Word]) {
  unknown = words.filter(word => not word.is_aside and not word.text[0].is_digit())
  if unknown.is_empty() { return }
  for edit reading in @all {
    if reading.doubt is none and not reading.schemes.has(:title) {
      reading.doubt = :unknown_words(unknown.map(word => word.text).join(" "))
    }
  }
}

// Other words make a whole title doubtful, but no more so than a bare number, which may be that of
// a channel. So if such a number would win by itself, each title of another episode is its equal.
fn Readings.tie_bare_number(edit self, whole_titles: [Hit]) {
  parts = @all.map(reading => reading.merit.parts).max() else return
  leaders = @all.filter(reading => reading.merit.parts == parts)
  if not leaders.all(leader => leader.schemes.all(scheme => scheme.is_bare_number())) { return }

  for title in whole_titles {
    if leaders.all(leader => leader.span.contains(title.span)) { continue }
    if not @all.any(reading => reading.span == title.span) {
      @all.push(reading_from(title.span, [title]))
      @hits.push(title)
    }

    for edit reading in @all {
      if reading.span != title.span { continue }
      reading.merit.parts = parts
      _ = reading.schemes.push_unique(:title)
    }
  }
}

fn Readings.rank_by_parts_alone(edit self) {
  for edit reading in @all { reading.merit = Merit { parts: reading.merit.parts } }
}
