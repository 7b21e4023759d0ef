// Lists the episodes that one name could mean.
import ./dates { take_dates }
import ./guide { Guide }
import ./marked { Marked, take_marked }
import ./marks { is_code_or_month, is_mark, is_only_marks, qualifies_language, without_regions }
import ./numbers { Run, find_runs }
import ./quotes { with_hidden_titles }
import ./remarks { take_remarks }
import ./seasons { mentions_season, mentions_specials, take_season }
import ./series { series_words, take_series }
import ./span { Number, Span, specials }
import ./tokens { Token, tokenize }
import ./words { Word, words_in }
import ./verdict { Doubt, Hit, Merit, Part, Reading, Scheme, Verdict, is_tie, judge }

// An objection keeps the file where it is, however good its readings are. The misses are what
// its number would mean in other schemes, if the guide had those episodes.
pub data Readings {
  all: List<Reading> = [],
  misses: List<Hit> = [],
  objection: Doubt? = none,
  hits: List<Hit> = [],           // all that the name's parts point to, however faintly
  series_end: Int = 0,            // the position of the token after the series' name
  number_end: Int = 0,            // and after its last number
  has_stray_words: Bool = false,  // as "Low Tide interview" does
}

// Whether the name has a number, or resembles anything in the guide.
pub fn Readings.has_clue(self) -> Bool { @number_end > 0 or not @all.is_empty() }

// True of "Low Tide" and of a number that the guide lacks, but not of "Season 1" or "1x01-06".
pub fn Readings.may_be_one_episode(self) -> Bool {
  @objection is not some(:too_wide) and @has_clue()
}

// True if different parts of the name point to different episodes, with nothing to choose between
// them. Neighbors can tell what some digits mean, but not which half of a name is mistaken.
pub fn Readings.is_contradictory(self) -> Bool {
  best = @all.max_by(reading => reading.merit.parts) else return false
  parts = parts_of(best.schemes)
  @all.any(other => other.merit.parts == best.merit.parts and parts_of(other.schemes) != parts)
}

fn parts_of(schemes: [Scheme]) -> Set<Part> { Set.of(schemes.map(scheme => scheme.part())) }

pub fn Readings.verdict(self) -> Verdict {
  if @objection is some(doubt) { :unsure(doubt) } else { judge(@all) }
}

// Whether no other episode suits the name as well as this one does.
pub fn Readings.allows(self, span: Span?) -> Bool {
  claim if is_tie(@all) { not result }

  if @objection is not none { return false }
  best = @all.find_max_by(reading => reading.merit) else return true
  @all[best].span == span and judge(@all) != :unsure(:tie)
}

// Whether one of the name's best readings has this episode.
pub fn Readings.favors(self, span: Span) -> Bool {
  @all.any(
    reading => reading.span.contains(span) and @all.all(other => other.merit <= reading.merit)
  )
}

// Whether the name could well be this episode, but is surely another.
pub fn Readings.rejects(self, span: Span) -> Bool {
  @verdict() is :sure(own)
    and own != span
    and @all.any(reading => reading.span == span and reading.doubt is none)
}

// Whether the name's best readings, or its lack of any, rest on more than its first `count` tokens.
pub fn Readings.depends_on_more_than(self, count: Int) -> Bool {
  if @objection is not none { return @number_end > count }
  best = @all.max_by(reading => reading.merit) else return @number_end > count
  leaders = @all.filter(reading => reading.merit == best.merit)
  @hits.any(hit => hit.end > count and leaders.any(leader => leader.span.contains(hit.span)))
}

// The position of the token after the last part that tells the series or this episode.
pub fn Readings.told_end(self, span: Span) -> Int {
  ends = @hits.filter(hit => hit.span.overlaps(span)).map(hit => hit.end)
  max(@series_end, ends.max() else 0)
}

// What one part of a name says.
data Clue { hits: List<Hit> = [], misses: List<Hit> = [], objection: Doubt? = none }

// What's known from outside the name. Its neighbors count from the start of `counted_seasons`.
pub data Context {
  folder_season: Number? = none,
  counted_seasons: List<Number> = [],
  is_subtitle: Bool = false,
}

pub fn read_name(guide: Guide, stem: Str, context: Context = Context {}) -> Readings {
  var tokens = if context.is_subtitle { tokenize(without_regions(stem)) } else { tokenize(stem) }
  quotes = guide.titles.quotes(tokens)
  series_end = take_series(guide, edit tokens)
  take_remarks(guide.titles, edit tokens, quotes)
  dates = take_dates(edit tokens)
  found = take_marked(edit tokens, quotes)
  own_season = take_season(edit tokens)
  part_ends = dates.map(date => date.end) + [found?.end else 0]
  var hidden = quotes.filter(quote => quote.is_hidden(tokens, series_end else 0, part_ends))
  is_titles_season = hidden.any(quote => mentions_season(tokens[quote.start..quote.end]))
  named_season = (if is_titles_season { none } else { own_season }) else context.folder_season

  // The title comes before bare numbers, so that the 101 of "Room 101" isn't read as one.
  words = name_words(guide, tokens, context)
  titled = guide.titles.find(words)
  for position in titled.explained { tokens[position].is_used = true }
  season = named_season else if mentions_specials(tokens) { specials } else { none }

  others = dates.flat_map(date => date.hits(guide)) + titled.hits
  runs = find_runs(tokens)
  hidden += quotes.filter(quote => runs.any(run => quote.holds_part(run.end)))
  number = if found is some(marked) {
    read_marked(guide, marked)
  } else {
    read_bare_numbers(guide, runs, season, context.counted_seasons, others)
  }

  var hits = with_hidden_titles(number.hits + others, hidden, words)
  if context.is_subtitle { doubt_languages(edit hits, stem, tokens) }
  var readings = Readings {
    all: combine(hits),
    misses: number.misses,
    objection: number.objection,
    hits: hits + titled.faint,
    series_end: series_end else 0,
    number_end: found?.end else runs.last()?.end else 0,
    has_stray_words: words.any(
      word => not word.is_aside and not titled.explained.has(word.position)
    ),
  }

  if titled.is_too_wide {
    for edit reading in readings.all { reading.doubt = :several_titles }
  }

  if season is some(named) { readings.favor_season(named) }
  if series_end is none {
    // What follows S01E02 is a title, however it's spelled. What comes before it is a series.
    readings.doubt_unknown(name_words(guide, tokens[..found?.start else tokens.size], context))
  }

  readings.tie_bare_number(hits.filter(hit => hit.closeness == :whole) + titled.outdone)
  if readings.is_contradictory() {
    for edit reading in readings.all { reading.merit = Merit { parts: reading.merit.parts } }
  }

  readings
}

// Whether a name spells out a season and one episode or a double, even one that the guide lacks.
pub fn spells_episode(guide: Guide, name: Str) -> Bool {
  var tokens = tokenize(name)
  _ = take_series(guide, edit tokens)
  _ = take_dates(edit tokens)
  take_marked(edit tokens) is some(marked) and marked.span is not none
}

// A word from the series' name needs no explanation, even if the rest of that name is missing.
// Nor does a subtitle's language.
fn name_words(guide: Guide, tokens: [Token], context: Context) -> List<Word> {
  known = series_words(guide)
  words_in(tokens).map(word => Word {
    ..word,
    is_aside: word.is_aside
      or known.has(word.text)
      or (context.is_subtitle and is_in_mark(tokens, word.position)),
  })
}

fn is_in_mark(tokens: [Token], at: Size) -> Bool {
  word = tokens[at].text
  is_mark(word)
    or [at - 1, at + 1].any(
      beside => tokens.get(beside) is some(token) and qualifies_language(word, token.text)
    )
}

// Keeps "English.srt" from the episode called The English, and "4.mar.srt" from that of 4 March.
fn doubt_languages(edit hits: [Hit], stem: Str, tokens: [Token]) {
  has_only_marks = is_only_marks(stem)
  for edit hit in hits {
    last = tokens[hit.end - 1]
    may_be_code = hit.scheme is :date(_) and last.gap == "." and is_code_or_month(last.text)
    if has_only_marks or may_be_code { hit.doubt = :may_be_language }
  }
}

// Keeps "holiday 2" and "Other Show S01E02" from being shelved for their numbers alone.
fn Readings.doubt_unknown(edit self, words: [Word]) {
  unknown = words.filter(word => not word.is_aside and not word.text[0].is_digit())
  if unknown.is_empty() { return }
  for edit reading in @all {
    if reading.doubt is none and not reading.schemes.has(:title) {
      reading.doubt = :unknown_words(unknown.map(word => word.text).join(" "))
    }
  }
}

// Other words make a whole title doubtful, but no more so than a bare number, which may be that of
// a channel. So if such a number would win by itself, each title of another episode is its equal.
fn Readings.tie_bare_number(edit self, whole_titles: [Hit]) {
  parts = @all.map(reading => reading.merit.parts).max() else return
  leaders = @all.filter(reading => reading.merit.parts == parts)
  if not leaders.all(leader => leader.schemes.all(scheme => scheme.is_bare_number())) { return }

  for title in whole_titles {
    if leaders.all(leader => leader.span.contains(title.span)) { continue }
    if not @all.any(reading => reading.span == title.span) {
      @all.push(reading_from(title.span, [title]))
      @hits.push(title)
    }

    for edit reading in @all {
      if reading.span != title.span { continue }
      reading.merit.parts = parts
      _ = reading.schemes.push_unique(:title)
    }
  }
}

fn Readings.favor_season(edit self, season: Number) {
  for edit reading in @all {
    reading.merit.is_in_named_season = reading.span.season == season

    // The named season may have an episode with the same title that the guide leaves out. But
    // specials are often kept with the season that they were shown in.
    is_elsewhere = reading.span.season != season and reading.span.season != specials
    if is_elsewhere and reading.schemes == [:title] and reading.doubt is none {
      reading.doubt = :outside_season(season)
    }
  }
}

fn read_marked(guide: Guide, marked: Marked) -> Clue {
  named = marked.span else return Clue { objection: :too_wide }
  span = guide.resolve(named) else return Clue { objection: :not_in_guide(named) }
  Clue { hits: [Hit { span, scheme: :marked, end: marked.end }] }
}

fn read_bare_numbers(
  guide: Guide,
  runs: [Run],
  season: Number?,
  counted_seasons: [Number],
  others: [Hit],
) -> Clue {
  var clue = Clue {}
  for run in runs {
    var hits = run.hits(guide)
    if hits.is_empty() and run.is_too_wide() { clue.objection = :too_wide }

    // A number only counts from the start of a season if something points to that season. In
    // "02 Salvage" it's the title, unless 02 is that episode's running number anyway.
    var seasons = Set.of(counted_seasons)
    if season is some(named) { seasons.add(named) }
    for other in others {
      is_new = other.doubt is none and not hits.any(hit => hit.span == other.span)
      if is_new and other.span.has(run.numbers[0]) { seasons.add(other.span.season) }
    }

    clue.hits += hits + seasons.filter_map(counted => run.hit_in_season(guide, counted))
    clue.misses += run.misses(
      guide,
      [Scheme.packed] + seasons.map(counted => Scheme.in_season(counted)),
    )
  }

  for edit hit in clue.hits {
    if runs[0].may_be_year { hit.doubt = :may_be_year }
    if runs.size > 1 { hit.doubt = :several_numbers }
    if season is some(named) and hit.span.season != named { hit.doubt = :outside_season(named) }
  }

  clue
}

// Makes one reading for each span, from all the hits that point to it.
fn combine(hits: [Hit]) -> List<Reading> {
  by_span = hits.group_by(hit => hit.span)
  by_span.map((span, exact) => {
    // A date that points to half of a double agrees with a number that names all of it.
    own_parts = parts_of(exact.map(hit => hit.scheme))
    halves = if span.is_double { hits.filter(hit => span.contains(hit.span)) } else { [] }
    reading_from(span, exact + halves.filter(hit => not own_parts.has(hit.scheme.part())))
  })
}

// A doubtful hit counts for nothing by itself, but it counts in full if another part agrees.
fn reading_from(span: Span, agreeing: [Hit]) -> Reading {
  schemes = Set.of(agreeing.map(hit => hit.scheme)).keys()
  parts = parts_of(schemes).size
  closeness = agreeing.map(hit => Int(hit.closeness)).max() else 0
  if parts == 1 and agreeing.all(hit => hit.doubt is not none) {
    Reading { span, schemes, merit: Merit { parts: 0, closeness }, doubt: agreeing[0].doubt }
  } else {
    Reading { span, schemes, merit: Merit { parts, closeness } }
  }
}
