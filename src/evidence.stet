// Finds the episodes that a name's number, dates and titles each point to.
part of readings

// What one part of a name says.
data Clue { hits: List<Hit> = [], misses: List<Hit> = [], objection: Doubt? = none }

// `hits` has those of the number, the dates and the titles together.
data Evidence {
  hits: List<Hit>,
  number: Clue,
  titled: Matches,
  season: Number?,  // the one that the name or its folder gives
  number_end: Int,
  has_stray_words: Bool,
}

// Marks the words that are surely a title's as used.
fn gather_evidence(guide: Guide, edit name: Dissection, context: Context) -> Evidence {
  var hidden = name.hidden_titles()
  named_season = season_outside_titles(name, hidden) else context.folder_season

  // The title comes before bare numbers, so that the 101 of "Room 101" isn't read as one. Nor does
  // its word Special give the season.
  words = name_words(guide, name.tokens, context)
  titled = guide.titles.find(words)
  for position in titled.explained { name.tokens[position].is_used = true }
  season = named_season else if mentions_specials(name.tokens) { specials } else { none }

  others = name.dates.flat_map(date => date.hits(guide)) + titled.hits
  runs = find_runs(name.tokens)
  number = if name.marked is some(marked) {
    read_marked(guide, marked)
  } else {
    read_bare_numbers(guide, runs, season, context.counted_seasons, others)
  }

  // A bare number can hide a title too.
  hidden += name.quotes.filter(quote => runs.any(run => quote.holds_part(run.end)))
  Evidence {
    hits: with_hidden_titles(number.hits + others, hidden, words),
    season,
    number_end: name.marked?.end else runs.last()?.end else 0,
    has_stray_words: words.any(
      word => not word.is_aside and not titled.explained.has(word.position)
    ),
    number,
    titled,
  }
}

// A title such as "Season 2 Blues" names no season.
fn season_outside_titles(name: Dissection, hidden: [Quote]) -> Number? {
  is_titles = hidden.any(quote => mentions_season(name.tokens[quote.start..quote.end]))
  if is_titles { none } else { name.season }
}

fn read_marked(guide: Guide, marked: Marked) -> Clue {
  named = marked.span else return Clue { objection: :too_wide }
  span = guide.resolve(named) else return Clue { objection: :not_in_guide(named) }
  Clue { hits: [Hit { span, scheme: :marked, end: marked.end }] }
}

fn read_bare_numbers(
  guide: Guide,
  runs: [Run],
  season: Number?,
  counted_seasons: [Number],
  others: [Hit],
) -> Clue {
  var clue = Clue {}
  for run in runs {
    var hits = run.hits(guide)
    if hits.is_empty() and run.is_too_wide() { clue.objection = :too_wide }

    // A number only counts from the start of a season if something points to that season. In
    // "02 Salvage" it's the title, unless 02 is that episode's running number anyway.
    var seasons = Set.of(counted_seasons)
    if season is some(named) { seasons.add(named) }
    for other in others {
      is_new = other.doubt is none and not hits.any(hit => hit.span == other.span)
      if is_new and other.span.has(run.numbers[0]) { seasons.add(other.span.season) }
    }

    clue.hits += hits + seasons.filter_map(counted => run.hit_in_season(guide, counted))
    clue.misses += run.misses(
      guide,
      [Scheme.packed] + seasons.map(counted => Scheme.in_season(counted)),
    )
  }

  for edit hit in clue.hits {
    if runs[0].may_be_year { hit.doubt = :may_be_year }
    if runs.size > 1 { hit.doubt = :several_numbers }
    if season is some(named) and hit.span.season != named { hit.doubt = :outside_season(named) }
  }

  clue
}

// A word from the series' name needs no explanation, even if the rest of that name is missing.
// Nor does a subtitle's language.
fn name_words(guide: Guide, tokens: [Token], context: Context) -> List<Word> {
  known = series_words(guide)
  words_in(tokens).map(word => Word {
    ..word,
    is_aside: word.is_aside
      or known.has(word.text)
      or (context.is_subtitle and is_in_mark(tokens, word.position)),
  })
}

fn is_in_mark(tokens: [Token], at: Size) -> Bool {
  word = tokens[at].text
  is_mark(word)
    or [at - 1, at + 1].any(
      beside => tokens.get(beside) is some(token) and qualifies_language(word, token.text)
    )
}

// Keeps "English.srt" from the episode called The English, and "4.mar.srt" from that of 4 March.
fn doubt_languages(edit hits: [Hit], stem: Str, tokens: [Token]) {
  has_only_marks = is_only_marks(stem)
  for edit hit in hits {
    last = tokens[hit.end - 1]
    may_be_code = hit.scheme is :date(_) and last.gap == "." and is_code_or_month(last.text)
    if has_only_marks or may_be_code { hit.doubt = :may_be_language }
  }
}
