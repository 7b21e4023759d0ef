// Lists the episodes that one name could mean.
part evidence, corrections

import ./dissection { Dissection, dissect }
import ./guide { Guide }
import ./marked { Marked }
import ./marks { is_code_or_month, is_mark, is_only_marks, qualifies_language, without_regions }
import ./numbers { Run, find_runs }
import ./quotes { Quote, with_hidden_titles }
import ./seasons { mentions_season, mentions_specials }
import ./series { series_words }
import ./span { Number, Span, specials }
import ./titles { Matches }
import ./tokens { Token }
import ./words { Word, words_in }
import ./verdict { Doubt, Hit, Merit, Part, Reading, Scheme, Verdict, is_tie, judge }

// An objection keeps the file where it is, however good its readings are. The misses are what
// its number would mean in other schemes, if the guide had those episodes.
pub data Readings {
  all: List<Reading> = [],
  misses: List<Hit> = [],
  objection: Doubt? = none,
  hits: List<Hit> = [],           // all that the name's parts point to, however faintly
  series_end: Int = 0,            // the position of the token after the series' name
  number_end: Int = 0,            // and after its last number
  has_stray_words: Bool = false,  // as "Low Tide interview" does
}

// Whether the name has a number, or resembles anything in the guide.
pub fn Readings.has_clue(self) -> Bool { @number_end > 0 or not @all.is_empty() }

// True of "Low Tide" and of a number that the guide lacks, but not of "Season 1" or "1x01-06".
pub fn Readings.may_be_one_episode(self) -> Bool {
  @objection is not some(:too_wide) and @has_clue()
}

// True if different parts of the name point to different episodes, with nothing to choose between
// them. Neighbors can tell what some digits mean, but not which half of a name is mistaken.
pub fn Readings.is_contradictory(self) -> Bool {
  best = @all.max_by(reading => reading.merit.parts) else return false
  parts = parts_of(best.schemes)
  @all.any(other => other.merit.parts == best.merit.parts and parts_of(other.schemes) != parts)
}

fn parts_of(schemes: [Scheme]) -> Set<Part> { Set.of(schemes.map(scheme => scheme.part())) }

pub fn Readings.verdict(self) -> Verdict {
  if @objection is some(doubt) { :unsure(doubt) } else { judge(@all) }
}

// Whether no other episode suits the name as well as this one does.
pub fn Readings.allows(self, span: Span?) -> Bool {
  claim if is_tie(@all) { not result }

  if @objection is not none { return false }
  best = @all.find_max_by(reading => reading.merit) else return true
  @all[best].span == span and judge(@all) != :unsure(:tie)
}

// Whether one of the name's best readings has this episode.
pub fn Readings.favors(self, span: Span) -> Bool {
  @all.any(
    reading => reading.span.contains(span) and @all.all(other => other.merit <= reading.merit)
  )
}

// Whether the name could well be this episode, but is surely another.
pub fn Readings.rejects(self, span: Span) -> Bool {
  @verdict() is :sure(own)
    and own != span
    and @all.any(reading => reading.span == span and reading.doubt is none)
}

// Whether the name's best readings, or its lack of any, rest on more than its first `count` tokens.
pub fn Readings.depends_on_more_than(self, count: Int) -> Bool {
  if @objection is not none { return @number_end > count }
  best = @all.max_by(reading => reading.merit) else return @number_end > count
  leaders = @all.filter(reading => reading.merit == best.merit)
  @hits.any(hit => hit.end > count and leaders.any(leader => leader.span.contains(hit.span)))
}

// The position of the token after the last part that tells the series or this episode.
pub fn Readings.told_end(self, span: Span) -> Int {
  ends = @hits.filter(hit => hit.span.overlaps(span)).map(hit => hit.end)
  max(@series_end, ends.max() else 0)
}

// What's known from outside the name. Its neighbors count from the start of `counted_seasons`.
pub data Context {
  folder_season: Number? = none,
  counted_seasons: List<Number> = [],
  is_subtitle: Bool = false,
}

pub fn read_name(guide: Guide, stem: Str, context: Context = Context {}) -> Readings {
  var name = if context.is_subtitle {
    dissect(guide, without_regions(stem), :episode)
  } else {
    dissect(guide, stem, :episode)
  }

  var evidence = gather_evidence(guide, edit name, context)

  // This comes before the scoring, in which a doubtful hit counts for nothing by itself.
  if context.is_subtitle { doubt_languages(edit evidence.hits, stem, name.tokens) }

  var readings = Readings {
    all: combine(evidence.hits),
    misses: evidence.number.misses,
    objection: evidence.number.objection,
    hits: evidence.hits + evidence.titled.faint,
    series_end: name.series_end else 0,
    number_end: evidence.number_end,
    has_stray_words: evidence.has_stray_words,
  }

  readings.correct(guide, name, evidence, context)
  readings
}

// Makes one reading for each span, from all the hits that point to it.
fn combine(hits: [Hit]) -> List<Reading> {
  by_span = hits.group_by(hit => hit.span)
  by_span.map((span, exact) => {
    // A date that points to half of a double agrees with a number that names all of it.
    own_parts = parts_of(exact.map(hit => hit.scheme))
    halves = if span.is_double { hits.filter(hit => span.contains(hit.span)) } else { [] }
    reading_from(span, exact + halves.filter(hit => not own_parts.has(hit.scheme.part())))
  })
}

// A doubtful hit counts for nothing by itself, but it counts in full if another part agrees.
fn reading_from(span: Span, agreeing: [Hit]) -> Reading {
  schemes = Set.of(agreeing.map(hit => hit.scheme)).keys()
  parts = parts_of(schemes).size
  closeness = agreeing.map(hit => Int(hit.closeness)).max() else 0
  if parts == 1 and agreeing.all(hit => hit.doubt is not none) {
    Reading { span, schemes, merit: Merit { parts: 0, closeness }, doubt: agreeing[0].doubt }
  } else {
    Reading { span, schemes, merit: Merit { parts, closeness } }
  }
}
