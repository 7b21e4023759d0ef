// Decides whether a name's readings leave one clear answer.
import ./span { Number, Span }

// A way of telling an episode from a name.
pub type Scheme =
  | marked             // S01E02, 1x02 or "Special 2"
  | running            // 27 is the 27th episode of the series
  | packed             // 102 is episode 2 of season 1
  | dotted             // so are 1.02 and 1-02
  | in_season(Number)  // 2 is episode 2 of a season that something else names
  | date(DateOrder)
  | title

pub type DateOrder = year_first | day_first | month_first

// The parts of a name that can each tell its episode.
pub type Part = number | date | title

pub fn Scheme.part(self) -> Part {
  match self {
    :marked | :running | :packed | :dotted | :in_season(_) => :number
    :date(_) => :date
    :title => :title
  }
}

pub fn Scheme.is_bare_number(self) -> Bool { @part() == :number and self != :marked }

// How much of a title a name has, from the least to the most.
pub type Closeness = absent | cut | piece | whole

// One way to take one part of a name. `end` is the position of the token after that part.
pub data Hit {
  span: Span,
  scheme: Scheme,
  end: Int,
  closeness: Closeness = :absent,
  doubt: Doubt? = none,
}

// The date of "4.mar.srt" isn't, since that may be a number and a language.
pub fn Hit.is_surely_date(self) -> Bool { @scheme is :date(_) and @doubt != :may_be_language }

// How good a reading is. Each field only counts when those before it are equal.
pub data Merit {
  parts: Int,                        // how many of the name's number, date and title agree with it
  is_in_named_season: Bool = false,  // the season that the name or its folder gives
  neighbors: Int = 0,                // how many other names in the folder its scheme explains
  closeness: Int = 0,                // its title's Closeness
}

pub Merit is Ordered

// Why a file stays where it is.
pub type Doubt =
  | no_reading
  | tie
  | extra
  | too_wide
  | may_be_range
  | may_be_year
  | may_be_language
  | several_numbers
  | several_titles
  | loose_title
  | outside_season(Number)
  | unknown_words(Text)
  | unlike_neighbors(Span)
  | not_in_guide(Span)
  | same_episode(other_path: Text)
  | name_taken(path: Text)
  | second_name(shelved_path: Text)
  | no_recording(Span)
  | unlike_namesake(Span)
  | recording_stays(path: Text)
  | later_batch(Int)

// An episode that a name could mean. A reading with a doubt is shown, but never acted on.
pub data Reading { span: Span, schemes: List<Scheme>, merit: Merit, doubt: Doubt? = none }

pub type Verdict = sure(Span) | unsure(Doubt)

// The order that README.md gives. It's spelled out, so that it doesn't rest on that of the fields.
pub spec fn outranks(a: Merit, b: Merit) -> Bool {
  if a.parts != b.parts { return a.parts > b.parts }
  if a.is_in_named_season != b.is_in_named_season { return a.is_in_named_season }
  if a.neighbors != b.neighbors { return a.neighbors > b.neighbors }
  a.closeness > b.closeness
}

pub spec fn beats_the_rest(readings: [Reading], at: Int) -> Bool {
  0 <= at < readings.size
    and (every other in 0..readings.size {
      other == at or outranks(readings[at].merit, readings[other].merit)
    })
}

pub spec fn is_clear(readings: [Reading], span: Span) -> Bool {
  any at in 0..readings.size {
    beats_the_rest(readings, at) and readings[at].span == span and readings[at].doubt is none
  }
}

// Whether two readings are equally good, and none is better.
pub spec fn is_tie(readings: [Reading]) -> Bool {
  any a in 0..readings.size, b in 0..readings.size {
    a != b
      and readings[a].merit == readings[b].merit
      and (every other in readings { not outranks(other.merit, readings[a].merit) })
  }
}

pub fn judge(readings: [Reading]) -> Verdict {
  claim if result is :sure(span) { is_clear(readings, span) }
  claim every at in 0..readings.size {
    if beats_the_rest(readings, at) and readings[at].doubt is none {
      result == :sure(readings[at].span)
    }
  }

  claim if is_tie(readings) { result == :unsure(:tie) }

  best = readings.find_max_by(reading => reading.merit) else return :unsure(:no_reading)
  for at, reading in readings {
    if at != best and reading.merit >= readings[best].merit { return :unsure(:tie) }
  }

  if readings[best].doubt is some(doubt) { :unsure(doubt) } else { :sure(readings[best].span) }
}
