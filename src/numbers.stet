// Reads the numbers that don't say which scheme they follow, such as 27, 102 and 1-02.
import ./guide { Guide }
import ./hours { is_in_time }
import ./marked { episode_words, joins_numbers }
import ./span { Number, Span }
import ./tokens { Token, is_glued_at, is_word_at, number_at }
import ./verdict { Hit, Scheme }
import ./vocabulary { counter_words }

// Numbers that stand side by side.
pub data Run {
  numbers: List<Number>,
  end: Int,                       // the position of the token after them
  is_list: Bool = false,          // joined as in 27-28 or "27 and 28"
  may_have_season: Bool = false,  // written as in 1.02 or 1-02
  may_be_year: Bool = false,
}

// A number such as 2019 is only tried as an episode if there's no other.
pub fn find_runs(tokens: [Token]) -> List<Run> {
  runs = runs_in(tokens, with_years: false)
  if not runs.is_empty() { return runs }
  runs_in(tokens, with_years: true).map(run => Run { ..run, may_be_year: true })
}

fn runs_in(tokens: [Token], with_years: Bool) -> List<Run> {
  var runs = List<Run>(), previous: Int? = none
  for at, token in tokens {
    number = bare_number(tokens, at) else continue
    if not with_years and looks_like_year(tokens, at, number) { continue }
    if previous is some(before) and is_only_glue(tokens[before + 1..at]) {
      edit run = runs[runs.size - 1]
      run.numbers.push(number)
      run.end = at + 1
      run.is_list = before + 1 < at or joins_numbers(token.gap)
      run.may_have_season = before + 1 == at
        and not is_word_at(tokens, before - 1, episode_words)
        and (token.gap == "." or (token.text.size >= 2 and token.gap.trim() is "" | "-" | "_"))
    } else {
      runs.push(Run { numbers: [number], end: at + 1 })
    }

    previous = at
  }

  runs
}

fn is_only_glue(between: [Token]) -> Bool {
  between.all(token => token.text is "and" | "to" or episode_words.has(token.text))
}

// Returns the number at this position, unless it's plainly not an episode's.
fn bare_number(tokens: [Token], at: Size) -> Number? {
  token = tokens[at]
  number = try token.number()
  is_copy_counter = token.gap.ends_with("(")
  is_in_word = is_glued_at(tokens, at + 1) and not is_word_at(tokens, at + 1, episode_words)
  if is_copy_counter or is_in_word or belongs_to_word_before(tokens, at) { return none }
  if is_in_time(tokens, at) { return none }

  number
}

fn looks_like_year(tokens: [Token], at: Size, number: Number) -> Bool {
  is_counted = is_word_at(tokens, at - 1, episode_words)
    or tokens[at].gap.ends_with("#")
    or (number_at(tokens, at - 1) is some(before) and before + 1 == number)
    or (number_at(tokens, at + 1) is some(after) and after == number + 1)
  tokens[at].text.size == 4 and 1900 <= number <= 2099 and not is_counted
}

// True of all the digits in "x264", "disc 2" and "Part 1 & 2".
fn belongs_to_word_before(tokens: [Token], at: Size) -> Bool {
  if at == 0 or tokens[at - 1].is_used { return false }
  token = tokens[at]
  before = tokens[at - 1]
  if before.is_digits() {
    token.text.size == 1 and belongs_to_word_before(tokens, at - 1)
  } else {
    counter_words.has(before.text) or (token.is_glued and not episode_words.has(before.text))
  }
}

// Whether it lists episodes that can't be one double, as 27-29 and 1-2-3 do.
pub fn Run.is_too_wide(self) -> Bool {
  @is_list and @numbers.is_sorted() and @numbers[@numbers.size - 1] > @numbers[0] + 1
}

// Returns what the run means in each scheme that has such an episode.
pub fn Run.hits(self, guide: Guide) -> List<Hit> {
  var hits = List<Hit>()
  for scheme in [Scheme.running, Scheme.packed] {
    if span_in(scheme, @numbers, guide) is some(span) { hits.push(Hit { span, scheme, end: @end }) }
  }

  if @may_have_season and @numbers is [season, first] {
    span = guide.resolve(Span { season, first }) else return hits
    hits.push(Hit {
      span,
      scheme: :dotted,
      end: @end,
      doubt: if @is_too_wide() { :may_be_range } else { none },
    })
  }

  hits
}

// Returns what the run means if it counts from the start of this season.
pub fn Run.hit_in_season(self, guide: Guide, season: Number) -> Hit? {
  Hit {
    span: try span_in(:in_season(season), @numbers, guide),
    scheme: :in_season(season),
    end: @end,
  }
}

// Returns the episodes that the run would be in these schemes, where the guide has the season but
// lacks the episode.
pub fn Run.misses(self, guide: Guide, schemes: [Scheme]) -> List<Hit> {
  schemes.filter_map(scheme => {
    span = try numbers_in(scheme, @numbers, guide)
    is_missing = span.first > 0 and guide.has_season(span.season) and guide.resolve(span) is none
    if is_missing { Hit { span, scheme, end: @end } } else { none }
  })
}

fn span_in(scheme: Scheme, numbers: [Number], guide: Guide) -> Span? {
  guide.resolve(try numbers_in(scheme, numbers, guide))
}

fn numbers_in(scheme: Scheme, numbers: [Number], guide: Guide) -> Span? {
  var places = List<(Number, Number)>()
  for number in numbers {
    places.push(match scheme {
      :running => try guide.find_running(number)
      :packed if number >= 100 => (number / 100, number % 100)
      :in_season(season) => (season, number)
      else => return none
    })
  }

  season = places[0].0
  if places.any(place => place.0 != season) { return none }
  Span.of(season, places.map(place => place.1))
}
