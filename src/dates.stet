// Reads broadcast dates, in every order that their digits allow.
import time { Date }
import ./guide { Guide }
import ./marked { episode_words }
import ./tokens { Token, is_glued_at, is_word_at, mark_used, number_at }
import ./verdict { DateOrder, Hit }

// A date as it's written: the year has four digits, two or none. `end` is the position of the token
// after it.
pub data Written { order: DateOrder, year: Text, month: Int, day: Int, end: Int = 0 }

// The dates that some tokens could be, and the position of the token after them.
data Found { dates: List<Written>, end: Int }

// From the least mistakable to the most, so that "12.04.03.2019" is episode 12 and a whole date.
type Form = long_year_first | long_year_last | unbroken | month_name | short_year | no_year

const month_names: [Str] = [
  "january", "february", "march", "april", "may", "june",
  "july", "august", "september", "october", "november", "december",
]

// Marks each date as used, along with a time of day that follows it.
pub fn take_dates(edit tokens: [Token]) -> List<Written> {
  var dates = List<Written>()
  for form in Form.all {
    for at in 0..tokens.size {
      found = real_date_at(tokens, at, form) else continue
      dates += found.dates.map(date => Written { ..date, end: found.end })
      end = skip_time(tokens, found.end)
      mark_used(edit tokens[at..end])
    }
  }

  dates
}

pub fn starts_date(tokens: [Token], at: Size) -> Bool {
  Form.all.any(form => real_date_at(tokens, at, form) is not none)
}

pub fn Written.hits(self, guide: Guide) -> List<Hit> {
  guide.broadcast_on(@month, @day).filter_map(episode => {
    year = (try episode.date).year.zero_pad(4)
    if year.ends_with(@year) {
      Hit { span: episode.span, scheme: :date(@order), end: @end }
    } else {
      none
    }
  })
}

fn Written.is_real(self) -> Bool {
  leap_year = 2000
  (@year.size < 4 or @year.first_bytes(2) is "19" | "20")
    and Date.of(leap_year, @month, @day) is not none
}

fn real_date_at(tokens: [Token], at: Size, form: Form) -> Found? {
  var found = try date_at(tokens, at, form)
  found.dates.retain(date => date.is_real())
  if found.dates.is_empty() { none } else { found }
}

fn date_at(tokens: [Token], at: Size, form: Form) -> Found? {
  if tokens[at].is_used { return none }
  match form {
    :long_year_first => three_numbers(tokens, at, 4, [:year_first])
    :long_year_last => three_numbers(tokens, at, 4, [:day_first, :month_first])
    :short_year => three_numbers(tokens, at, 2, [:year_first, :day_first, :month_first])
    :unbroken => Found { dates: unbroken_dates(tokens[at]), end: at + 1 }
    :month_name => with_month_name(tokens, at, has_year: true)
    :no_year => with_month_name(tokens, at, has_year: false)
  }
}

// Reads 2019-03-04, 4.3.2019 or 04_03_19.
fn three_numbers(tokens: [Token], at: Size, year_size: Int, orders: [DateOrder]) -> Found? {
  [a, b, c] = tokens[at..].first_items(3) else return none
  is_in_word = a.is_glued and a.text.size < 4 and not tokens[at - 1].is_used  // as in E02.03.19
  if is_in_word or b.gap != c.gap or b.is_used or c.is_used { return none }
  dates = orders.filter_map(order => arrange(order, a.text, b.text, c.text))
  Found { dates: dates.filter(date => date.year.size == year_size), end: at + 3 }
}

// Reads 20190304, 040319, or 201903042100 with its time.
fn unbroken_dates(token: Token) -> List<Written> {
  if not token.text.bytes.all(byte => byte.is_digit()) { return [] }
  digits = if token.text.size is 12 | 14 { token.text[..8] } else { token.text[..] }
  if digits.size is not 6 | 8 { return [] }
  year_size = digits.size - 4
  [
    arrange(
      :year_first,
      digits[..year_size],
      digits[year_size..year_size + 2],
      digits.last_bytes(2),
    ),
    arrange(:day_first, digits[..2], digits[2..4], digits[4..]),
    arrange(:month_first, digits[..2], digits[2..4], digits[4..]),
  ].filter_map(date => date)
}

fn arrange(order: DateOrder, a: Str, b: Str, c: Str) -> Written? {
  (year, month, day) = match order {
    :year_first => (a, b, c)
    :day_first => (c, b, a)
    :month_first => (c, a, b)
  }

  if year.parse_digits(10) is none or month.size > 2 or day.size > 2 { return none }
  Written { order, year, month: try month.parse_digits(10), day: try day.parse_digits(10) }
}

// Reads "4th of March 2019", "Mar 4, 19" or "2019-Mar-04".
fn with_month_name(tokens: [Token], at: Size, has_year: Bool) -> Found? {
  if month_at(tokens, at) is some(month) {
    (day, end) = try day_at(tokens, at + 1)
    return with_year(tokens, Written { order: :month_first, year: "", month, day }, end, has_year)
  }

  if tokens[at].text.size == 4 and number_at(tokens, at) is not none {
    (day, end) = try day_at(tokens, at + 2)
    month = try month_at(tokens, at + 1)
    return Found { dates: [Written { order: :year_first, year: tokens[at].text, month, day }], end }
  }

  // "Episode 2 March 4" and "2 - May Day" begin with an episode's number.
  if is_word_at(tokens, at - 1, episode_words + ["x"]) { return none }
  (day, end) = try day_at(tokens, at)
  month = try month_at(tokens, end)
  if tokens[end].gap.size > 1
      or day_at(tokens, end + 1) is some((_, after)) and is_year_at(tokens, after) {
    return none
  }

  with_year(tokens, Written { order: :day_first, year: "", month, day }, end + 1, has_year)
}

fn with_year(tokens: [Token], date: Written, at: Int, has_year: Bool) -> Found? {
  if not has_year { return Found { dates: [date], end: at } }
  if not is_year_at(tokens, at) { return none }
  Found { dates: [Written { ..date, year: tokens[at].text }], end: at + 1 }
}

fn is_year_at(tokens: [Token], at: Int) -> Bool {
  number_at(tokens, at) is not none and tokens[at].text.size is 2 | 4
}

fn month_at(tokens: [Token], at: Int) -> Int? {
  token = try tokens.get(at)
  if token.is_used { none } else { month_named(token.text) }
}

pub fn month_named(word: Str) -> Int? {
  if word.size < 3 { return none }
  1 + try month_names.find_where(name => name.starts_with(word))
}

// Returns the day, and the position after "4", "4th" or "4th of".
fn day_at(tokens: [Token], at: Int) -> (Int, Int)? {
  day = try number_at(tokens, at)
  if day > 31 { return none }
  var end = at + 1
  if is_word_at(tokens, end, ["st", "nd", "rd", "th"]) { end += 1 }
  if is_word_at(tokens, end, ["of"]) { end += 1 }
  (day, end)
}

// Returns the position after a time such as 2100, T21-00-00 or 21h00, if there's one here.
fn skip_time(tokens: [Token], start: Int) -> Int {
  at = if is_word_at(tokens, start, ["t", "at"]) { start + 1 } else { start }
  first = number_at(tokens, at) else return start
  long_forms = [Form.long_year_first, Form.long_year_last]
  if long_forms.any(form => real_date_at(tokens, at, form) is not none) { return start }
  if tokens[at].text.size is 4 | 6 and not is_glued_at(tokens, at + 1) { return at + 1 }

  minutes = if is_word_at(tokens, at + 1, ["h"]) { at + 2 } else { at + 1 }
  if first > 23 or not is_sixtieths_at(tokens, minutes) { return start }
  if is_sixtieths_at(tokens, minutes + 1) { minutes + 2 } else { minutes + 1 }
}

fn is_sixtieths_at(tokens: [Token], at: Int) -> Bool {
  number_at(tokens, at) is some(number) and number < 60 and tokens[at].text.size == 2
}
