// Takes out the pieces of a name that can be told by their form: the series' name, remarks, dates,
// a spelled-out episode and a season. What's left may be a title or a bare number.
import ./dates { Written, take_dates }
import ./guide { Guide }
import ./marked { Marked, take_marked }
import ./quotes { Quote }
import ./remarks { take_remarks }
import ./seasons { take_season }
import ./series { take_series }
import ./span { Number }
import ./tokens { Token, tokenize }

// Why a name is taken apart. Finding its episode takes every step.
//
// A track's name needs no quotes, which only keep a title's words from being taken for something
// else, since `track_marks` looks for titles afterward.
//
// A folder's name is only asked whether it spells out an episode, and not which. Remarks seldom
// change that answer, though "S01E01-10-bit" is a range with them left in, as README.md's limits
// say.
pub table Purpose | finds_quotes: Bool | takes_remarks: Bool {
  episode         | true               | true
  track           | false              | true
  folder          | false              | false
}

// The tokens of each piece are marked as used. The quotes are the titles that the whole name has
// word for word.
pub data Dissection {
  tokens: List<Token>,
  quotes: List<Quote>,
  series_end: Int?,
  dates: List<Written>,
  marked: Marked?,
  season: Number?,
}

pub fn dissect(guide: Guide, name: Str, purpose: Purpose) -> Dissection {
  var tokens = tokenize(name)
  quotes = if purpose.finds_quotes { guide.titles.quotes(tokens) } else { [] }

  // Each step keeps its digits from those after it. So "Babylon 5" and "DD5.1" start no date, the
  // date of "S01E02-03-04-2019" is no range, and the S01 of S01E02 isn't just a season.
  series_end = take_series(guide, edit tokens)
  if purpose.takes_remarks { take_remarks(guide.titles, edit tokens, quotes) }
  dates = take_dates(edit tokens)
  marked = take_marked(edit tokens, quotes)
  season = take_season(edit tokens)
  Dissection { tokens, quotes, series_end, dates, marked, season }
}

// The quotes of which some words were taken for the series, a date or a spelled-out episode.
pub fn Dissection.hidden_titles(self) -> List<Quote> {
  part_ends = @dates.map(date => date.end) + [@marked?.end else 0]
  @quotes.filter(quote => quote.is_hidden(@tokens, @series_end else 0, part_ends))
}
