// Keeps a title from being lost because part of it reads as the series, a date or a number.
import ./span { Span }
import ./tokens { Token }
import ./verdict { Hit }
import ./words { Word }

// A title that a name has word for word, from the token at `start` to the one before `end`.
pub data Quote { span: Span, start: Size, end: Size }

// Whether a part of the name that ends at this position ends inside the title.
pub fn Quote.holds_part(self, part_end: Int) -> Bool { @start < part_end <= @end }

// A title of one token may be just a number, and says nothing about what that number is.
pub fn is_in_title(quotes: [Quote], at: Int) -> Bool {
  quotes.any(quote => quote.end > quote.start + 1 and quote.start <= at < quote.end)
}

// Whether a phrase has this word next to one of the words that it has beside it in a name. That's
// what tells a word of a title from the same word used for something else.
pub fn shares_pair(phrase: [Text], before: Str?, word: Str, after: Str?) -> Bool {
  for i in 1..phrase.size {
    if phrase[i] == word and before == phrase[i - 1] { return true }
    if phrase[i - 1] == word and after == phrase[i] { return true }
  }

  false
}

// Whether some of a title was taken for the series, a date or a spelled-out number. It has to hold
// all of that part, and to be more than the series' name.
pub fn Quote.is_hidden(self, tokens: [Token], series_end: Int, part_ends: [Int]) -> Bool {
  if tokens[@start..@end].any(token => token.is_remark) { return false }

  used = tokens[@start..@end].count(token => token.is_used)
  is_series = @end == series_end and used == @end - @start
  cuts_part = [@start, @end].any(
    at => 0 < at < tokens.size
      and tokens[at - 1..at + 1].all(token => token.is_used and not token.is_remark)
      and at != series_end
      and not part_ends.has(at)
  )

  used > 0 and not is_series and not cuts_part
}

// "The 4th of July" may be a title as well as a date. Other words make both of those doubtful.
pub fn with_hidden_titles(hits: [Hit], hidden: [Quote], words: [Word]) -> List<Hit> {
  var all = copy hits
  for quote in hidden {
    all.push(Hit { span: quote.span, scheme: :title, end: quote.end, closeness: :whole })
    if words.all(word => word.is_aside or quote.start <= word.position < quote.end) { continue }
    for edit hit in all {
      if quote.holds_part(hit.end) { hit.doubt = :loose_title }
    }
  }

  all
}
