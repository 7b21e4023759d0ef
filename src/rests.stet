// Reads the rest of a subtitle's name, after the whole name of a recording beside it. That has
// told the episode already, so it takes more than usual to point to another.
import ./guide { Guide }
import ./marked { episode_words, take_marked }
import ./marks { without_regions }
import ./readings { Context, read_name }
import ./remarks { take_remarks }
import ./segments { segments }
import ./span { Span }
import ./tokens { Token, tokenize }
import ./tracks { is_track_number }
import ./vocabulary { one_part_words }
import ./words { words_in }

// Whether `start` points to an episode, and `rest` adds no more to that than pieces of titles and
// short numbers after dots. It may also repeat the title or the date of the recording's `own`.
pub fn adds_no_episode(guide: Guide, start: Str, rest: Str, own: Span?) -> Bool {
  if not read_name(guide, start).has_clue() { return false }

  count = tokenize(without_regions(start)).size
  words = without_dotted_numbers(guide, rest)
  plain = read_name(guide, start + words, Context { is_subtitle: true })
  var tokens = tokenize(rest)
  if plain.number_end > count or take_marked(edit tokens) is not none { return false }

  // A title may begin in the recording's name, as Storm Warning does in "Storm.Warning".
  titles = plain.hits.filter(hit => hit.end > count and hit.doubt is none)
    + guide.titles.find(words_in(tokens_past_remarks(guide, words))).hits
  whole_titles = titles.filter(hit => hit.closeness == :whole).map(hit => hit.span)
  others = whole_titles + spelled_across_dots(guide, start + rest, count)
  others.all(span => own?.contains(span) else false)
}

// The episodes whose date, or title of several words, ends after a name's first `count` tokens.
// Their numbers count even after a dot, as in "11.03.2019" and "12.Angry.Men".
fn spelled_across_dots(guide: Guide, stem: Str, count: Int) -> List<Span> {
  hits = read_name(guide, stem, Context { is_subtitle: true }).hits
  dates = hits.filter(hit => hit.is_surely_date() and hit.end > count)
  quotes = guide.titles.quotes(tokenize(without_regions(stem)))
    .filter(quote => quote.end > max(count, quote.start + 1))
  dates.map(hit => hit.span) + quotes.map(quote => quote.span)
}

fn tokens_past_remarks(guide: Guide, text: Str) -> List<Token> {
  var tokens = tokenize(text)
  take_remarks(guide.titles, edit tokens, guide.titles.quotes(tokens))
  tokens
}

// It keeps those that a word explains, as in ".Episode.2", ".Part.2" and ".10-bit".
fn without_dotted_numbers(guide: Guide, rest: Str) -> Text {
  all = segments(rest)
  tokens = tokens_past_remarks(guide, rest)
  var kept = "", position = 0
  for at, segment in all {
    is_explained = (tokens.get(position) is some(token) and token.is_used)
      or (all.get(at - 1) is some(before)
        and (episode_words.has(before.key) or one_part_words.has(before.key)))
    position += tokenize(segment.text).size
    is_left_out = segment.gap.ends_with(".") and is_track_number(segment.text) and not is_explained
    if not is_left_out { kept.add("{segment.gap}{segment.text}") }
  }

  kept
}
