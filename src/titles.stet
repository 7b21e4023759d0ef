// Matches the words of a name to whole titles and to pieces of them.
import ./marked { episode_words }
import ./quotes { Quote }
import ./span { Span }
import ./tokens { Token, tokenize }
import ./verdict { Closeness, Hit }
import ./words { Word, title_words }

// A shorter start of a word, such as "li" for "lighthouse", could be the start of anything.
const min_prefix_bytes = 4

// `unspaced` is the whole title as one word, as in "lowtide".
data Title { span: Span, words: List<Text>, unspaced: Text }

// The titles are in the guide's order, and `by_start` finds them by the starts of their words.
// `by_spelling` finds them by all of their tokens but a leading "The" or "A".
pub type Titles {
  all: List<Title>,
  by_start: Map<Text, List<Size>>,
  by_spelling: Map<List<Text>, List<Span>>,
}

// `matched` has the positions of the name's words that the title explains.
data Fit { span: Span, matched: Set<Size>, closeness: Closeness, covers_half: Bool }

// `explained` has the positions of the words that are surely a title's. The `faint` hits are too
// weak to be readings. The `outdone` are whole titles that give way to a piece of a longer one.
pub data Matches {
  hits: List<Hit> = [],
  faint: List<Hit> = [],
  outdone: List<Hit>,
  explained: Set<Size> = Set(),
  is_too_wide: Bool,  // true if the name lists titles that aren't one episode or a double
}

pub fn Titles.new(episodes: [(Span, Text)]) -> Titles {
  all = episodes.map(((span, title)) => Title {
    span,
    words: title_words(title),
    unspaced: tokenize(title).map(token => token.text).join(""),
  })

  var by_start = Map<Text, List<Size>>()
  for at, title in all {
    for word in title.words + [title.unspaced] {
      by_start.get_or_insert(word.first_bytes(min_prefix_bytes), []).push(at)
    }
  }

  var by_spelling = Map<List<Text>, List<Span>>()
  for (span, title) in episodes {
    var spelling: List<Text> = tokenize(title).map(token => token.text)
    if spelling is ["the" | "a" | "an", _, ..] { _ = spelling.remove(0) }
    by_spelling.get_or_insert(spelling, []).push(span)
  }

  Titles { all, by_start, by_spelling }
}

pub fn Titles.quotes(self, tokens: [Token]) -> List<Quote> {
  texts: List<Text> = tokens.map(token => token.text)
  var quotes = List<Quote>()
  for end in 1..=texts.size {
    for start in 0..end {
      spans = @by_spelling.get(texts[start..end]) else continue
      quotes += spans.map(span => Quote { span, start, end })
    }
  }

  quotes
}

// The episode and the words of each title that has this word.
pub fn Titles.with_word(self, word: Str) -> List<(Span, List<Text>)> {
  found = @by_start.get(word.first_bytes(min_prefix_bytes)) else return []
  found.map(at => (@all[at].span, @all[at].words)).filter(((_, words)) => words.has(word))
}

pub fn Titles.find(self, words: [Word]) -> Matches {
  singles = @fits(words)
  fits = without_outdone(with_doubles(words, singles))
  outdone = without_outdone(singles.filter(fit => fit.closeness == :whole)).filter(
    single => not fits.any(fit => fit.closeness == :whole and fit.span.contains(single.span))
  )

  whole = Set.of(fits.filter(fit => fit.closeness == :whole).map(fit => fit.positions()))
  listed = listed_words(words, fits).union(words_of_many(words, singles))
  var matches = Matches {
    outdone: outdone.map(fit => fit.hit()),
    is_too_wide: not listed.is_empty() and not fits.any(fit => fit.matched.has_all(listed)),
  }

  for fit in fits {
    strays = words.count(word => not word.is_aside and not fit.matched.has(word.position))

    // Words that the title doesn't explain may be another title, unless they're in the minority.
    is_sure =
      strays == 0 or (fit.closeness == :whole and fit.matched.size > strays and whole.size == 1)
    hit = fit.hit()
    if is_sure {
      matches.hits.push(hit)
      if fit.has_telling_word(words) { matches.explained.add_all(fit.matched) }
    } else if fit.covers_half {
      matches.hits.push(Hit { ..hit, doubt: :loose_title })
    } else {
      matches.faint.push(hit)
    }
  }

  // Other words may make a title doubtful, but they don't make its number an episode's.
  if matches.explained.is_empty() {
    for fit in fits {
      if not fit.has_telling_word(words) { continue }
      numbers = words.filter(word => fit.matched.has(word.position) and word.text[0].is_digit())
      matches.explained.extend(numbers.map(word => word.position))
    }
  }

  matches
}

// The positions of the titles' words that have a joiner between them, as in "Arrival & Salvage".
fn listed_words(words: [Word], fits: [Fit]) -> Set<Size> {
  telling = fits.filter(fit => fit.has_telling_word(words))
  var listed = Set<Size>(), previous: Size? = none, is_joined = false
  for word in words {
    is_joined = is_joined or word.follows_joiner
    if not telling.any(fit => fit.matched.has(word.position)) { continue }
    if is_joined and previous is some(before) { listed.extend([before, word.position]) }
    previous = word.position
    is_joined = false
  }

  listed
}

// The positions of the whole titles' words if there are three or more, as in "Wrecked Part 1 2 3".
// Those are a list even with no joiner.
fn words_of_many(words: [Word], singles: [Fit]) -> Set<Size> {
  whole = singles.filter(fit => fit.closeness == :whole and fit.has_telling_word(words))
  distinct = Set.of(without_outdone(whole).map(fit => fit.positions())).keys()
  if distinct.size > 2 { Set.of(distinct.flat_map(positions => positions)) } else { Set() }
}

fn Titles.fits(self, words: [Word]) -> List<Fit> {
  var candidates = Set<Size>()
  for word in words {
    if @by_start.get(word.text.first_bytes(min_prefix_bytes)) is some(found) {
      candidates.extend(found)
    }
  }

  candidates.keys().sorted().filter_map(at => @all[at].fit(words))
}

fn Title.fit(self, words: [Word]) -> Fit? {
  var matched = Set<Size>(), is_found = List.filled(@words.size, false), is_cut = false
  var next = 0  // The title's word after the last one that matched.
  for word in words {
    if word.text == @unspaced and @words.size > 0 {
      is_found = List.filled(@words.size, true)
    } else if @find_word(word, is_found, next) is some(at) {
      is_found[at] = true
      is_cut = is_cut or @words[at] != word.text
      next = at + 1
    } else {
      continue
    }

    matched.add(word.position)
  }

  found = is_found.count(is_it => is_it)
  closeness: Closeness = if is_cut { :cut } else if found == @words.size { :whole } else { :piece }
  fit = Fit { span: @span, matched, closeness, covers_half: found * 2 >= @words.size }
  if found > 0 and (closeness == :whole or fit.has_telling_word(words)) { fit } else { none }
}

fn Title.find_word(self, word: Word, is_found: [Bool], next: Int) -> Size? {
  is_number = word.text[0].is_digit()
  for at, own in @words {
    // The 2 in "2 Wrecked" is an episode's number, and not the end of "Wrecked, Part 2".
    is_in_order = not is_number or at == 0 or next > 0
    if own == word.text and not is_found[at] and is_in_order { return at }
  }

  if is_number or word.is_aside { return none }
  for at, own in @words {
    may_be_cut = word.text.size >= min_prefix_bytes or (at == next and at > 0)
    if own.starts_with(word.text) and not is_found[at] and may_be_cut { return at }
  }

  none
}

// A number, or a word such as "final", doesn't point to a title unless it's all of the title.
fn Fit.has_telling_word(self, words: [Word]) -> Bool {
  words.any(
    word => @matched.has(word.position) and not word.is_aside and not word.text[0].is_digit()
  )
}

fn Fit.positions(self) -> List<Size> { @matched.keys().sorted() }

fn Fit.hit(self) -> Hit {
  last = @matched.keys().max() else panic("a fit has matched a word")
  Hit { span: @span, scheme: :title, end: last + 1, closeness: @closeness }
}

// Adds a double wherever two consecutive titles each explain something that the other doesn't.
fn with_doubles(words: [Word], take fits: List<Fit>) -> List<Fit> {
  var doubles = List<Fit>()
  for at in 1..fits.size {
    (a, b) = (fits[at - 1], fits[at])
    if a.span.is_double or b.span.is_double or a.span.season != b.span.season { continue }
    span = Span.of(a.span.season, [a.span.first, b.span.first]) else continue
    if not a.adds_to(b, words) or not b.adds_to(a, words) { continue }
    doubles.push(Fit {
      span,
      matched: a.matched.union(b.matched),
      closeness: if Int(a.closeness) < Int(b.closeness) { a.closeness } else { b.closeness },
      covers_half: a.covers_half and b.covers_half,
    })
  }

  fits + doubles
}

// Whether it explains a word that the other doesn't. The 1 of "Wrecked Part 2 - Sky 1" doesn't
// count, since it goes with a word that isn't in the titles, and nor does that of "1 pm".
fn Fit.adds_to(self, other: Fit, words: [Word]) -> Bool {
  for at, word in words {
    if not @matched.has(word.position) or other.matched.has(word.position) { continue }
    if not word.is_aside or not word.text[0].is_digit() { return true }

    is_listed = word.follows_joiner or (words.get(at + 1)?.follows_joiner else false)
    follows_stray = words.get(at - 1) is some(before)
      and not before.text[0].is_digit()
      and not episode_words.has(before.text)
      and not words.any(own => own.text == before.text and @matched.has(own.position))
    if not word.is_time and (is_listed or not follows_stray) { return true }
  }

  false
}

// "Storm Warning" isn't "The Storm" if another title explains both of its words.
fn without_outdone(fits: [Fit]) -> List<Fit> {
  distinct = Set.of(fits.map(fit => fit.positions())).map(positions => Set.of(positions))
  fits.filter(
    fit => not distinct.any(other => other.size > fit.matched.size and other.has_all(fit.matched))
  )
}
