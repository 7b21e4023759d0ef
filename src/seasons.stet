// Finds a season that's named without an episode, as in "Season 2/03.mkv" or "S2 Homecoming".
import ./marked { foreign_season_words, joins_numbers, season_words, special_words }
import ./span { Number, specials }
import ./tokens { Token, is_glued_at, is_word_at, mark_used, number_at, tokenize }

const cardinals: [Str] = [
  "one", "two", "three", "four", "five", "six", "seven", "eight", "nine", "ten", "eleven", "twelve",
  "thirteen", "fourteen", "fifteen", "sixteen", "seventeen", "eighteen", "nineteen", "twenty",
]

const numerals: [Str] = [
  "i", "ii", "iii", "iv", "v", "vi", "vii", "viii", "ix", "x", "xi", "xii", "xiii", "xiv", "xv",
  "xvi", "xvii", "xviii", "xix", "xx",
]

const ordinals: [Str] = [
  "first", "second", "third", "fourth", "fifth", "sixth", "seventh", "eighth", "ninth", "tenth",
  "eleventh", "twelfth", "thirteenth", "fourteenth", "fifteenth", "sixteenth", "seventeenth",
  "eighteenth", "nineteenth", "twentieth",
]

// A season, and the tokens that name it.
data Naming { season: Number, start: Int, end: Int }

// Returns none if there are several, as in "Season 1-3". Marks them all as used.
pub fn take_season(edit tokens: [Token]) -> Number? {
  var seasons = List<Number>()
  for at in 0..tokens.size {
    naming = naming_at(tokens, at) else continue
    seasons.push(naming.season)
    mark_used(edit tokens[naming.start..naming.end])
  }

  if seasons is [only] { only } else { none }
}

// Reads S2, "Season Two", "Series II", "2nd Season", "Second Series" or "Staffel 2", by its word
// for a season.
fn naming_at(tokens: [Token], at: Int) -> Naming? {
  if is_word_at(tokens, at, foreign_season_words) {
    return Naming { season: try number_at(tokens, at + 1), start: at, end: at + 2 }
  }

  if not is_word_at(tokens, at, season_words) { return none }
  if tokens[at].text == "s" {
    if not is_glued_at(tokens, at + 1) { return none }
    return Naming { season: try number_at(tokens, at + 1), start: at, end: at + 2 }
  }

  if is_word_at(tokens, at - 1, ["st", "nd", "rd", "th"]) and number_at(tokens, at - 2) is some(n) {
    return Naming { season: n, start: at - 2, end: at + 1 }
  }

  // "Split Second Season 1" is season 1, but "Second Season - 01" is season 2.
  after = count_at(tokens, at + 1)
  is_counted = after is not none and tokens[at + 1].gap.size <= 1
  if not is_counted and place_among(tokens, at - 1, ordinals) is some(season) {
    return Naming { season, start: at - 1, end: at + 1 }
  }

  Naming { season: try after, start: at, end: at + 2 }
}

// Reads 2, Two or II, but not the x of x264.
fn count_at(tokens: [Token], at: Int) -> Number? {
  if number_at(tokens, at) is some(number) { return number }
  if is_glued_at(tokens, at + 1) { return none }
  place_among(tokens, at, cardinals) else place_among(tokens, at, numerals)
}

// Counts from 1.
fn place_among(tokens: [Token], at: Int, words: [Str]) -> Number? {
  Number.of(1 + try words.find_where(word => is_word_at(tokens, at, [word])))
}

pub fn mentions_season(tokens: [Token]) -> Bool {
  tokens.any(token => season_words.has(token.text) or foreign_season_words.has(token.text))
}

pub fn mentions_specials(tokens: [Token]) -> Bool {
  tokens.any(token => not token.is_used and special_words.has(token.text))
}

// The season that the nearest of these nested folders is named after.
pub fn season_of_folder(path: Str) -> Number? {
  for name in reverse path.split('/').list() {
    var tokens = tokenize(name)
    if holds_only_specials(tokens) { return specials }
    season = take_season(edit tokens)
    last = tokens.find_last_where(token => token.is_used) else continue
    is_range = count_at(tokens, last + 1) is not none and joins_numbers(tokens[last + 1].gap)
    return if is_range { none } else { season }
  }

  none
}

// True of "Christmas Specials", but not of "Special Branch" or "Season 2 + Specials".
fn holds_only_specials(name: [Token]) -> Bool {
  for at, token in name {
    is_plural = token.text == "specials"
      or (token.text == "special" and is_word_at(name, at + 1, ["episodes"]))
    is_added = token.gap.bytes.any(byte => byte is '&' | '+' | ',')
      or is_word_at(name, at - 1, ["and", "inc", "incl", "including", "plus", "with"])
    if is_plural and not is_added { return true }
  }

  name.size == 1 and mentions_specials(name)
}

expect season_of_folder("Season 1/Show S02 720p/disc 1") == 2
expect season_of_folder("Season 1/Specials") == specials
expect season_of_folder("Season 1-3") is none and season_of_folder("Show S01-S03") is none
expect season_of_folder("Special Branch/Dad's 2") is none
