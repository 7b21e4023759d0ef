// Finds a season that's named without an episode, as in "Season 2/03.mkv" or "S2 Homecoming".
import ./marked { joins_numbers, season_words, special_words }
import ./span { Number, specials }
import ./tokens { Token, is_glued_at, is_word_at, mark_used, number_at, tokenize }

// Returns none if there are several, as in "Season 1-3". Marks them all as used.
pub fn take_season(edit tokens: [Token]) -> Number? {
  var seasons = List<Number>()
  for at in 0..tokens.size {
    if not is_word_at(tokens, at, season_words) { continue }
    if tokens[at].text == "s" and not is_glued_at(tokens, at + 1) { continue }
    season = number_at(tokens, at + 1) else continue
    seasons.push(season)
    mark_used(edit tokens[at..at + 2])
  }

  if seasons is [only] { only } else { none }
}

pub fn mentions_season(tokens: [Token]) -> Bool {
  tokens.any(token => season_words.has(token.text))
}

pub fn mentions_specials(tokens: [Token]) -> Bool {
  tokens.any(token => not token.is_used and special_words.has(token.text))
}

// The season that the nearest of these nested folders is named after.
pub fn season_of_folder(path: Str) -> Number? {
  for name in reverse path.split('/').list() {
    var tokens = tokenize(name)
    if tokens.size == 1 and mentions_specials(tokens) { return specials }
    season = take_season(edit tokens)
    last = tokens.find_last_where(token => token.is_used) else continue
    is_range = number_at(tokens, last + 1) is not none and joins_numbers(tokens[last + 1].gap)
    return if is_range { none } else { season }
  }

  none
}

expect season_of_folder("Season 1/Show S02 720p/disc 1") == 2
expect season_of_folder("Season 1/Specials") == specials
expect season_of_folder("Season 1-3") is none and season_of_folder("Show S01-S03") is none
expect season_of_folder("Special Branch/Dad's 2") is none
