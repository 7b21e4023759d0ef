// Finds the series' own name in a file's name.
import ./guide { Guide }
import ./tokens { Token, count_spelling, mark_used, tokenize }
import ./vocabulary { is_noise }
import ./words { title_words }

// Marks it as used, so that the 5 of "Babylon 5" isn't taken for an episode. Spaces and punctuation
// don't matter. Returns the position of the token after it, if it was there.
pub fn take_series(guide: Guide, edit tokens: [Token]) -> Int? {
  for name in series_names(guide) {
    spelling = tokenize(name).map(token => token.text).join("")

    // A name that's all digits, such as "24", could be an episode or a day anywhere but at the
    // start.
    last_start = if spelling.bytes.all(byte => byte.is_digit()) { 0 } else { tokens.size - 1 }
    for start in 0..=last_start {
      count = count_spelling(tokens[start..], spelling) else continue
      mark_used(edit tokens[start..start + count])
      return start + count
    }
  }

  if tokens.is_empty() or initials(guide) != tokens[0].text { return none }
  mark_used(edit tokens[..1])
  1
}

pub fn series_names(guide: Guide) -> List<Text> { [guide.series] + guide.other_names }

pub fn series_words(guide: Guide) -> List<Text> {
  series_names(guide).flat_map(name => title_words(name))
}

// Returns none if they'd be mistaken for something else, as "ep" would.
pub fn initials(guide: Guide) -> Text? {
  words = tokenize(guide.series).filter(token => not token.is_digits())
  letters = words.map(token => token.text.first_chars(1)).join("")
  if words.size >= 2 and not is_noise(letters) { letters } else { none }
}
