// Finds the series' own name in a file's name.
import ./guide { Guide }
import ./tokens { Token, mark_used, tokenize }

// Marks it as used, so that the 5 of "Babylon 5" isn't taken for an episode. Spaces and punctuation
// don't matter.
pub fn take_series(guide: Guide, edit tokens: [Token]) {
  spelling = tokenize(guide.series).map(token => token.text).join("")

  // A name that's all digits, such as "24", could be an episode or a day anywhere but at the start.
  last_start = if spelling.bytes.all(byte => byte.is_digit()) { 0 } else { tokens.size - 1 }
  for start in 0..=last_start {
    count = count_spelling(tokens[start..], spelling) else continue
    mark_used(edit tokens[start..start + count])
    return
  }
}

// Returns how many of the first tokens spell exactly this.
fn count_spelling(tokens: [Token], spelling: Str) -> Size? {
  var rest = spelling
  for at, token in tokens {
    rest = try rest.strip_prefix(token.text)
    if rest.is_empty() { return at + 1 }
  }

  none
}
