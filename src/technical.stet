// Tells technical words, such as those of 720p.HDTV.x264-GRP, from words that may be a language.
import ./dates { month_named }
import ./marked { foreign_season_words }
import ./segments { Segment }
import ./tokens { tokenize }
import ./vocabulary { codecs, is_noise, possible_marks, units }

pub fn is_technical(all: [Segment], at: Size) -> Bool {
  key = all[at].key
  takes_number = month_named(key) is not none or key == "of" or foreign_season_words.has(key)
  goes_with_number = takes_number and (all.get(at + 1)?.is_number() else false)
  (is_technical_word(key) or goes_with_number or is_group(all, at)) and not starts_tag(all, at)
}

// Numbers and stray punctuation count too, since they're no language.
fn is_technical_word(key: Str) -> Bool {
  if key.is_empty() or is_noise(key) { return not possible_marks.has(key) }
  key.bytes.any(byte => byte.is_digit())
    and tokenize(key).all(
      token => token.is_digits()
        or token.text.size <= 2
        or is_noise(token.text)
        or units.has(token.text)
        or foreign_season_words.has(token.text)
    )
}

// True of the GRP in x264-GRP and in HDTV-GRP, but not of a word that's written as Farsi is.
fn is_group(all: [Segment], at: Size) -> Bool {
  word = all[at]
  if at == 0 or word.gap != "-" or word.is_capitalized() { return false }
  if codecs.has(all[at - 1].key) { return true }

  // In S01E02-720p-FARSI, the hyphens only part the words.
  first = all[..at].find_last_where(segment => segment.gap != "-") else return false
  word.text != word.text.lower_ascii()
    and not all[first].gap.is_empty()
    and all[first..at].all(segment => is_technical_word(segment.key))
}

// True of the first words of ckb-IQ and of x-klingon.
fn starts_tag(all: [Segment], at: Size) -> Bool {
  next = all.get(at + 1) else return false
  next.gap == "-"
    and not is_technical_word(next.key)
    and (all[at].key == "x" or (all[at].may_be_code() and next.looks_like_region()))
}
