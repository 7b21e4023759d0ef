// Cuts a subtitle's name into words that keep their spelling.
import unicode
import ./tokens { tokenize }

pub const separators = ascii_set(" ._-,()[]")

// A piece of a name, and the separators before it. The key is in lower case, with no accents.
pub data Segment { gap: Text, text: Text, key: Text }

pub fn segments(stem: Str) -> List<Segment> {
  var all = List<Segment>(), rest = stem
  loop {
    (gap, after_gap) = unicode.split_prefix_where(rest, c => parts_words(c))
    (text, after) = unicode.split_prefix_where(after_gap, c => not parts_words(c))
    if text.is_empty() { return all }
    all.push(Segment { gap, text, key: tokenize(text).map(token => token.text).join("") })
    rest = after
  }
}

// True of the separators, and of every script's brackets.
fn parts_words(c: Char) -> Bool {
  (u8.of(Int(c)) is some(byte) and separators.has(byte))
    or unicode.category(c) is :open_punctuation | :close_punctuation
}

pub fn Segment.opens_brackets(self) -> Bool {
  @gap.char_list().any(c => unicode.category(c) == :open_punctuation)
}

// Cuts "S01E02Farsi" in two after `count` tokens. Returns it whole if it has no more than that.
pub fn Segment.cut_after(self, count: Int) -> List<Segment> {
  for (at, c) in unicode.char_indices(@text) {
    if tokenize(@text[..at + c.utf8_size()]).size > count {
      return segments("{@gap}{@text[..at]} {@text[at..]}")
    }
  }

  [self]
}

pub fn Segment.is_number(self) -> Bool { @key.parse_digits(10) is not none }

pub fn Segment.is_capitalized(self) -> Bool {
  @text.get(0) is some('A'..='Z')
    and @text.bytes[1..].all(byte => byte is not 'A'..='Z' | '0'..='9')
}

// Whether it's written as the ckb of ckb-IQ is.
pub fn Segment.may_be_code(self) -> Bool {
  @text.size is 2 | 3 and @text.bytes.all(byte => byte is 'a'..='z')
}

// Whether it's written as a country or a script is, such as IQ, Arab or the RS@latin of a locale.
pub fn Segment.looks_like_region(self) -> Bool {
  country = @text.cut('@').0
  (country.size == 2 and country.bytes.all(byte => byte is 'A'..='Z'))
    or (@text.size == 4 and @is_capitalized())
}
