// Cuts a subtitle's name into words that keep their spelling.
import unicode
import ./tokens { tokenize }

pub const separators = ascii_set(" ._-,()[]")

// A piece of a name, and the separators before it. The key is in lower case, with no accents.
pub data Segment { gap: Text, text: Text, key: Text }

pub fn segments(stem: Str) -> List<Segment> {
  var all = List<Segment>(), gap_start = 0, start = 0
  for text in stem.split_in(separators) {
    if not text.is_empty() {
      key = tokenize(text).map(token => token.text).join("")
      all.push(Segment { gap: stem[gap_start..start], text, key })
      gap_start = start + text.size
    }

    start += text.size + 1
  }

  all
}

// Cuts "S01E02Farsi" in two after `count` tokens. Returns it whole if it has no more than that.
pub fn Segment.cut_after(self, count: Int) -> List<Segment> {
  for (at, c) in unicode.char_indices(@text) {
    if tokenize(@text[..at + c.utf8_size()]).size > count {
      return segments("{@gap}{@text[..at]} {@text[at..]}")
    }
  }

  [self]
}

pub fn Segment.is_number(self) -> Bool { @key.parse_digits(10) is not none }

pub fn Segment.is_capitalized(self) -> Bool {
  @text.get(0) is some('A'..='Z')
    and @text.bytes[1..].all(byte => byte is not 'A'..='Z' | '0'..='9')
}

// Whether it's written as the ckb of ckb-IQ is.
pub fn Segment.may_be_code(self) -> Bool {
  @text.size is 2 | 3 and @text.bytes.all(byte => byte is 'a'..='z')
}

// Whether it's written as a country or a script is, such as IQ, Arab or the RS@latin of a locale.
pub fn Segment.looks_like_region(self) -> Bool {
  country = @text.cut('@').0
  (country.size == 2 and country.bytes.all(byte => byte is 'A'..='Z'))
    or (@text.size == 4 and @is_capitalized())
}
