// Picks out the words of a name or a title that are worth comparing.
import ./hours { is_in_time }
import ./marked { joins_numbers }
import ./tokens { Spelling, Token, is_glued_at, is_word_at, tokenize }
import ./vocabulary { channels, codec_letters, is_noise, part_words }

pub data Word {
  text: Spelling,
  position: Size,  // among the name's tokens
  is_aside: Bool,  // true if it may be part of a title, but needs no explanation when it isn't
  // true if something such as "&", "and" or a comma lies between it and the word before
  follows_joiner: Bool,
  is_time: Bool = false,  // as the 9 of "9 pm" is
}

const fillers: [Str] = part_words + ["a", "an", "and", "at", "for", "in", "of", "on", "the", "to"]

const numerals: [(Str, Str)] = [("one", "i"), ("two", "ii"), ("three", "iii"), ("four", "iv")]

pub fn title_words(title: Str) -> List<Text> { words_in(tokenize(title)).map(word => word.text) }

// Returns the words among the tokens that haven't been used.
pub fn words_in(tokens: [Token]) -> List<Word> {
  var words = List<Word>(), is_in_brackets = false, follows_joiner = false
  for position, token in tokens {
    is_in_brackets = token.is_in_brackets(is_in_brackets)
    if is_joiner(token) { follows_joiner = true }
    if token.is_used or fillers.has(token.text) or is_total(tokens, position) { continue }
    if part_number(tokens, position) is some(text) {
      words.push(Word { text, position, is_aside: false, follows_joiner })
    } else {
      is_aside = is_in_brackets or is_aside_at(tokens, position)
      is_time = token.is_digits() and is_in_time(tokens, position)
      words.push(Word { text: token.text, position, is_aside, follows_joiner, is_time })
    }

    follows_joiner = false
  }

  words
}

// Whether this token, or the gap before it, may join the items of a list.
fn is_joiner(token: Token) -> Bool {
  token.text == "and"
    or token.gap.bytes.any(byte => byte is '&' | '+' | ',')
    or (token.is_digits() and joins_numbers(token.gap))
}

// "Part Two", "Pt. II" and "(2)" all have to match, so a part's number is always written in digits.
fn part_number(tokens: [Token], at: Size) -> Spelling? {
  if not is_word_at(tokens, at - 1, part_words) { return none }
  text = tokens[at].text
  if tokens[at].number() is some(number) { return "{number}" }
  "{1 + try numerals.find_where(((word, roman)) => text == word or text == roman)}"
}

// True of the 2 in "1 of 2" and in "Part 1 (2)", which isn't a second part.
fn is_total(tokens: [Token], at: Size) -> Bool {
  before = if is_word_at(tokens, at - 1, ["of"]) {
    at - 2
  } else if tokens[at].gap.ends_with("(") {
    at - 1
  } else {
    return false
  }

  before >= 0
    and tokens[at].is_digits()
    and (tokens[before].is_digits() or part_number(tokens, before) is not none)
}

fn is_aside_at(tokens: [Token], at: Size) -> Bool {
  token = tokens[at]
  touches_digits = (token.is_glued and tokens[at - 1].is_digits())
    or (is_glued_at(tokens, at + 1) and tokens[at + 1].is_digits())
  is_encoders_tag = at == tokens.size - 1
    and at > 0
    and token.gap == "-"
    and (tokens[at - 1].is_remark
      or is_noise(tokens[at - 1].text)
      or is_word_at(tokens, at - 2, codec_letters))
  token.is_digits()
    or is_noise(token.text)
    or (tokens.get(at - 1) is some(before) and channels.has(before.text))
    or (touches_digits and token.text.size <= 2)
    or is_encoders_tag
}

fn needing_explanation(name: Str) -> List<Text> {
  words_in(tokenize(name)).filter(word => not word.is_aside).map(word => word.text)
}

expect title_words("The Wreck, Pt. II") == ["wreck", "2"]
expect title_words("Wreck (1 of 2)") == ["wreck", "1"]
expect needing_explanation("BBC Two - 12 Low Tide (Dad's copy).720p.x264-GRP") == ["low", "tide"]
