// Finds what a recorder or an encoder says in a name, such as BBC 2, DD5.1, WEB-DL and 10-bit, so
// that none of it is read as a title, a date or an episode's number.
import ./dates { starts_date }
import ./hours { is_in_time }
import ./marked { after_cross, episode_words, joins_numbers }
import ./quotes { Quote, is_in_title }
import ./titles { Titles }
import ./tokens { Token, count_spelling, is_glued_at, is_word_at, mark_used, number_at }
import ./vocabulary {
  channels, codec_letters, codecs, one_part_words, sounds, sources_and_pictures,
}

// The tokens from `start` to the one before `end`.
data Remark { start: Size, end: Int }

const bit_depths: [Str] = ["8", "10", "12", "16", "24"]

const channel_numbers: [Str] = ["one", "two", "three", "four", "five"]

// Marks each one as used. It leaves those that are more likely to be words of a title.
pub fn take_remarks(titles: Titles, edit tokens: [Token], quotes: [Quote] = []) {
  var previous: Remark? = none
  for start in 0..tokens.size {
    if tokens[start].is_used { continue }
    end = after_remark(tokens, start, previous) else continue
    remark = Remark { start, end }
    is_in_word = is_glued_at(tokens, end) and not tokens[end - 1].is_digits()
    if is_in_word or remark.may_be_title(titles, tokens, quotes) { continue }
    mark_used(edit tokens[start..end])
    for edit token in tokens[start..end] { token.is_remark = true }
    previous = remark
  }
}

fn after_remark(tokens: [Token], at: Size, previous: Remark?) -> Int? {
  if is_word_at(tokens, at, channels) { return after_channel(tokens, at) }
  if after_spelling(tokens, at, sounds) is some(end) {
    if after_layout(tokens, end) is some(after) and tokens[end].gap.size <= 2 { return after }
    return if is_own_digit(tokens, end) { after_own_number(tokens, end) } else { end }
  }

  if after_spelling(tokens, at, sources_and_pictures) is some(end) {
    return if is_glued_at(tokens, end) and is_own_digit(tokens, end) { end + 1 } else { end }
  }

  // The 10 of "S01E10 Bit" or "Episode 10 Bit" is an episode's.
  if tokens[at].is_glued or is_word_at(tokens, at - 1, episode_words) { return none }
  after_bit_depth(tokens, at) else after_bare_layout(tokens, at, previous)
}

// Returns the position after the longest of these spellings.
fn after_spelling(tokens: [Token], at: Size, spellings: [Str]) -> Int? {
  ends = spellings.filter_map(spelling => at + try count_spelling(tokens[at..], spelling))
  ends.filter(end => tokens[at + 1..end].all(token => goes_on(token))).max()
}

// A space comes before an episode's number, as in "hl AV 1".
fn goes_on(token: Token) -> Bool {
  not token.is_used and if token.is_digits() { token.gap is "" | "-" } else { token.gap.size <= 1 }
}

// Whether this is a number that belongs to the word before it, and not to a date, a time or 1x02.
fn is_own_number(tokens: [Token], at: Int) -> Bool {
  number_at(tokens, at) is not none
    and tokens[at].gap.size <= 1
    and after_cross(tokens, at + 1) is none
    and ((tokens[at].is_glued and is_digit_at(tokens, at))
      or not (starts_date(tokens, at) or is_in_time(tokens, at)))
}

fn is_own_digit(tokens: [Token], at: Int) -> Bool {
  is_digit_at(tokens, at) and is_own_number(tokens, at)
}

fn is_digit_at(tokens: [Token], at: Int) -> Bool {
  number_at(tokens, at) is not none and tokens[at].text.size == 1
}

// Reads "BBC", "BBC Two", "BBC2", "ITV+1", "Channel 4+1" or "Channel 10".
fn after_channel(tokens: [Token], at: Size) -> Int {
  if is_word_at(tokens, at + 1, channel_numbers) and tokens[at + 1].gap.size <= 1 { return at + 2 }
  has_number =
    is_own_digit(tokens, at + 1) or (tokens[at].text == "channel" and is_own_number(tokens, at + 1))
  if has_number { after_own_number(tokens, at + 1) } else { at + 1 }
}

// "BBC 2.1" may as well be season 2, and "AAC 1-2" a double, so neither leaves its last digit to be
// read alone.
fn after_own_number(tokens: [Token], at: Int) -> Int {
  if not is_digit_at(tokens, at + 1) { return at + 1 }

  gap = tokens[at + 1].gap
  is_pair =
    (gap == "." or joins_numbers(gap)) and not tokens[at].is_glued and is_own_number(tokens, at + 1)
  if is_pair or gap.trim() is "+" | "&" { at + 2 } else { at + 1 }
}

// Reads a layout of loudspeakers, such as 2.0, 5.1ch or 7.1.4.
fn after_layout(tokens: [Token], at: Int) -> Int? {
  is_layout = is_digit_at(tokens, at)
    and is_word_at(tokens, at + 1, ["0", "1"])
    and tokens[at + 1].gap.size == 1
    and after_cross(tokens, at + 2) is none
  if not is_layout { return none }

  has_heights = is_word_at(tokens, at + 2, ["2", "4", "6"])
    and tokens[at + 2].gap == "."
    and is_own_number(tokens, at + 2)
    and not is_glued_at(tokens, at + 3)
  end = if has_heights { at + 3 } else { at + 2 }
  if is_word_at(tokens, end, ["ch"]) { end + 1 } else { end }
}

// With no format's name before it, 5.1 is season 5 unless its place or a "ch" says otherwise.
fn after_bare_layout(tokens: [Token], at: Size, previous: Remark?) -> Int? {
  if not is_digit_at(tokens, at) { return none }
  if is_glued_at(tokens, at + 1) and is_word_at(tokens, at + 1, ["ch"]) { return at + 2 }
  end = try after_layout(tokens, at)
  if tokens[end - 1].text == "ch" { return end }

  is_usual = tokens[at].text + tokens[at + 1].gap + tokens[at + 1].text is "2.0" | "5.1" | "7.1"
  is_placed = (previous is some(last)
      and last.end == at
      and not channels.has(tokens[last.start].text))
    or follows_picture_size(tokens, at)
    or is_word_at(tokens, at - 1, codecs)
    or (is_word_at(tokens, at - 2, one_part_words) and number_at(tokens, at - 1) is not none)
  if is_usual and is_placed and not starts_date(tokens, at) { end } else { none }
}

fn after_bit_depth(tokens: [Token], at: Size) -> Int? {
  is_depth = is_word_at(tokens, at, bit_depths)
    and is_word_at(tokens, at + 1, ["bit", "bits"])
    and tokens[at + 1].gap.size <= 1
  if is_depth { at + 2 } else { none }
}

fn follows_picture_size(tokens: [Token], at: Size) -> Bool {
  is_word_at(tokens, at - 1, ["p", "i"])
    and tokens[at - 1].is_glued
    and number_at(tokens, at - 2) is not none
}

fn Remark.may_be_title(self, titles: Titles, tokens: [Token], quotes: [Quote]) -> Bool {
  // "Web 2.0" may be a title, but "Dark.WEB-DL" isn't Dark Web.
  is_one_word = tokens[@start + 1..@end].all(token => token.gap is "" | "-")
  quoted_ends = [@start, @end - 1].count(at => is_in_title(quotes, at))
  if quoted_ends > (if is_one_word { 1 } else { 0 }) { return true }

  first = tokens[@start]
  with_first = titles.with_word(first.text)
  if first.is_digits() or with_first.is_empty() { return false }

  // As in "The Web" and "Across the Channel 2".
  if tokens.get(@start - 1) is some(before) and (@end == @start + 1 or not is_one_word) {
    is_in_phrase = not before.is_digits() and with_first.any(((_, words)) => words.has(before.text))
    if is_in_phrase or before.text is "the" | "a" | "an" { return true }
  }

  if @end == @start + 1 { return not is_written_as_remark(tokens, @start, quotes) }

  // "Opus 2" may be Opus Part 2.
  texts: List<Text> = tokens[@start..@end].map(token => token.text)
  with_first.any(((_, words)) => words == texts)
}

// True of the last word of "hl 2 WEB", "hl.2.720p.web" and "low.tide.web", and of one before a
// codec.
fn is_written_as_remark(tokens: [Token], at: Size, quotes: [Quote]) -> Bool {
  codec_at = if is_word_at(tokens, at + 1, codec_letters) { at + 2 } else { at + 1 }
  (not tokens[at].has_lower_case and tokens.any(token => token.has_lower_case))
    or follows_picture_size(tokens, at)
    or (tokens[at].gap is " " | "." | "_" and quotes.any(quote => quote.end == at))
    or is_word_at(tokens, codec_at, codecs)
}
