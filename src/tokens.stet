// Cuts a name or a title into runs of letters and runs of digits.
import text_search
import unicode
import ./span { Number, parse_number }

// Letters or digits, in lower case and without accents.
pub type Spelling = Text where it.size > 0

pub data Token {
  text: Spelling,
  gap: Text,                // the punctuation and spaces before it
  is_glued: Bool,           // true if it touches the token before it, as 01 does in S01
  has_lower_case: Bool,     // as it was written
  is_used: Bool = false,    // true once it's been read as a date, a number or the series' name
  is_remark: Bool = false,  // true if it was used as part of a remark, such as BBC 2 or WEB-DL
}

pub fn Token.is_digits(self) -> Bool { @text[0].is_digit() }

// Returns none once it's used, so that the same digits aren't read as two things.
pub fn Token.number(self) -> Number? {
  if @is_used { none } else { parse_number(@text) }
}

// `was_in_brackets` says whether the token before it was.
pub fn Token.is_in_brackets(self, was_in_brackets: Bool) -> Bool {
  bracket = @gap.bytes.last_where(byte => byte is '(' | '[' | ')' | ']') else return was_in_brackets
  bracket is '(' | '['
}

pub fn tokenize(name: Str) -> List<Token> {
  var tokens = List<Token>(), gap = "", run = ""
  composed = unicode.nfkc(name)
  for c in composed.chars {
    if c is '\'' | '’' { continue }  // People type both "Keeper's" and "Keepers".
    is_in_word = c.is_digit() or unicode.is_letter(c)
    if not run.is_empty() and (not is_in_word or starts_new_token(run, c)) {
      push_token(edit tokens, edit gap, replace(edit run, ""))
    }

    if is_in_word { run.push_char(c) } else { gap.push_char(c) }
  }

  if not run.is_empty() { push_token(edit tokens, edit gap, run) }
  tokens
}

// Some letters fold to nothing, as the stroke that stretches Arabic does. Alone, they're a gap.
fn push_token(edit tokens: List<Token>, edit gap: Text, run: Str) {
  text = Spelling.of(text_search.fold(run)) else {
    gap.add(run)
    return
  }

  is_glued = gap.is_empty() and not tokens.is_empty()
  has_lower_case = run.bytes.any(byte => byte is 'a'..='z')
  tokens.push(Token { text, gap: replace(edit gap, ""), is_glued, has_lower_case })
}

// A capital starts a new word in "LowTide", but not in "McCoy" or "MacLeod".
fn starts_new_token(run: Str, next: Char) -> Bool {
  var rest = run
  last = rest.next_back() else return false
  last.is_digit() != next.is_digit()
    or (unicode.is_lower(last) and unicode.is_upper(next) and run.size >= 3 and run != "Mac")
}

// Whether there's an unused token at this position, and it's one of these words.
pub fn is_word_at(tokens: [Token], at: Int, words: [Str]) -> Bool {
  tokens.get(at) is some(token) and not token.is_used and words.has(token.text)
}

pub fn number_at(tokens: [Token], at: Int) -> Number? { (try tokens.get(at)).number() }

pub fn is_glued_at(tokens: [Token], at: Int) -> Bool { tokens.get(at)?.is_glued else false }

// Returns how many of the first tokens spell exactly this.
pub fn count_spelling(tokens: [Token], spelling: Str) -> Size? {
  var rest = spelling
  for at, token in tokens {
    rest = try rest.strip_prefix(token.text)
    if rest.is_empty() { return at + 1 }
  }

  none
}

pub fn mark_used(edit tokens: [Token]) {
  for edit token in tokens { token.is_used = true }
}

fn texts(name: Str) -> Text { tokenize(name).map(token => token.text).join(" ") }

expect texts("HarbourLights.S01E02_[x264]") == "harbour lights s 01 e 02 x 264"
expect texts("McCoy’s Cafe\u{301} – Ｎｏ１") == "mccoys cafe no 1"

expect tokenize("a - 1b").map(token => (token.gap, token.is_glued))
  == [("", false), (" - ", false), ("", true)]
