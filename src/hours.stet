// Tells a time of day that has no date before it from an episode's number.
import ./tokens { Token, is_word_at, number_at }

// True of all the digits in "9 pm", "9.30 pm" and "21:30".
pub fn is_in_time(tokens: [Token], at: Int) -> Bool {
  is_half_of_day_at(tokens, at + 1) or is_minutes_at(tokens, at) or is_minutes_at(tokens, at + 1)
}

fn is_minutes_at(tokens: [Token], at: Int) -> Bool {
  token = tokens.get(at) else return false
  token.text.size == 2
    and number_at(tokens, at) is not none
    and number_at(tokens, at - 1) is not none
    and (token.gap == ":" or (token.gap == "." and is_half_of_day_at(tokens, at + 1)))
}

// After a dot, "am" may be a language.
fn is_half_of_day_at(tokens: [Token], at: Int) -> Bool {
  (is_word_at(tokens, at, ["pm"]) and tokens[at].gap.size <= 1)
    or (is_word_at(tokens, at, ["am"]) and tokens[at].gap is "" | " ")
}
