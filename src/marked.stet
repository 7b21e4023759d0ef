// Finds a season and episode that a name spells out, as S01E02, 1x02 and "Special 2" do.
import ./span { Number, Span, specials }
import ./tokens { Token, is_glued_at, is_word_at, mark_used, number_at }

pub const season_words: [Str] = ["s", "season", "series"]
pub const episode_words: [Str] = ["e", "ep", "eps", "episode", "episodes"]
pub const special_words: [Str] = ["sp", "special", "specials"]

// There's no span for a name such as S01E01-E03, whose numbers aren't one episode or a double.
// `start` is the position of its first token, and `end` that of the token after it.
pub data Marked { span: Span?, start: Size, end: Int }

// One episode's numbers, and the position of the token after them.
data Mention { season: Number, episode: Number, end: Int }

type Style = lettered | crossed | special

// Marks the tokens that it reads as used. Titles start at `title_starts`, so the 12 of
// "S01E11 12 Angry Men" needn't be taken for a second episode.
pub fn take_marked(edit tokens: [Token], title_starts: [Size] = []) -> Marked? {
  // The styles are tried in order, so that a title such as "4x4" can't hide S01E02.
  for style in Style.all {
    for start in 0..tokens.size {
      first = mention_at(tokens, start, style) else continue
      var mentions: List<Mention> = [first], last = first
      while continuation(tokens, last, style, title_starts) is some(next) {
        if (next.season, next.episode) != (last.season, last.episode) { mentions.push(next) }
        last = next
      }

      mark_used(edit tokens[start..last.end])
      is_one_season = mentions.all(mention => mention.season == first.season)
      span = Span.of(first.season, mentions.map(mention => mention.episode))
      return Marked { span: if is_one_season { span } else { none }, start, end: last.end }
    }
  }

  none
}

fn mention_at(tokens: [Token], at: Int, style: Style) -> Mention? {
  match style {
    :lettered
        if is_word_at(tokens, at, season_words) and is_word_at(tokens, at + 2, episode_words) => {
      Mention {
        season: try number_at(tokens, at + 1),
        episode: try number_at(tokens, at + 3),
        end: at + 4,
      }
    }
    :crossed if is_cross_at(tokens, at + 1) and is_glued_at(tokens, at + 1) => {
      if tokens[at].text.size > 2 { return none }  // 1920x1080 is a picture's size.
      Mention {
        season: try number_at(tokens, at),
        episode: try number_at(tokens, at + 2),
        end: at + 3,
      }
    }
    :special if is_word_at(tokens, at, special_words) => {
      episode = try number_at(tokens, at + 1)

      // "Special 2019" has a year, and "Special 720p" a picture's size.
      if tokens[at + 1].text.size > 3 or is_glued_at(tokens, at + 2) { return none }
      Mention { season: specials, episode, end: at + 2 }
    }
    else => none
  }
}

fn is_cross_at(tokens: [Token], at: Int) -> Bool {
  is_word_at(tokens, at, ["x"]) and is_glued_at(tokens, at + 1)
}

// Reads a further episode, as in S01E01E02, S01E01-02, 1x01x02 or "1x01 and 1x02".
fn continuation(tokens: [Token], last: Mention, style: Style, title_starts: [Size]) -> Mention? {
  has_conjunction = is_word_at(tokens, last.end, ["and", "to"]) and tokens[last.end].gap.size <= 1
  at = if has_conjunction { last.end + 1 } else { last.end }
  if mention_at(tokens, at, style) is some(repeated) { return repeated }

  token = try tokens.get(at)
  is_joined = has_conjunction or joins_numbers(token.gap)
  has_prefix = is_word_at(tokens, at, ["e"])
    or (is_word_at(tokens, at, episode_words) and (is_joined or token.is_glued))
    or (style == :crossed and token.is_glued and is_cross_at(tokens, at))
  if has_prefix {
    return Mention { ..last, episode: try number_at(tokens, at + 1), end: at + 2 }
  }

  episode = try token.number()
  if is_glued_at(tokens, at + 1) { return none }  // S01E02-720p
  follows_on = episode == last.episode + 1
    and token.gap.size == 1
    and token.text.size == tokens[at - 1].text.size
    and not title_starts.any(start => start == at)
  if is_joined or follows_on { Mention { ..last, episode, end: at + 1 } } else { none }
}

// A dash with spaces around it doesn't count, since that's what comes before a title.
pub fn joins_numbers(gap: Str) -> Bool {
  gap is "-" | "–" | "," or gap.trim_chars(ascii_set(" ._")) is "&" | "+"
}
