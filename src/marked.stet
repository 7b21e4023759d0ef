// Finds a season and episode that a name spells out, as S01E02, 1x02 and "Special 2" do.
import ./hours { is_in_time }
import ./quotes { Quote, is_in_title }
import ./span { Number, Span, specials }
import ./tokens { Token, is_glued_at, is_word_at, mark_used, number_at }

pub const season_words: [Str] = ["s", "season", "series"]
pub const episode_words: [Str] = ["e", "ep", "eps", "episode", "episodes"]
pub const special_words: [Str] = ["sp", "special", "specials"]

// These only name a season before digits. They're spelled as tokens are, so Säsong is sasong.
pub const foreign_season_words: [Str] = [
  "saeson", "saison", "sasong", "seizoen", "sesong", "sezon", "staffel", "stagione", "temporada",
]

// There's no span for a name such as S01E01-E03, whose numbers aren't one episode or a double.
// `start` is the position of its first token, and `end` that of the token after it.
pub data Marked { span: Span?, start: Size, end: Int }

// One episode's numbers, and the position of the token after them.
data Mention { season: Number, episode: Number, end: Int }

type Style = lettered | crossed | special

// Marks the tokens that it reads as used. A number in one of the name's `titles`, as in
// "S01E11 12 Angry Men", is only a further episode if it's plainly joined to the one before.
pub fn take_marked(edit tokens: [Token], titles: [Quote] = []) -> Marked? {
  // The styles are tried in order, so that a title such as "4x4" can't hide S01E02.
  for style in Style.all {
    for start in 0..tokens.size {
      first = mention_at(tokens, start, style) else continue
      var episodes = Set.of([(first.season, first.episode)]), last = first
      mark_used(edit tokens[start..first.end])
      while next_mention(tokens, last, style, titles) is some((from, next)) {
        mark_used(edit tokens[from..next.end])
        episodes.add((next.season, next.episode))
        last = next
      }

      is_one_season = episodes.all(((season, _)) => season == first.season)
      span = Span.of(first.season, episodes.map(((_, episode)) => episode))
      return Marked { span: if is_one_season { span } else { none }, start, end: last.end }
    }
  }

  none
}

// Returns where it starts too, since words may come between, as in "1x01 Arrival & 1x02 Low Tide".
fn next_mention(tokens: [Token], last: Mention, style: Style, titles: [Quote]) -> (Int, Mention)? {
  if continuation(tokens, last, style, titles) is some(next) { return (last.end, next) }
  var is_in_brackets = false  // as "(aired as 1x03)" is
  for at in last.end..tokens.size {
    is_in_brackets = tokens[at].is_in_brackets(is_in_brackets)
    if is_in_brackets { continue }
    next = mention_at(tokens, at, style) else continue
    may_be_shape =  // as 4x3 and 16x9 are
      style == :crossed and next.season != last.season and tokens[next.end - 1].text.size == 1
    if not may_be_shape and not is_in_title(titles, at) { return (at, next) }
  }

  none
}

fn mention_at(tokens: [Token], at: Int, style: Style) -> Mention? {
  match style {
    :lettered
        if (is_word_at(tokens, at, season_words) or is_word_at(tokens, at, foreign_season_words))
          and is_word_at(tokens, at + 2, episode_words) => {
      Mention {
        season: try number_at(tokens, at + 1),
        episode: try number_at(tokens, at + 3),
        end: at + 4,
      }
    }
    :crossed if after_cross(tokens, at + 1) is some(after) => {
      if tokens[at].text.size > 2 { return none }  // 1920x1080 is a picture's size.
      Mention {
        season: try number_at(tokens, at),
        episode: try number_at(tokens, after),
        end: after + 1,
      }
    }
    :special if is_word_at(tokens, at, special_words) => {
      episode = try number_at(tokens, at + 1)

      // "Special 2019" has a year, and "Special 720p" a picture's size.
      if tokens[at + 1].text.size > 3 or is_glued_at(tokens, at + 2) { return none }
      Mention { season: specials, episode, end: at + 2 }
    }
    else => none
  }
}

// Returns the position after the cross of 1x02, 1×02 or 1 x 02, if there's one here.
pub fn after_cross(tokens: [Token], at: Int) -> Int? {
  token = try tokens.get(at)
  if token.gap.trim() == "×" { return at }
  if not is_word_at(tokens, at, ["x"]) { return none }
  next = try tokens.get(at + 1)
  is_spaced = token.gap == " " and next.gap == " " and next.text.size == 2
  if (token.is_glued and next.is_glued) or is_spaced { at + 1 } else { none }
}

// Reads a further episode, as in S01E01E02, S01E01-02, 1x01x02 or "1x01 and 1x02".
fn continuation(tokens: [Token], last: Mention, style: Style, titles: [Quote]) -> Mention? {
  has_conjunction = is_word_at(tokens, last.end, ["and", "to", "thru", "through"])
    and tokens[last.end].gap.trim_prefix(",").size <= 1
  at = if has_conjunction { last.end + 1 } else { last.end }
  if mention_at(tokens, at, style) is some(repeated) { return repeated }

  if style == :crossed and after_cross(tokens, at) is some(after) {
    return Mention { ..last, episode: try number_at(tokens, after), end: after + 1 }
  }

  token = try tokens.get(at)
  is_joined = has_conjunction or joins_numbers(token.gap)
  has_prefix = is_word_at(tokens, at, ["e"])
    or (is_word_at(tokens, at, episode_words) and (is_joined or token.is_glued))
  if has_prefix {
    return Mention { ..last, episode: try number_at(tokens, at + 1), end: at + 2 }
  }

  episode = try token.number()
  if is_glued_at(tokens, at + 1) { return none }  // S01E02-720p
  extra_digits = token.text.size - tokens[at - 1].text.size
  follows_on = episode == last.episode + 1 and token.gap.size == 1 and extra_digits == 0
  is_listed = extra_digits is 0 | 1
    and (token.gap.trim() == "," or (token.gap == " - " and says_episodes(tokens[..at])))
  is_explained = is_in_title(titles, at) or is_in_time(tokens, at)
  is_further = is_joined or ((follows_on or is_listed) and not is_explained)
  if is_further { Mention { ..last, episode, end: at + 1 } } else { none }
}

fn says_episodes(tokens: [Token]) -> Bool { tokens.any(token => token.text is "episodes" | "eps") }

// A dash with spaces around it doesn't count, since that's what comes before a title.
pub fn joins_numbers(gap: Str) -> Bool {
  gap is "-" | "–" | "—" | "~" | ".." | "," or gap.trim_chars(ascii_set(" ._")) is "&" | "+"
}
