// Finds the language marks in a subtitle's name, such as en, pt-BR, French and forced.
import text_search
import ./quotes { shares_pair }
import ./segments { Segment, segments }
import ./technical { is_technical }
import ./tokens { tokenize }
import ./vocabulary { is_noise }

// All of ISO 639-1, and the three-letter codes and the names of the languages most often subtitled.
const languages: Set<Text> = Set.of(
  """
    aa ab ae af ak am an ar as av ay az ba be bg bi bm bn bo br bs ca ce ch co cr cs cu cv cy da de
    dv dz ee el en eo es et eu fa ff fi fj fo fr fy ga gd gl gn gu gv ha he hi ho hr ht hu hy hz ia
    id ie ig ii ik io is it iu ja jv ka kg ki kj kk kl km kn ko kr ks ku kv kw ky la lb lg li ln lo
    lt lu lv mg mh mi mk ml mn mr ms mt my na nb nd ne ng nl nn no nr nv ny oc oj om or os pa pi pl
    ps pt qu rm rn ro ru rw sa sc sd se sg si sk sl sm sn so sq sr ss st su sv sw ta te tg th ti tk
    tl tn to tr ts tt tw ty ug uk ur uz ve vi vo wa wo xh yi yo za zh zu
    afr alb ara baq ben bos bul cat ces chi chs cht cym cze dan deu dut ell eng est eus fas fil fin
    fra fre ger gla gle glg gre heb hin hrv hun ice ind isl ita jpn kor lav lit mkd msa nld nno
    nob nor per pob pol por ron rum rus slk slo slv spa sqi srp swe tam tel tha tur ukr urd vie wel
    yue zho
    afrikaans albanian arabic basque bengali bosnian brazilian bulgarian cantonese catalan cestina
    chinese croatian cymraeg czech danish dansk deutsch dutch english espanol estonian finnish
    francais french gaelic galician german greek hebrew hindi hungarian icelandic indonesian irish
    italian italiano japanese korean latvian lithuanian magyar malay mandarin nederlands norsk
    norwegian persian polish polski portugues portuguese romanian russian serbian slovak slovenian
    spanish suomi svenska swedish tamil thai turkce turkish ukrainian urdu vietnamese welsh
    русский 中文 日本語
    """.words()
    .map(word => text_search.fold(word))
)

const flags: [Str] = ["cc", "commentary", "default", "forced", "foreign", "sdh"]

const scripts: [Str] = ["cyrl", "hans", "hant", "latn"]

// Words that begin or end a language's name, as in Low German, and are likely to be in a title too.
const qualifiers: [Str] = [
  "american", "ancient", "canadian", "central", "east", "eastern", "european", "high", "latin",
  "low", "lower", "middle", "modern", "north", "northern", "old", "simplified", "south", "southern",
  "swiss", "traditional", "upper", "west", "western",
]

fn is_language(word: Str) -> Bool { languages.has(word) }

pub fn is_mark(word: Str) -> Bool { is_language(word) or flags.has(word) }

// True of the Low in "Low German" and of the Traditional in "Chinese Traditional".
pub fn qualifies_language(word: Str, neighbor: Str) -> Bool {
  qualifiers.has(word) and neighbor.size > 3 and is_language(neighbor)
}

// "4.mar.srt" may be in Marathi, and "4.may.srt" in Malay, though they can be read as dates.
pub fn is_code_or_month(word: Str) -> Bool { word is "mar" | "may" }

pub fn has_language(text: Str) -> Bool { segments(text).any(segment => is_language(segment.key)) }

// Leaves out the 419 of es-419 and the like, which would be read as part of the episode.
pub fn without_regions(stem: Str) -> Text {
  all = segments(stem)
  var kept = ""
  for at, segment in all {
    if not is_region(all, at) { kept.add("{segment.gap}{segment.text}") }
  }

  kept
}

// Whether this is nothing but known marks, as ".en.forced" is.
pub fn is_only_marks(text: Str) -> Bool {
  all = segments(text)
  for at, segment in all {
    if not is_mark(segment.key) and not is_region(all, at) { return false }
  }

  true
}

// Returns the marks in a name, spelled and ordered as they were, with a dot before each. Its first
// `told` tokens, counted without regions, reach to the end of what tells the series or the episode.
// Among those it looks for marks, and after them it keeps every word that isn't technical.
// `phrases` are the series' names and the episode's title, whose words may only look like marks.
// When in doubt it keeps a word, since an extra mark does less harm than a lost one.
pub fn marks_in(stem: Str, phrases: [Text] = [], told: Int = 0) -> Text {
  (all, told_end) = segments_after(stem, told)
  quoted = phrases.map(phrase => segments(phrase).map(segment => segment.key))
  is_recognized = recognize(all, quoted)
  var tail = told_end
  while tail > 0 and may_qualify_language(all, tail - 1) { tail -= 1 }

  var marks = "", follows_mark = false
  for at, segment in all {
    is_in_tag = follows_mark and continues_tag(all, at)
    is_attached = is_in_tag or (follows_mark and is_short_number(all, at))
    is_kept = is_recognized[at]
      or (at >= tail
        and not is_quoted(all, at, quoted)
        and (is_attached or not is_technical(all, at)))
    if is_kept {
      marks.add("{if is_in_tag { segment.gap[..] } else { "." }}{segment.text}")
    }

    follows_mark = is_kept
  }

  marks
}

// Returns a name's segments, and how many of them its first `count` tokens fill.
fn segments_after(stem: Str, count: Int) -> (List<Segment>, Size) {
  all = segments(stem)
  var left = count
  for at, segment in all {
    if left <= 0 { return (all, at) }
    if is_region(all, at) { continue }
    size = tokenize(segment.text).size
    if size > left {
      return (all[..at] + segment.cut_after(left) + all[at + 1..], at + 1)
    }

    left -= size
  }

  (all, all.size)
}

// Says which segments are marks wherever the episode's part of the name ends. Those are the known
// ones, and any others that end the name after dots or in brackets.
fn recognize(all: [Segment], quoted: [List<Text>]) -> List<Bool> {
  var found = List.filled(all.size, false), is_at_end = true
  for at, segment in reverse all {
    if is_quoted(all, at, quoted) {
      is_at_end = false
    } else if is_mark(segment.key)
        or (is_region(all, at) and not is_quoted(all, at - 1, quoted))
        or (is_at_end and may_be_unlisted_mark(segment, quoted)) {
      found[at] = true
    } else if not is_noise(segment.key) {
      is_at_end = false
    }
  }

  found
}

// True of the Low in "S01E02 Low Saxon", though it may be a piece of that episode's title.
fn may_qualify_language(all: [Segment], at: Size) -> Bool {
  is_before_word = at + 1 < all.size and all[at + 1].key.size > 3 and not is_technical(all, at + 1)
  is_after_language = at > 0 and is_language(all[at - 1].key)
  qualifiers.has(all[at].key) and (is_before_word or is_after_language)
}

// True of the 2 in "Part 2" and "English 2", but not of a date's numbers or of 5.1.
fn is_short_number(all: [Segment], at: Size) -> Bool {
  all[at].is_number() and all[at].key.size <= 2 and not (all.get(at + 1)?.is_number() else false)
}

// Whether a word is part of the mark before it, as in Serbo-Croatian, de-CH-1901 and ckb_IQ. A flag
// is a mark of its own, since that's how players look for it.
fn continues_tag(all: [Segment], at: Size) -> Bool {
  if is_region(all, at) { return true }
  (before, word) = (all[at - 1], all[at])
  if flags.has(before.key) or flags.has(word.key) { return false }
  match word.gap {
    "-" => not is_technical(all, at)
      or (if word.is_number() { word.key.size >= 3 } else { word.key.size <= 2 })
    "_" => word.looks_like_region() and (before.may_be_code() or before.looks_like_region())
    else => false
  }
}

// Returns what follows the first `end` bytes of a name. If those end inside a tag, as "1x02.pt"
// does in "1x02.pt-BR", that includes the whole tag.
pub fn rest_with_tag(stem: Str, end: Size, phrases: [Text]) -> Str {
  all = segments(stem)
  quoted = phrases.map(phrase => segments(phrase).map(segment => segment.key))
  var at = segments(stem[..end]).size, start = end
  while 0 < at < all.size and is_written_as_region(all, at) and not is_quoted(all, at - 1, quoted) {
    at -= 1
    start -= all[at].gap.size + all[at].text.size
  }

  stem[start..]
}

fn is_written_as_region(all: [Segment], at: Size) -> Bool {
  follows_code = all[at].gap == "-" and all[at - 1].may_be_code() and all[at - 1].gap != "-"
  (all[at].looks_like_region() or all[at].key == "419") and (is_region(all, at) or follows_code)
}

// True of both words of "Let It", and of a name's first word if that's all of a phrase.
fn is_quoted(all: [Segment], at: Size, phrases: [List<Text>]) -> Bool {
  key = all[at].key
  for phrase in phrases {
    if at == 0 and phrase == [key] and (all[0].gap.is_empty() or not is_mark(key)) { return true }
    if shares_pair(phrase, all.get(at - 1)?.key, key, all.get(at + 1)?.key) { return true }
  }

  false
}

fn may_be_unlisted_mark(segment: Segment, phrases: [List<Text>]) -> Bool {
  (segment.gap == "." or segment.opens_brackets())
    and not segment.key.is_empty()
    and not segment.key.bytes.any(byte => byte.is_digit())
    and not is_noise(segment.key)
    and not phrases.any(phrase => phrase.has(segment.key) or phrase.join("") == segment.key)
}

// True of the BR in pt-BR, and of both Hans and CN in zh-Hans-CN.
fn is_region(all: [Segment], at: Size) -> Bool {
  if at == 0 or all[at].gap is not "-" | "_" { return false }
  (before, key) = (all[at - 1].key, all[at].key)
  is_country = key == "419" or (key.size == 2 and key.bytes.all(byte => byte.is_letter()))
  if scripts.has(before) { return is_country and is_region(all, at - 1) }
  before.size <= 3 and is_language(before) and (is_country or scripts.has(key))
}
