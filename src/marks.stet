// Finds the language marks in a subtitle's name, such as en, pt-BR, French and forced.
import text_search
import ./tokens { tokenize }
import ./words { is_noise }

// All of ISO 639-1, and the three-letter codes and the names of the languages most often subtitled.
const languages: Set<Text> = Set.of(
  """
    aa ab ae af ak am an ar as av ay az ba be bg bi bm bn bo br bs ca ce ch co cr cs cu cv cy da de
    dv dz ee el en eo es et eu fa ff fi fj fo fr fy ga gd gl gn gu gv ha he hi ho hr ht hu hy hz ia
    id ie ig ii ik io is it iu ja jv ka kg ki kj kk kl km kn ko kr ks ku kv kw ky la lb lg li ln lo
    lt lu lv mg mh mi mk ml mn mr ms mt my na nb nd ne ng nl nn no nr nv ny oc oj om or os pa pi pl
    ps pt qu rm rn ro ru rw sa sc sd se sg si sk sl sm sn so sq sr ss st su sv sw ta te tg th ti tk
    tl tn to tr ts tt tw ty ug uk ur uz ve vi vo wa wo xh yi yo za zh zu
    afr alb ara baq ben bos bul cat ces chi chs cht cym cze dan deu dut ell eng est eus fas fil fin
    fra fre ger gla gle glg gre heb hin hrv hun ice ind isl ita jpn kor lav lit mkd msa nld nno
    nob nor per pob pol por ron rum rus slk slo slv spa sqi srp swe tam tel tha tur ukr urd vie wel
    yue zho
    afrikaans albanian arabic basque bengali bosnian brazilian bulgarian cantonese catalan cestina
    chinese croatian cymraeg czech danish dansk deutsch dutch english espanol estonian finnish
    francais french gaelic galician german greek hebrew hindi hungarian icelandic indonesian irish
    italian italiano japanese korean latvian lithuanian magyar malay mandarin nederlands norsk
    norwegian persian polish polski portugues portuguese romanian russian serbian slovak slovenian
    spanish suomi svenska swedish tamil thai turkce turkish ukrainian urdu vietnamese welsh
    русский 中文 日本語
    """.words()
    .map(word => text_search.fold(word))
)

const flags: [Str] = ["cc", "commentary", "default", "forced", "foreign", "sdh"]

const scripts: [Str] = ["cyrl", "hans", "hant", "latn"]

pub const separators = ascii_set(" ._-,()[]")

// A piece of a name, and the separators before it. The key is in lower case, with no accents.
data Segment { gap: Text, text: Text, key: Text }

fn is_language(word: Str) -> Bool { languages.has(word) }

pub fn is_mark(word: Str) -> Bool { is_language(word) or flags.has(word) }

pub fn has_language(text: Str) -> Bool { segments(text).any(segment => is_language(segment.key)) }

// Leaves out the 419 of es-419 and the like, which would be read as part of the episode.
pub fn without_regions(stem: Str) -> Text {
  all = segments(stem)
  var kept = ""
  for at, segment in all {
    if not is_region(all, at) { kept.add("{segment.gap}{segment.text}") }
  }

  kept
}

// Whether this is nothing but known marks, as ".en.forced" is.
pub fn is_only_marks(text: Str) -> Bool {
  all = segments(text)
  for at, segment in all {
    if not is_mark(segment.key) and not is_region(all, at) { return false }
  }

  true
}

// Returns the marks in a name, spelled and ordered as they were, with a dot before each. `phrases`
// are the series' names and the episode's title, whose words may only look like marks. When in
// doubt it keeps a word, since an extra mark does less harm than a lost one.
pub fn marks_in(stem: Str, phrases: [Text]) -> Text {
  all = segments(stem)
  quoted = phrases.map(phrase => segments(phrase).map(segment => segment.key))
  var marks = "", is_at_end = true
  for at, segment in reverse all {
    if is_quoted(all, at, quoted) {
      is_at_end = false
    } else if is_region(all, at) and not is_quoted(all, at - 1, quoted) {
      marks = "{segment.gap}{segment.text}{marks}"
    } else if is_mark(segment.key) or (is_at_end and may_be_unlisted_mark(segment, quoted)) {
      marks = ".{segment.text}{marks}"
    } else if not is_noise(segment.key) {
      is_at_end = false
    }
  }

  marks
}

// True of both words of "Let It", and of a first word that's all of a phrase.
fn is_quoted(all: [Segment], at: Size, phrases: [List<Text>]) -> Bool {
  key = all[at].key
  for phrase in phrases {
    if at == 0 and phrase == [key] { return true }
    for i in 1..phrase.size {
      if phrase[i] == key and all.get(at - 1)?.key == phrase[i - 1] { return true }
      if phrase[i - 1] == key and all.get(at + 1)?.key == phrase[i] { return true }
    }
  }

  false
}

fn may_be_unlisted_mark(segment: Segment, phrases: [List<Text>]) -> Bool {
  (segment.gap == "." or segment.gap.has('(') or segment.gap.has('['))
    and not segment.key.is_empty()
    and not segment.key.bytes.any(byte => byte.is_digit())
    and not is_noise(segment.key)
    and not phrases.any(phrase => phrase.has(segment.key))
}

// True of the BR in pt-BR.
fn is_region(all: [Segment], at: Size) -> Bool {
  language = all.get(at - 1) else return false
  key = all[at].key
  is_country = key.size == 2 and key.bytes.all(byte => byte.is_letter())
  all[at].gap is "-" | "_"
    and language.key.size <= 3
    and is_language(language.key)
    and (is_country or key == "419" or scripts.has(key))
}

fn segments(stem: Str) -> List<Segment> {
  var all = List<Segment>(), gap_start = 0, start = 0
  for text in stem.split_in(separators) {
    if not text.is_empty() {
      key = tokenize(text).map(token => token.text).join("")
      all.push(Segment { gap: stem[gap_start..start], text, key })
      gap_start = start + text.size
    }

    start += text.size + 1
  }

  all
}
