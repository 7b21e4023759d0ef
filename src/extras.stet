// Tells samples, trailers and bonus material from episodes.
import ./file_names { File, split_path }
import ./guide { Guide }
import ./quotes { shares_pair }
import ./readings { read_name }
import ./series { series_names }
import ./span { specials }
import ./verdict { Verdict }
import ./words { title_words }

// A special may be kept in a folder of bonus material, but not among clips.
const bonus_folders: [Str] = ["bonus", "extras", "featurettes"]
const clip_folders: [Str] = ["sample", "samples", "trailers"]

const clip_words: [Str] = ["sample", "trailer"]

pub fn is_extra(guide: Guide, recording: File, verdict: Verdict) -> Bool {
  is_special = verdict is :sure(span) and span.season == specials
  is_clip_name(guide, recording.stem)
    or extras_folders(guide, recording.folder).any(name => clip_folders.has(name) or not is_special)
}

// True of Extras/S01E02 and of "S01E02 trailer", but not of an episode's folder with a sample in
// it.
pub fn is_for_extras(guide: Guide, folder: Str) -> Bool {
  not extras_folders(guide, folder).is_empty() or is_clip_name(guide, split_path(folder).1)
}

// The names on this path that mark extras. A series called Extras may have one folder of its own.
fn extras_folders(guide: Guide, folder: Str) -> List<Text> {
  var names = folder.split('/').map(name => name.lower_ascii())
  names.retain(name => bonus_folders.has(name) or clip_folders.has(name))
  own = names.find_where(name => series_names(guide).any(series => series.lower_ascii() == name))
  if own is some(at) { _ = names.remove(at) }
  names
}

// Whether a name has the word sample or trailer, other than in the series' name or a title.
pub fn is_clip_name(guide: Guide, stem: Str) -> Bool {
  lower = stem.lower_ascii()
  if not clip_words.any(clip => lower.contains(clip)) { return false }  // This is much quicker.

  words = title_words(stem)
  clip_words.any(clip => words.has(clip) and has_unquoted(guide, stem, words, clip))
}

// A word is quoted from a phrase if it has a neighbor from there too. If it's all of the series'
// name, or all the title of a best reading, each of those accounts for it once.
fn has_unquoted(guide: Guide, stem: Str, words: [Text], word: Str) -> Bool {
  series = series_names(guide).map(name => title_words(name))
  titles = guide.titles.with_word(word)
  phrases = series + titles.map(((_, title)) => title)
  var loose = 0
  for at, other in words {
    if other != word { continue }
    (before, after) = (words.get(at - 1), words.get(at + 1))
    if not phrases.any(phrase => shares_pair(phrase, before, word, after)) { loose += 1 }
  }

  is_series = series.any(name => name is [only] and only == word)
  is_title = titles.any(((span, title)) => title.size == 1 and read_name(guide, stem).favors(span))
  loose > [is_series, is_title].count(is_it => is_it)
}
