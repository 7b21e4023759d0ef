// Looks recordings up by their episodes and by their names: former, present and planned. Those are
// the same however far an earlier run has got.
part of subtitles

// A name of the recording at position `owner`.
data Alias { file: File, owner: Size }

// `top_name` is the name of the folder that's being shelved.
pub type Owners {
  recordings: [Recording],
  top_name: Text,
  aliases: List<Alias>,
  by_stem: Map<Text, Size>,
  // in any folder, with the season that it gives
  by_name: Map<Text, List<(Size, Number?)>>,
  by_folder: Map<Text, Set<Size>>,
  by_span: Map<Span, Size>,
}
  claim every alias in @aliases { alias.owner < @recordings.size }
  claim indexes_stems(@by_stem, @aliases)
  claim indexes_names(@by_name, @aliases)
  claim indexes_folders(@by_folder, @aliases)
  claim indexes_spans(@by_span, @recordings)

spec fn has_key(aliases: [Alias], at: Int, key: Str) -> Bool {
  any alias in aliases {
    alias.owner == at and stem_key(alias.file.folder, alias.file.stem) == key
  }
}

spec fn has_stem(aliases: [Alias], at: Int, key: Str) -> Bool {
  any alias in aliases { alias.owner == at and path_key(alias.file.stem) == key }
}

spec fn has_folder(aliases: [Alias], at: Int, folder: Str) -> Bool {
  any alias in aliases { alias.owner == at and alias.file.folder == folder }
}

spec fn indexes_stems(index: Map<Text, Size>, aliases: [Alias]) -> Bool {
  (every key, at in index { has_key(aliases, at, key) })
    and (every alias in aliases { index.has(stem_key(alias.file.folder, alias.file.stem)) })
}

spec fn indexes_names(index: Map<Text, List<(Size, Number?)>>, aliases: [Alias]) -> Bool {
  every key, found in index {
    every entry in found { has_stem(aliases, entry.0, key) }
  }
}

spec fn indexes_folders(index: Map<Text, Set<Size>>, aliases: [Alias]) -> Bool {
  (every folder, found in index {
    every at in found { has_folder(aliases, at, folder) }
  })
    and (every alias in aliases {
      index.get(alias.file.folder) is some(found) and found.has(alias.owner)
    })
}

spec fn indexes_spans(index: Map<Span, Size>, recordings: [Recording]) -> Bool {
  every span, at in index { at < recordings.size and recordings[at].span() == span }
}

pub fn Owners.new(recordings: [Recording], history: History, take top_name: Text) -> Owners {
  claim result.recordings == recordings
  claim are_aliases(result.aliases, recordings, history)

  aliases = aliases_of(recordings, history)
  Owners {
    recordings,
    top_name,
    aliases,
    by_stem: index_stems(aliases),
    by_name: index_names(aliases),
    by_folder: index_folders(aliases),
    by_span: index_spans(recordings),
  }
}

// Each is a name that its recording has, had or is about to have, and no present name is missing.
spec fn are_aliases(aliases: [Alias], recordings: [Recording], history: History) -> Bool {
  (every alias in aliases { is_alias(alias, recordings, history) })
    and (every at in 0..recordings.size {
      any alias in aliases { alias.owner == at and alias.file == recordings[at].file }
    })
}

spec fn is_alias(alias: Alias, recordings: [Recording], history: History) -> Bool {
  recordings.get(alias.owner) is some(recording)
    and (alias.file == recording.file
      or alias.file == recording.home
      or history.former_names(recording.file).has(alias.file))
}

// A later name replaces an earlier one. So of two recordings that were once "03.mkv", the newer has
// the subtitles. A present name beats a former one, and of "a.mkv" and "a.mp4", the one that's in
// place has them.
fn aliases_of(recordings: [Recording], history: History) -> List<Alias> {
  claim are_aliases(result, recordings, history)

  present = List.filled_by(recordings.size, at => Alias { file: recordings[at].file, owner: at })
  by_path = Map.of(present, alias => (alias.file.path(), alias.owner))
  var former = List<Alias>()
  for path, _ in history.trails {
    invariant every alias in former { is_alias(alias, recordings, history) }

    owner = by_path.get(path) else continue
    former += history.former_names(recordings[owner].file).map(file => Alias { file, owner })
  }

  planned = present
    .filter(alias => recordings[alias.owner].outcome is :shelve(_))
    .map(alias => Alias { file: recordings[alias.owner].home, owner: alias.owner })
  loose = present.filter(alias => not recordings[alias.owner].is_on_shelf())
  in_place = present.filter(alias => recordings[alias.owner].is_on_shelf())
  prove every at in 0..recordings.size { loose.has(present[at]) or in_place.has(present[at]) }
  former + planned + loose + in_place
}

fn stem_key(folder: Str, stem: Str) -> Text { path_key("{folder}/{stem}") }

fn index_stems(aliases: [Alias]) -> Map<Text, Size> {
  claim indexes_stems(result, aliases)

  var index = Map<Text, Size>()
  for alias in aliases {
    index[stem_key(alias.file.folder, alias.file.stem)] = alias.owner
  }

  index
}

fn index_names(aliases: [Alias]) -> Map<Text, List<(Size, Number?)>> {
  claim indexes_names(result, aliases)

  var index = Map<Text, List<(Size, Number?)>>()
  for alias in aliases {
    invariant indexes_names(index, aliases)

    season = season_of_folder(alias.file.folder)
    index.get_or_insert(path_key(alias.file.stem), []).push((alias.owner, season))
  }

  index
}

fn index_folders(aliases: [Alias]) -> Map<Text, Set<Size>> {
  claim indexes_folders(result, aliases)

  var index = Map<Text, Set<Size>>()
  for done, alias in aliases {
    invariant every folder, found in index {
      every at in found { has_folder(aliases, at, folder) }
    }

    invariant every i in 0..done {
      index.get(aliases[i].file.folder) is some(found) and found.has(aliases[i].owner)
    }

    index.get_or_insert(alias.file.folder, Set()).add(alias.owner)
  }

  index
}

fn index_spans(recordings: [Recording]) -> Map<Span, Size> {
  claim indexes_spans(result, recordings)

  var index = Map<Span, Size>()
  for at, recording in recordings {
    if recording.span() is some(span) { index[span] = at }
  }

  index
}

// The recording with this name in the first of these folders that has one.
fn Owners.named(self, stem: Str, folders: [Text]) -> Size? {
  claim match result {
    some(at) => any folder in folders { has_key(@aliases, at, stem_key(folder, stem)) }
    none => every folder in folders, alias in @aliases {
      stem_key(alias.file.folder, alias.file.stem) != stem_key(folder, stem)
    }
  }

  for folder in folders {
    if @by_stem.get(stem_key(folder, stem)) is some(at) { return at }
  }

  none
}

fn Owners.is_sidelined(self, at: Size) -> Bool { @recordings[at].is_sidelined() }

// Any others there are sidelined. So an extra is never alone in a folder that has a real recording.
spec fn Owners.is_alone_in(self, at: Int, folder: Str) -> Bool {
  has_folder(@aliases, at, folder)
    and (every alias in @aliases {
      alias.file.folder != folder or alias.owner == at or @is_sidelined(alias.owner)
    })
}

// The recordings in a folder. Sidelined ones only count in a folder for extras that has no others.
fn Owners.residents(self, guide: Guide, folder: Str) -> List<Size> {
  claim every at in result { has_folder(@aliases, at, folder) }
  claim every alias in @aliases {
    alias.file.folder != folder or result.has(alias.owner) or @is_sidelined(alias.owner)
  }

  all = @by_folder.get(folder)?.keys() else return []
  real = all.filter(at => not @is_sidelined(at))
  if real.is_empty() and is_for_extras(guide, folder) { all } else { real }
}

fn Owners.only_recording(self, guide: Guide, folder: Str) -> Size? {
  claim if result is some(at) { @is_alone_in(at, folder) }

  all = @residents(guide, folder)
  if all.size == 1 { all[0] } else { none }
}
