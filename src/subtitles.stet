// Finds the recording that each subtitle belongs to, and its language marks.
part owners, pairing_terms

import ./extras { is_clip_name, is_for_extras }
import ./file_names { File, path_key, split_path }
import ./guide { Guide }
import ./history { History }
import ./marks {
  has_language, is_code_or_month, is_only_marks, marks_in, rest_with_tag, without_regions,
}
import ./readings { Context, Readings, read_name, spells_episode }
import ./recordings { Recording }
import ./rests { adds_no_episode }
import ./seasons { season_of_folder }
import ./segments { separators }
import ./series { initials, series_names }
import ./span { Number, Span }
import ./subtitle_folders {
  above_subs_folders, is_language_folder, is_subs, is_subtitle_folder, is_within, mentions_subs,
  outermost_recording_folder, recording_folders, with_folder_marks,
}
import ./tokens { tokenize }
import ./tracks { is_track_number, track_marks }
import ./verdict { Doubt, is_clear, is_tie }

pub type Pairing = follows(recording: Size, marks: Text) | stay(Doubt)

// A subtitle such as 2_English.srt or Farsi.srt in `folder`, which is one episode's own.
data Track { folder: Text, marks: Text }

fn Owners.track(self, guide: Guide, file: File) -> Track? {
  claim if result is some(track) { is_within(file.folder, track.folder) }
  claim if result is some(track)
      and is_track_number(file.stem.cut('_').0)
      and file.stem.cut('_').1 is some(rest)
      and starts_mark(rest.bytes) {
    track.marks.bytes == ".".bytes + rest.bytes
  }

  candidates = recording_folders(file.folder) + above_subs_folders(file.folder)
  folder = try candidates.first_where(candidate => @is_episodes_own(guide, candidate))
  (number, rest) = file.stem.cut('_')
  if is_track_number(number) { return Track { folder, marks: as_written(rest else "") } }
  Track { folder, marks: try track_marks(guide, file.stem) }
}

fn as_written(rest: Str) -> Text {
  claim if is_dotted(rest) { result == rest }
  claim if starts_mark(rest.bytes) { result.bytes == ".".bytes + rest.bytes }

  marks = rest.trim_start_chars(ascii_set(" ._-"))
  if marks.is_empty() { "" } else { ".{marks}" }
}

fn Owners.folder_name(self, folder: Str) -> Text {
  if folder.is_empty() { @top_name } else { split_path(folder).1 }
}

fn Owners.is_episodes_own(self, guide: Guide, folder: Str) -> Bool {
  holders =
    recording_folders(split_path(folder).0).filter(path => mentions_subs(split_path(path).1))
  places: List<Text> = [copy folder] + holders.map(holder => copy split_path(holder).0)
  name = @folder_name(folder)
  spells_episode(guide, name) or @named(name, places) is not none
}

// The name to read for a subtitle's episode. That's its own, unless its folder's has the episode.
pub fn Owners.unpack(self, guide: Guide, file: File) -> File {
  claim is_within(file.folder, result.folder)

  if @track(guide, file) is some(track) {
    return File { ..file, folder: split_path(track.folder).0, stem: @folder_name(track.folder) }
  }

  // In "Subs/Low Tide/English.srt" and "Subs/Low Tide/3_English.srt", the folder has the episode.
  (above, name) = split_path(file.folder)
  marks = file.stem.trim_start_chars(ascii_set("0123456789"))
  is_named_by_folder = is_subs(split_path(above).1)
    and has_language(marks)
    and is_only_marks(marks)
    and not is_subtitle_folder(name)
    and (marks == file.stem or read_name(guide, name).may_be_one_episode())
  if not is_named_by_folder { return file }
  File { ..file, folder: above, stem: "{name}.{marks.trim_start_chars(separators)}" }
}

// A subtitle goes with the recording that its name or its folder ties it to, or else with the one
// of its episode. The readings are those of its unpacked name.
pub fn Owners.pair(self, guide: Guide, file: File, readings: Readings) -> Pairing {
  claim if result is :follows(at, _) {
    if @named_extra(guide, file) is some(extra) {
      at == extra
    } else if @track(guide, file) is some(track) {
      @starts_name_near(at, file) or @owns_folder(at, track.folder, readings)
    } else {
      @is_namesake(at, file.stem, readings)
        or @is_held_by(guide, at, file)
        or @may_follow(at, @unpack(guide, file), readings)
    }
  }

  claim names_tie(result, readings)

  // Nothing takes NAME.srt or NAME.MARKS.srt from the recording NAME beside it, or changes its
  // marks, unless it's named after an extra.
  claim every start: Text, rest: Text {
    if is_cut(file.stem, start, rest)
        and @named_extra(guide, file) is none
        and @is_longest_name(file.folder, file.stem, start)
        and not rest_points_to_episode(start, rest, readings) {
      result is :follows(at, marks)
        and has_key(@aliases, at, stem_key(file.folder, start))
        and (not is_dotted(rest) or marks == rest)
    }
  }

  // Nor does a piece of a title or a number after a dot, if NAME points to an episode.
  claim if @longest_named(file.folder, file.stem) is some((at, rest))
      and @named_extra(guide, file) is none
      and @adds_nothing(guide, at, file.stem, rest) {
    result is :follows(owner, marks) and owner == at and (not is_dotted(rest) or marks == rest)
  }

  // A track keeps its marks, unless it's named after a recording. For a name such as 2_English,
  // that has to lie beside it.
  claim if @track(guide, file) is some(track) and result is :follows(at, marks) {
    marks.ends_with(track.marks) or @starts_name_near(at, file) or @is_sidelined(at)
  }

  if @named_extra(guide, file) is some(at) { return :follows(at, "") }  // It keeps its name.
  beside = @longest_named(file.folder, file.stem)
  pairing = if @track(guide, file) is some(track) {
    is_numbered = is_track_number(file.stem.cut('_').0)
    if beside is some((at, rest)) {
      marks = if is_numbered { as_written(rest) } else { @marks_for(guide, at, file.stem, rest) }
      return :follows(at, marks)
    }

    if not is_numbered and @nearest_named(file) is some((at, rest)) {
      Pairing.follows(at, @marks_for(guide, at, file.stem, rest))
    } else {
      @pair_track(guide, track, readings)
    }
  } else {
    if beside is some((at, rest)) {
      start = file.stem[..file.stem.size - rest.size]
      if not rest_points_to_episode(start, rest, readings)
          or @adds_nothing(guide, at, file.stem, rest) {
        return :follows(at, @marks_for(guide, at, file.stem, rest))
      }
    }

    if @namesake(guide, file.folder, file.stem, readings) is some((at, marks)) {
      return :follows(at, marks)
    }

    @pair_by_name(guide, @unpack(guide, file), readings)
  }

  :follows(at, marks) = pairing else return pairing
  is_beside = @by_folder.get(file.folder)?.has(at) else false
  if not is_beside { return :follows(at, with_folder_marks(file.folder, marks)) }

  // French/S01E02.srt is French, even if its recording lies there too under another name.
  name = split_path(file.folder).1
  :follows(at, if is_language_folder(name) { with_folder_marks(name, marks) } else { marks })
}

// Finds an extra in any folder by a name that couldn't be the real episode's, as "S01E02 trailer"
// and "Low Tide interview" couldn't.
fn Owners.named_extra(self, guide: Guide, file: File) -> Size? {
  claim if result is some(at) { @is_sidelined(at) and @starts_name_anywhere(at, file.stem) }

  for (start, rest) in cuts(file.stem) {
    found = @by_name.get(path_key(start)) else continue
    if not found.all(((at, _)) => @is_sidelined(at)) { return none }
    if not is_extras_own_name(guide, file.stem, start, rest) { continue }

    // Many folders may each have a "sample".
    above = outermost_recording_folder(file.folder)
    (nearest, _) = try found.min_by(((at, _)) => distance(@recordings[at].file.folder, file, above))
    prove has_stem(@aliases, nearest, path_key(start))
    return nearest
  }

  none
}

fn is_extras_own_name(guide: Guide, stem: Str, start: Str, rest: Str) -> Bool {
  context = Context { is_subtitle: true }
  alone = read_name(guide, start, context)
  (is_clip_name(guide, stem) or (alone.has_clue() and alone.has_stray_words))
    and not rest_points_to_episode(start, rest, read_name(guide, stem, context))
}

// Orders the folders that a subtitle's recording may be in: its own, the one `above` its Subs
// folder, those below that, and then all others.
fn distance(folder: Str, subtitle: File, above: Str) -> Int {
  is_below = folder.starts_with(above) and folder.get(above.size) is some('/')
  [folder == subtitle.folder, folder == above, is_below].find(true) else 3
}

// The recording whose name is the longest start of this stem, and the rest of the stem.
fn Owners.longest_named(self, folder: Str, stem: Str) -> (Size, Text)? {
  claim if result is some((at, rest)) {
    at < @recordings.size and any start: Text {
      is_cut(stem, start, rest) and has_key(@aliases, at, stem_key(folder, start))
    }
  }

  claim every start: Text, rest: Text {
    if is_cut(stem, start, rest) and @is_longest_name(folder, stem, start) {
      result is some((at, found))
        and has_key(@aliases, at, stem_key(folder, start))
        and found == rest
    }
  }

  for (start, rest) in cuts(stem) {
    if @named(start, [folder]) is some(at) { return (at, rest) }
  }

  none
}

// The same in the nearest folder that has one, looking up through folders such as Subs.
fn Owners.nearest_named(self, file: File) -> (Size, Text)? {
  claim if result is some((at, _)) {
    any folder: Text {
      is_within(file.folder, folder) and @starts_name_in(at, folder, file.stem)
    }
  }

  for folder in recording_folders(file.folder) {
    if @longest_named(folder, file.stem) is some(found) { return found }
  }

  none
}

fn Owners.adds_nothing(self, guide: Guide, at: Size, stem: Str, rest: Str) -> Bool {
  adds_no_episode(guide, stem[..stem.size - rest.size], rest, @recordings[at].episode())
}

fn Owners.marks_for(self, guide: Guide, at: Size, stem: Str, rest: Str) -> Text {
  marks_after(guide, @recordings[at], stem, stem.size - rest.size)
}

fn Owners.pair_track(self, guide: Guide, track: Track, readings: Readings) -> Pairing {
  claim names_tie(result, readings)
  claim if result is :follows(at, marks) {
    marks == track.marks and @owns_folder(at, track.folder, readings)
  }

  places = [track.folder] + recording_folders(split_path(track.folder).0)
  at = @only_recording(guide, track.folder)
    else @named(@folder_name(track.folder), places)
    else match readings.verdict() {
      :sure(span) => @by_span.get(span) else return :stay(:no_recording(span))
      :unsure(doubt) => return :stay(doubt)
    }

  :follows(at, track.marks)
}

fn Owners.pair_by_name(self, guide: Guide, name: File, readings: Readings) -> Pairing {
  claim names_tie(result, readings)
  claim if result is :follows(at, _) { @may_follow(at, name, readings) }

  folders = recording_folders(name.folder)
  for folder in folders {
    if @namesake(guide, folder, name.stem, readings) is some((at, marks)) {
      return :follows(at, marks)
    }
  }

  at = @distant_namesake(guide, name, readings) else match readings.verdict() {
    :sure(span) => @by_span.get(span) else return :stay(:no_recording(span))
    :unsure(doubt) => {
      // "English.srt" belongs to the nearest recording, if there's just one.
      if not is_only_marks(name.stem) { return :stay(doubt) }
      nearest = folders.first_where(folder => not @residents(guide, folder).is_empty())
        else return :stay(doubt)
      only = @only_recording(guide, nearest) else return :stay(doubt)
      return :follows(only, marks_in(name.stem))
    }
  }

  span = @recordings[at].span() else return :follows(at, "")  // It stays, and keeps its name.

  // Each folder has its own scheme, so 102 may be another episode here than where its namesake is.
  if readings.rejects(span) { return :stay(:unlike_namesake(span)) }
  :follows(at, marks_in(name.stem, phrases(guide, span), readings.told_end(span)))
}

fn phrases(guide: Guide, span: Span?) -> List<Text> {
  series_names(guide) + [initials(guide) else "", span.map(known => guide.title_of(known)) else ""]
}

// Each way to cut a stem into a recording's name and what follows it, longest name first.
fn cuts(stem: Str) -> List<(Str, Str)> {
  claim every cut in result { is_cut(stem, cut.0, cut.1) }
  claim every start: Text, rest: Text {
    if is_cut(stem, start, rest) {
      any cut in result { cut.0 == start and cut.1 == rest }
    }
  }

  claim every i in 0..result.size, j in 0..i { result[i].0.size < result[j].0.size }

  var found = List<(Str, Str)>()
  for end in reverse 1..stem.size + 1 {
    invariant every cut in found { is_cut(stem, cut.0, cut.1) and cut.0.size >= end }
    invariant every size in end..stem.size + 1 {
      if size == stem.size or separators.has(stem[size]) {
        any cut in found { cut.0.size == size }
      }
    }

    if end == stem.size or separators.has(stem[end]) { found.push((stem[..end], stem[end..])) }
  }

  found
}

// "Storm Warning.srt" starts like "Storm.mkv", but the rest of it points to another episode.
fn rest_points_to_episode(start: Str, rest: Str, readings: Readings) -> Bool {
  if is_only_marks(rest) { return false }

  is_code = tokenize(rest).first() is some(token) and is_code_or_month(token.text)
  readings.depends_on_more_than(
    tokenize(without_regions(start)).size + (if is_code { 1 } else { 0 })
  )
}

// Finds the recording whose name is the longest start of this one.
fn Owners.namesake(
  self,
  guide: Guide,
  folder: Str,
  stem: Str,
  readings: Readings,
) -> (Size, Text)? {
  claim if result is some((at, _)) { @is_namesake(at, stem, readings) }
  claim every start: Text, rest: Text {
    if is_cut(stem, start, rest)
        and @is_longest_name(folder, stem, start)
        and not rest_points_to_episode(start, rest, readings) {
      result is some((at, marks))
        and has_key(@aliases, at, stem_key(folder, start))
        and (not is_dotted(rest) or marks == rest)
    }
  }

  all = cuts(stem)
  for done, (start, rest) in all {
    invariant every i in 0..done {
      not @is_longest_name(folder, stem, all[i].0)
        or rest_points_to_episode(all[i].0, all[i].1, readings)
    }

    at = @named(start, [folder]) else continue
    recording = @recordings[at]
    is_shelved_beside =
      recording.span() is not none and recording.home.stem == start and rest.starts_with(".")
    is_tied = is_only_marks(rest)
      or is_shelved_beside
      or readings.allows(recording.span())
      or not rest_points_to_episode(start, rest, readings)
    if is_tied { return (at, marks_after(guide, recording, stem, start.size)) }
  }

  none
}

// The marks of a subtitle whose first `end` bytes are its recording's name. If a dot follows that,
// all the rest is kept as it's written, which is how a shelved name stays the same.
fn marks_after(guide: Guide, recording: Recording, stem: Str, end: Size) -> Text {
  claim every start: Text, rest: Text {
    if is_cut(stem, start, rest) and start.size == end and is_dotted(rest) { result == rest }
  }

  if end == stem.size { return "" }
  rest = if stem.get(end) is some('-' | '_') {
    rest_with_tag(stem, end, phrases(guide, recording.span()))
  } else {
    stem[end..]
  }

  if is_only_marks(rest) {
    return if rest.starts_with(".") { rest } else { marks_in(rest) }
  }

  if rest.starts_with(".") {
    as_written(rest)
  } else {
    marks_in(rest, phrases(guide, recording.span()))
  }
}

// Finds a namesake in any folder. A name such as "video" means nothing outside its own folder, and
// one such as "03" means something else in each season's.
fn Owners.distant_namesake(self, guide: Guide, name: File, readings: Readings) -> Size? {
  claim if result is some(at) { @is_namesake(at, name.stem, readings) }

  for (start, rest) in cuts(name.stem) {
    everywhere = @by_name.get(path_key(start)) else continue
    alone = read_name(guide, start)
    if not alone.has_clue() or rest_points_to_episode(start, rest, readings) { continue }

    season = season_of_folder(name.folder)
    suits_any_season = season is none and means_same_in_any_season(alone)
    var found = everywhere.filter(((_, theirs)) => theirs == season or suits_any_season)

    // Sample/S01E02.mkv only has the subtitles in other folders if no real recording could.
    has_real = found.any(((at, _)) => not @is_sidelined(at))
      or (readings.verdict() is :sure(own) and @by_span.has(own))
    if has_real { found.retain(((at, _)) => not @is_sidelined(at)) }
    (first, _) = found.first() else continue

    // If the recordings of one name go different ways, only the subtitle's readings can choose.
    span = @recordings[first].span()
    return if found.all(((at, _)) => @recordings[at].span() == span) { first } else { none }
  }

  none
}

fn means_same_in_any_season(name: Readings) -> Bool {
  is_sure = name.verdict() is :sure(_)
  name.hits.any(hit => hit.scheme is :marked | :date(_) or (hit.scheme == :title and is_sure))
}
