// Finds the recording that each subtitle belongs to, and its language marks.
import ./file_names { File, path_key, split_path }
import ./guide { Guide }
import ./history { History }
import ./marks { has_language, is_only_marks, marks_in, separators }
import ./readings { Readings, read_name, spells_episode }
import ./recordings { Recording }
import ./series { initials, series_names }
import ./span { Span }
import ./subtitle_folders {
  above_subs_folders, is_language_folder, is_subs, mentions_subs, outermost_recording_folder,
  recording_folders,
}
import ./verdict { Doubt }

pub type Pairing = follows(recording: Size, marks: Text) | stay(Doubt)

// Looks recordings up by their names, present and former, and by their episodes. `top_name` is the
// name of the folder that's being shelved.
pub type Owners {
  recordings: [Recording],
  top_name: Text,
  by_stem: Map<Text, Size> = Map(),
  by_folder: Map<Text, Set<Size>> = Map(),
  by_span: Map<Span, Size> = Map(),
}

pub fn Owners.new(recordings: [Recording], history: History, take top_name: Text) -> Owners {
  var owners = Owners { recordings, top_name }
  for at, recording in recordings {
    if recording.span() is some(span) { owners.by_span[span] = at }
    for file in history.former_names(recording.file) { owners.add_name(file, at) }
  }

  // A later name replaces an earlier one. So a present name beats a former one, and of "a.mkv" and
  // "a.mp4", the one that's in place has the subtitles.
  for is_in_place in [false, true] {
    for at, recording in recordings {
      if (recording.outcome is :in_place(_)) == is_in_place { owners.add_name(recording.file, at) }
    }
  }

  owners
}

fn Owners.add_name(edit self, file: File, at: Size) {
  @by_stem[stem_key(file.folder, file.stem)] = at
  @by_folder.get_or_insert(file.folder, Set()).add(at)
}

fn stem_key(folder: Str, stem: Str) -> Text { path_key("{folder}/{stem}") }

// The recording with this name in the first of these folders that has one.
fn Owners.named(self, stem: Str, folders: [Text]) -> Size? {
  for folder in folders {
    if @by_stem.get(stem_key(folder, stem)) is some(at) { return at }
  }

  none
}

fn Owners.only_recording(self, folder: Str) -> Size? {
  all = try @by_folder.get(folder)
  if all.size == 1 { all.keys()[0] } else { none }
}

fn Owners.of_episode(self, readings: Readings, take marks: Text) -> Pairing {
  match readings.verdict() {
    :unsure(doubt) => :stay(doubt)
    :sure(span) => :follows(@by_span.get(span) else return :stay(:no_recording(span)), marks)
  }
}

// A subtitle such as 2_English.srt in `folder`, which is one episode's own.
data Track { folder: Text, marks: Text }

fn Owners.track(self, guide: Guide, file: File) -> Track? {
  (number, rest) = file.stem.cut('_')
  if not is_track_number(number) { return none }
  candidates = recording_folders(file.folder) + above_subs_folders(file.folder)
  folder = try candidates.first_where(candidate => @is_episodes_own(guide, candidate))
  Track { folder, marks: as_written(rest else "") }
}

fn is_track_number(text: Str) -> Bool { text.size <= 2 and text.parse_digits(10) is not none }

fn as_written(rest: Str) -> Text {
  marks = rest.trim_start_chars(ascii_set(" ._-"))
  if marks.is_empty() { "" } else { ".{marks}" }
}

fn Owners.folder_name(self, folder: Str) -> Text {
  if folder.is_empty() { @top_name } else { split_path(folder).1 }
}

fn Owners.is_episodes_own(self, guide: Guide, folder: Str) -> Bool {
  holders =
    recording_folders(split_path(folder).0).filter(path => mentions_subs(split_path(path).1))
  places: List<Text> = [copy folder] + holders.map(holder => copy split_path(holder).0)
  name = @folder_name(folder)
  spells_episode(guide, name) or @named(name, places) is not none
}

// The name to read for a subtitle's episode, as if it lay among the recordings and not in a folder
// such as Subs/English.
pub fn Owners.unpack(self, guide: Guide, file: File) -> File {
  if @track(guide, file) is some(track) {
    folder = outermost_recording_folder(split_path(track.folder).0)
    return File { ..file, folder, stem: @folder_name(track.folder) }
  }

  // In "Subs/Low Tide/English.srt" and "Subs/Low Tide/3_English.srt", the folder has the episode.
  (above, name) = split_path(file.folder)
  marks = file.stem.trim_start_chars(ascii_set("0123456789"))
  is_named_by_folder = is_subs(split_path(above).1)
    and has_language(marks)
    and is_only_marks(marks)
    and not is_language_folder(name)
    and (marks == file.stem or read_name(guide, name).may_be_one_episode())
  if is_named_by_folder {
    stem = "{name}.{marks.trim_start_chars(separators)}"
    return File { ..file, folder: outermost_recording_folder(above), stem }
  }

  File { ..file, folder: outermost_recording_folder(file.folder) }
}

// A subtitle goes with the recording that its name or its folder ties it to, or else with the one
// of its episode. The readings are those of its unpacked name.
pub fn Owners.pair(self, guide: Guide, file: File, readings: Readings) -> Pairing {
  pairing = if @track(guide, file) is some(track) {
    if @namesakes(file.folder, file.stem) is [(at, rest), ..] {
      return :follows(at, as_written(rest))
    }

    @pair_track(track, readings)
  } else {
    if @namesake(file.folder, file.stem, readings) is some((at, marks)) {
      return :follows(at, marks)
    }

    @pair_by_name(guide, @unpack(guide, file), readings)
  }

  :follows(at, marks) = pairing else return pairing
  :follows(at, if has_language(marks) { marks } else { language_folder_marks(file.folder) + marks })
}

fn language_folder_marks(folder: Str) -> Text {
  (above, name) = split_path(folder)
  start = if is_subs(split_path(above).1) and not is_language_folder(name) { above } else { folder }
  names = recording_folders(start).map(path => copy split_path(path).1)
  marks_in(names.last_where(last => is_language_folder(last)) else "", [])
}

fn Owners.pair_track(self, track: Track, readings: Readings) -> Pairing {
  places = [track.folder] + recording_folders(split_path(track.folder).0)
  at = @only_recording(track.folder)
    else @named(@folder_name(track.folder), places)
    else return @of_episode(readings, track.marks)
  :follows(at, track.marks)
}

fn Owners.pair_by_name(self, guide: Guide, name: File, readings: Readings) -> Pairing {
  if @namesake(name.folder, name.stem, readings) is some((at, marks)) { return :follows(at, marks) }

  match readings.verdict() {
    :sure(span) => {
      phrases = series_names(guide) + [initials(guide) else "", guide.title_of(span)]
      @of_episode(readings, marks_in(name.stem, phrases))
    }
    :unsure(doubt) => {
      // "English.srt" belongs to the recording beside it, if there's just one.
      if not is_only_marks(name.stem) { return :stay(doubt) }
      :follows(@only_recording(name.folder) else return :stay(doubt), marks_in(name.stem, []))
    }
  }
}

// The recordings whose names are starts of this one, longest first, each with what follows it.
fn Owners.namesakes(self, folder: Str, stem: Str) -> List<(Size, Text)> {
  var found = List<(Size, Text)>()
  for end in reverse 1..stem.size + 1 {
    if end < stem.size and not separators.has(stem[end]) { continue }
    if @by_stem.get(stem_key(folder, stem[..end])) is some(at) { found.push((at, stem[end..])) }
  }

  found
}

// Finds the recording whose name is the longest start of this one. All the rest is kept as marks.
fn Owners.namesake(self, folder: Str, stem: Str, readings: Readings) -> (Size, Text)? {
  for (at, rest) in @namesakes(folder, stem) {
    if is_only_marks(rest) {
      return (at, if rest.starts_with(".") { rest } else { marks_in(rest, []) })
    }

    // "Storm Warning.srt" starts like "Storm.mkv", but it's another episode.
    recording = @recordings[at]
    is_shelved_beside = recording.outcome is :in_place(_)
      and recording.file.stem + rest == stem
      and rest.starts_with(".")
    if is_shelved_beside or readings.allows(recording.span()) { return (at, as_written(rest)) }
  }

  none
}
