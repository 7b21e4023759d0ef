// Finds the recording that each subtitle belongs to, and its language marks.
import ./file_names { File, path_key, split_path }
import ./guide { Guide }
import ./history { History }
import ./marks { has_language, is_only_marks, marks_in, separators }
import ./readings { Readings }
import ./recordings { Recording }
import ./series { initials, series_names }
import ./span { Span }
import ./verdict { Doubt }

pub type Pairing = follows(recording: Size, marks: Text) | stay(Doubt)

// A subtitle's name, as if it lay among the recordings and not in a folder such as Subs/English.
pub data Unpacked { folder: Text, stem: Text, folder_marks: Text = "" }

pub fn unpack(file: File) -> Unpacked {
  var unpacked = Unpacked { folder: file.folder, stem: file.stem }

  // In Subs/1x05/2_English.srt, the folder has the episode and the 2 is a track's number.
  (above, name) = split_path(file.folder)
  track = file.stem.trim_start_chars(ascii_set("0123456789"))
  if is_subtitle_folder(split_path(above).1) and has_language(track) and is_only_marks(track) {
    unpacked = Unpacked { folder: above, stem: "{name}.{track.trim_start_chars(separators)}" }
    if is_language_folder(name) { unpacked.stem = file.stem }
  }

  loop {
    (rest, last) = split_path(unpacked.folder)
    if is_language_folder(last) {
      unpacked.folder_marks = marks_in(last, [])
    } else if not is_subtitle_folder(last) {
      return unpacked
    }

    unpacked.folder = rest
  }
}

fn is_subtitle_folder(name: Str) -> Bool { name.lower_ascii() is "subs" | "subtitles" }

fn is_language_folder(name: Str) -> Bool { has_language(name) and is_only_marks(name) }

// Looks recordings up by their names, present and former, and by their episodes.
pub type Owners {
  recordings: [Recording],
  by_stem: Map<Text, Size> = Map(),
  by_folder: Map<Text, Set<Size>> = Map(),
  by_span: Map<Span, Size> = Map(),
}

pub fn Owners.new(recordings: [Recording], history: History) -> Owners {
  var owners = Owners { recordings }
  for at, recording in recordings {
    if recording.span() is some(span) { owners.by_span[span] = at }
    for file in history.former_names(recording.file) { owners.add_name(file, at) }
  }

  // A later name replaces an earlier one. So a present name beats a former one, and of "a.mkv" and
  // "a.mp4", the one that's in place has the subtitles.
  for is_in_place in [false, true] {
    for at, recording in recordings {
      if (recording.outcome is :in_place(_)) == is_in_place { owners.add_name(recording.file, at) }
    }
  }

  owners
}

fn Owners.add_name(edit self, file: File, at: Size) {
  @by_stem[stem_key(file.folder, file.stem)] = at
  @by_folder.get_or_insert(file.folder, Set()).add(at)
}

fn stem_key(folder: Str, stem: Str) -> Text { path_key("{folder}/{stem}") }

// A subtitle goes with the recording that it's named after, or else with the one of its episode.
pub fn Owners.pair(self, guide: Guide, file: File, readings: Readings) -> Pairing {
  if @namesake(file.folder, file.stem, readings) is some((at, marks)) { return :follows(at, marks) }

  unpacked = unpack(file)
  (at, marks) = @namesake(unpacked.folder, unpacked.stem, readings) else match readings.verdict() {
    :unsure(doubt) => @only_recording(unpacked) else return :stay(doubt)
    :sure(span) => {
      owner = @by_span.get(span) else return :stay(:no_recording(span))
      phrases = series_names(guide) + [initials(guide) else "", guide.title_of(span)]
      (owner, marks_in(unpacked.stem, phrases))
    }
  }

  :follows(at, if has_language(marks) { marks } else { unpacked.folder_marks + marks })
}

// Finds the recording whose name is the longest start of this one. All the rest is kept as marks.
fn Owners.namesake(self, folder: Str, stem: Str, readings: Readings) -> (Size, Text)? {
  for end in reverse 1..stem.size + 1 {
    if end < stem.size and not separators.has(stem[end]) { continue }
    at = @by_stem.get(stem_key(folder, stem[..end])) else continue
    rest = stem[end..]
    if is_only_marks(rest) {
      return (at, if rest.starts_with(".") { rest } else { marks_in(rest, []) })
    }

    // "Storm Warning.srt" starts like "Storm.mkv", but it's another episode.
    recording = @recordings[at]
    is_shelved_beside = recording.outcome is :in_place(_)
      and recording.file.stem == stem[..end]
      and rest.starts_with(".")
    if is_shelved_beside or readings.allows(recording.span()) {
      return (at, ".{rest.trim_start_chars(ascii_set(" ._-"))}")
    }
  }

  none
}

// "English.srt" belongs to the recording beside it, if there's just one.
fn Owners.only_recording(self, name: Unpacked) -> (Size, Text)? {
  if not is_only_marks(name.stem) { return none }
  [only] = (try @by_folder.get(name.folder)).keys() else return none
  (only, marks_in(name.stem, []))
}
