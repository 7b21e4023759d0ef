// Finds the recording that each subtitle belongs to, and its language marks.
part owners, pairing_rules, name_starts, pairing_terms

import ./extras { is_clip_name, is_for_extras }
import ./file_names { File, path_key, split_path }
import ./guide { Guide }
import ./history { History }
import ./marks {
  has_language, is_code_or_month, is_only_marks, marks_in, rest_with_tag, without_regions,
}
import ./readings { Context, Readings, read_name }
import ./recordings { Recording }
import ./rests { adds_no_episode }
import ./seasons { season_of_folder }
import ./segments { separators }
import ./series { initials, series_names }
import ./span { Number, Span }
import ./subtitle_folders {
  above_subs_folders, is_language_folder, is_subs, is_subtitle_folder, is_within, mentions_subs,
  outermost_recording_folder, recording_folders, with_folder_marks,
}
import ./tokens { tokenize }
import ./tracks { is_track_number, spells_episode, track_marks }
import ./verdict { Doubt, is_clear, is_tie }

pub type Pairing = follows(recording: Size, marks: Text) | stay(Doubt)

// A subtitle such as 2_English.srt or Farsi.srt in `folder`, which is one episode's own.
data Track { folder: Text, marks: Text }

fn Owners.track(self, guide: Guide, file: File) -> Track? {
  claim if result is some(track) { is_within(file.folder, track.folder) }
  claim if result is some(track)
      and is_track_number(file.stem.cut('_').0)
      and file.stem.cut('_').1 is some(rest)
      and starts_mark(rest.bytes) {
    track.marks.bytes == ".".bytes + rest.bytes
  }

  candidates = recording_folders(file.folder) + above_subs_folders(file.folder)
  folder = try candidates.first_where(candidate => @is_episodes_own(guide, candidate))
  (number, rest) = file.stem.cut('_')
  if is_track_number(number) { return Track { folder, marks: as_written(rest else "") } }
  Track { folder, marks: try track_marks(guide, file.stem) }
}

fn as_written(rest: Str) -> Text {
  claim if is_dotted(rest) { result == rest }
  claim if starts_mark(rest.bytes) { result.bytes == ".".bytes + rest.bytes }

  marks = rest.trim_start_chars(ascii_set(" ._-"))
  if marks.is_empty() { "" } else { ".{marks}" }
}

fn Owners.folder_name(self, folder: Str) -> Text {
  if folder.is_empty() { @top_name } else { split_path(folder).1 }
}

fn Owners.is_episodes_own(self, guide: Guide, folder: Str) -> Bool {
  holders =
    recording_folders(split_path(folder).0).filter(path => mentions_subs(split_path(path).1))
  places: List<Text> = [copy folder] + holders.map(holder => copy split_path(holder).0)
  name = @folder_name(folder)
  spells_episode(guide, name) or @named(name, places) is not none
}

// The name to read for a subtitle's episode. That's its own, unless its folder's has the episode.
pub fn Owners.unpack(self, guide: Guide, file: File) -> File {
  claim is_within(file.folder, result.folder)

  if @track(guide, file) is some(track) {
    return File { ..file, folder: split_path(track.folder).0, stem: @folder_name(track.folder) }
  }

  // In "Subs/Low Tide/English.srt" and "Subs/Low Tide/3_English.srt", the folder has the episode.
  (above, name) = split_path(file.folder)
  marks = file.stem.trim_start_chars(ascii_set("0123456789"))
  is_named_by_folder = is_subs(split_path(above).1)
    and has_language(marks)
    and is_only_marks(marks)
    and not is_subtitle_folder(name)
    and (marks == file.stem or read_name(guide, name).may_be_one_episode())
  if not is_named_by_folder { return file }
  File { ..file, folder: above, stem: "{name}.{marks.trim_start_chars(separators)}" }
}

// A subtitle goes with the recording that its name or its folder ties it to, or else with the one
// of its episode. The rules are tried in the order that they're written here, and the first that
// applies wins. The readings are those of its unpacked name.
pub fn Owners.pair(self, guide: Guide, file: File, readings: Readings) -> Pairing {
  claim if result is :follows(at, _) {
    if @pair_by_sidelined_name(guide, file) is some(first) {
      result == first
    } else if @track(guide, file) is some(track) {
      @starts_name_near(at, file) or @owns_folder(at, track.folder, readings)
    } else {
      @is_namesake(at, file.stem, readings)
        or @is_bound_beside(guide, at, file)
        or @may_follow(at, @unpack(guide, file), readings)
    }
  }

  claim names_tie(result, readings)

  // Nothing takes NAME.srt or NAME.MARKS.srt from the recording NAME beside it, or changes its
  // marks, unless it's named after a sidelined recording.
  claim every start: Text, rest: Text {
    if is_cut(file.stem, start, rest)
        and @pair_by_sidelined_name(guide, file) is none
        and @is_longest_name(file.folder, file.stem, start)
        and not rest_points_to_episode(start, rest, readings) {
      result is :follows(at, marks)
        and has_key(@aliases, at, stem_key(file.folder, start))
        and (not is_dotted(rest) or marks == rest)
    }
  }

  // Nor does a piece of a title or a number after a dot, if NAME points to an episode.
  claim if @longest_name_in(file.folder, file.stem) is some((at, rest))
      and @pair_by_sidelined_name(guide, file) is none
      and @adds_nothing(guide, at, file.stem, rest) {
    result is :follows(owner, marks) and owner == at and (not is_dotted(rest) or marks == rest)
  }

  // A track keeps its marks, unless it's named after a recording. For a name such as 2_English,
  // that has to lie beside it.
  claim if @track(guide, file) is some(track) and result is :follows(at, marks) {
    marks.ends_with(track.marks) or @starts_name_near(at, file) or @is_sidelined(at)
  }

  // If it's named after a sidelined recording, or one beside it, its folders add no marks.
  if @pair_by_sidelined_name(guide, file) is some(pairing) { return pairing }
  as_track = @track(guide, file)
  beside = match as_track {
    some(_) => @pair_track_by_name_beside(guide, file)
    none => @pair_by_name_beside(guide, file, readings)
  }

  if beside is some(pairing) { return pairing }

  // With all the other rules, they do.
  pairing = match as_track {
    some(track) => @pair_track_by_name_above(guide, file)
      else @pair_track_by_folder(guide, track)
      else @pair_track_by_episode(track, readings)
    none => {
      name = @unpack(guide, file)
      @pair_by_name_above(guide, name, readings)
        else @pair_by_name_elsewhere(guide, name, readings)
        else @pair_by_lone_recording(guide, name, readings)
        else @pair_by_episode(guide, name, readings)
    }
  }

  :follows(at, marks) = pairing else return pairing
  :follows(at, @with_marks_of_folders(file, at, marks))
}

fn Owners.with_marks_of_folders(self, file: File, at: Size, marks: Str) -> Text {
  claim result.ends_with(marks)

  is_beside = @by_folder.get(file.folder)?.has(at) else false
  if not is_beside { return with_folder_marks(file.folder, marks) }

  // French/S01E02.srt is French, even if its recording lies there too under another name.
  name = split_path(file.folder).1
  if is_language_folder(name) { with_folder_marks(name, marks) } else { marks }
}
