// Reads the folders that subtitles are kept in, such as Subs and Subs/English.
import ./file_names { split_path }
import ./marks { has_language, is_only_marks, marks_in }
import ./segments { segments, separators }

pub fn is_subs(name: Str) -> Bool { name.lower_ascii() is "subs" | "subtitles" }

// True of "Farsi Subs" too.
pub fn mentions_subs(name: Str) -> Bool { name.split_in(separators).any(word => is_subs(word)) }

pub fn is_language_folder(name: Str) -> Bool { has_language(name) and is_only_marks(name) }

// True of Subs, "French Subs" and Forced: it has only known marks, and perhaps the word Subs.
pub fn is_subtitle_folder(name: Str) -> Bool {
  not segments(name).is_empty() and is_only_marks(without_subs(name))
}

fn without_subs(name: Str) -> Text {
  segments(name).filter(word => not is_subs(word.text)).map(word => word.gap + word.text).join("")
}

// Puts the marks of every folder on this path before a subtitle's own, outermost first. It leaves
// out a mark that's there already, and any language if the subtitle has its own.
pub fn with_folder_marks(path: Str, own: Str) -> Text {
  claim result.ends_with(own)

  var given = ""
  for name in path.split('/') {
    if not is_subtitle_folder(name) { continue }
    marks = marks_in(without_subs(name))
    for mark in marks.split('.').list()[1..] {
      is_repeated = (given + own).split('.').any(other => other.equals_no_case_ascii(mark))
      is_overruled = has_language(mark) and has_language(own)
      if not is_repeated and not is_overruled { given.add(".{mark}") }
    }
  }

  given + own
}

pub spec fn is_within(folder: Str, above: Str) -> Bool {
  above.size == 0 or folder == above or folder.bytes.starts_with(above.bytes + "/".bytes)
}

// Where the recordings of a folder's subtitles may lie, nearest first. For a/Subs/English, that's
// the folder itself, a/Subs and a.
pub fn recording_folders(folder: Str) -> List<Text> {
  claim every above in result { is_within(folder, above) }

  var folders: List<Text> = [folder]
  var path = folder
  loop {
    invariant is_within(folder, path)

    (above, name) = split_path(path)
    if not is_subtitle_folder(name) { return folders }
    folders.push(above)
    path = above
  }
}

pub fn outermost_recording_folder(folder: Str) -> Text {
  folders = recording_folders(folder)
  folders[folders.size - 1]
}

// The folder above each Subs folder on this path, nearest first.
pub fn above_subs_folders(folder: Str) -> List<Text> {
  claim every above in result { is_within(folder, above) }

  var folders = List<Text>()
  var path = folder
  while not path.is_empty() {
    invariant is_within(folder, path)

    (above, name) = split_path(path)
    if mentions_subs(name) { folders.push(above) }
    path = above
  }

  folders
}

expect recording_folders("a/Subs/English") == ["a/Subs/English", "a/Subs", "a"]
expect recording_folders("Subs/a") == ["Subs/a"] and recording_folders("") == [""]
expect above_subs_folders("Subs/a/Farsi Subs/b") == ["Subs/a", ""]
