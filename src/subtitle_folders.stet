// Reads the folders that subtitles are kept in, such as Subs and Subs/English.
import ./file_names { split_path }
import ./marks { has_language, is_only_marks }
import ./segments { separators }

pub fn is_subs(name: Str) -> Bool { name.lower_ascii() is "subs" | "subtitles" }

// True of "Farsi Subs" too.
pub fn mentions_subs(name: Str) -> Bool { name.split_in(separators).any(word => is_subs(word)) }

pub fn is_language_folder(name: Str) -> Bool { has_language(name) and is_only_marks(name) }

// Where the recordings of a folder's subtitles may lie, nearest first. For a/Subs/English, that's
// the folder itself, a/Subs and a.
pub fn recording_folders(folder: Str) -> List<Text> {
  var folders: List<Text> = [folder]
  var path = folder
  loop {
    (above, name) = split_path(path)
    if not is_subs(name) and not is_language_folder(name) { return folders }
    folders.push(above)
    path = above
  }
}

pub fn outermost_recording_folder(folder: Str) -> Text {
  folders = recording_folders(folder)
  folders[folders.size - 1]
}

// The folder above each Subs folder on this path, nearest first.
pub fn above_subs_folders(folder: Str) -> List<Text> {
  var folders = List<Text>()
  var path = folder
  while not path.is_empty() {
    (above, name) = split_path(path)
    if mentions_subs(name) { folders.push(above) }
    path = above
  }

  folders
}

expect recording_folders("a/Subs/English") == ["a/Subs/English", "a/Subs", "a"]
expect recording_folders("Subs/a") == ["Subs/a"] and recording_folders("") == [""]
expect above_subs_folders("Subs/a/Farsi Subs/b") == ["Subs/a", ""]
