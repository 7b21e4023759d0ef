// Takes paths apart, and builds the consistent names. Every path is relative to the user's folder.
import unicode
import ./guide { Guide }
import ./span { Span, specials }

// A name may have 255 bytes on most disks. These leave room for language marks and an extension.
const max_stem_bytes = 180
const max_series_bytes = 100

const recording_extensions: [Str] = [
  "3gp", "asf", "avi", "divx", "dv", "dvr-ms", "flv", "m2t", "m2ts", "m4v", "mkv", "mov", "mp4",
  "mpeg", "mpg", "mts", "ogm", "ogv", "ts", "vob", "webm", "wmv", "wtv",
]

const subtitle_extensions: [Str] = [
  "ass", "idx", "sbv", "smi", "srt", "ssa", "sub", "sup", "ttml", "vtt",
]

// The folder is empty for a file at the top.
pub data File { folder: Text, stem: Text, extension: Text }

// Returns none for a name that has no extension.
pub fn File.at(path: Str) -> File? {
  (folder, name) = split_path(path)
  (stem, extension) = name.cut_last('.')
  File { folder, stem, extension: try extension }
}

pub fn split_path(path: Str) -> (Str, Str) {
  (before, after) = path.cut_last('/')
  if after is some(name) { (before, name) } else { ("", path) }
}

pub fn File.name(self) -> Text { "{@stem}.{@extension}" }

pub fn File.path(self) -> Text {
  if @folder.is_empty() { @name() } else { "{@folder}/{@name()}" }
}

pub fn File.is_recording(self) -> Bool { recording_extensions.has(@extension.lower_ascii()) }

pub fn File.is_subtitle(self) -> Bool { subtitle_extensions.has(@extension.lower_ascii()) }

// Paths with the same key are one file on a disk that ignores case, as a memory stick does.
pub fn path_key(path: Str) -> Text { unicode.name_key(path) }

// The name may differ in case, but not the folder, since on most disks that would be another one.
pub fn File.is_at(self, place: File) -> Bool {
  @folder == place.folder and path_key(@name()) == path_key(place.name())
}

// Where a recording of this span belongs.
pub fn shelf_place(guide: Guide, span: Span, extension: Str) -> File {
  series = portable(guide.series).first_bytes(max_series_bytes)
  stem = portable("{series} - {span.label()} - {guide.title_of(span)}")
  File {
    folder: if span.season == specials { "Specials" } else { "Season {span.season.zero_pad(2)}" },
    stem: portable(stem.first_bytes(max_stem_bytes)),
    extension: extension.lower_ascii(),
  }
}

// Leaves out what some disks don't allow in a name, and a leading dot, which would hide the file.
fn portable(text: Str) -> Text {
  var kept = ""
  spaced = text.replace(": ", " - ")
  for c in spaced.chars {
    match c {
      '/' | '\\' | '|' | ':' => kept.push('-')
      '"' => kept.push('\'')
      '*' | '?' | '<' | '>' => {}
      else => if not c.is_unsafe_to_print() { kept.push_char(c) }
    }
  }

  kept.trim_chars(ascii_set(" .-"))
}
