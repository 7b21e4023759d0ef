// Takes paths apart, and builds the consistent names. Every path is relative to the user's folder.
import unicode
import ./guide { Guide }
import ./span { Span, label_of, parse_number, specials }

// A name may have 255 bytes on most disks. These leave room for language marks and an extension.
const max_stem_bytes = 180
const max_series_bytes = 100

// A name doesn't start or end with these. A leading dot would hide the file.
const edges = ascii_set(" .-")

const recording_extensions: [Str] = [
  "3gp", "asf", "avi", "divx", "dv", "dvr-ms", "flv", "m2t", "m2ts", "m4v", "mkv", "mov", "mp4",
  "mpeg", "mpg", "mts", "ogm", "ogv", "ts", "vob", "webm", "wmv", "wtv",
]

const subtitle_extensions: [Str] = [
  "ass", "idx", "sbv", "smi", "srt", "ssa", "sub", "sup", "ttml", "vtt",
]

// The folder is empty for a file at the top.
pub data File { folder: Text, stem: Text, extension: Text }

// Returns none for a name that has no extension.
pub fn File.at(path: Str) -> File? {
  claim if result is some(file) and not path.starts_with("/") { file.path() == path }
  claim if result is some(file) and not file.folder.is_empty() { file.path() == path }

  (folder, name) = split_path(path)
  (stem, extension) = name.cut_last('.')
  File { folder, stem, extension: try extension }
}

pub fn split_path(path: Str) -> (Str, Str) {
  (before, after) = path.cut_last('/')
  if after is some(name) { (before, name) } else { ("", path) }
}

pub fn File.name(self) -> Text { "{@stem}.{@extension}" }

pub fn File.path(self) -> Text {
  if @folder.is_empty() { @name() } else { "{@folder}/{@name()}" }
}

pub fn File.is_recording(self) -> Bool { recording_extensions.has(@extension.lower_ascii()) }

pub fn File.is_subtitle(self) -> Bool { subtitle_extensions.has(@extension.lower_ascii()) }

// Paths with the same key are one file on a disk that ignores case, as a memory stick does.
pub fn path_key(path: Str) -> Text { unicode.name_key(path) }

// The name may differ in case, but not the folder, since on most disks that would be another one.
pub fn File.is_at(self, place: File) -> Bool {
  @folder == place.folder and path_key(@name()) == path_key(place.name())
}

// Whether a path is in this span's season folder, with a name such as "Series - S01E02 - Title".
pub spec fn is_named_for(place: File, span: Span) -> Bool {
  season = "Season ".bytes + zero_padded(span.season, 2)
  place.folder.bytes == (if span.season == 0 { "Specials".bytes } else { season })
    and (any at in 0..=place.stem.size { has_label_at(place.stem.bytes, label_of(span), at) })
}

// The label is set off from what's around it, so that no digit can run into its numbers.
spec fn has_label_at(stem: [u8], label: [u8], at: Int) -> Bool {
  appears_at(stem, label, at)
    and (at == 0 or appears_at(stem, " - ", at - 3))
    and (at + label.size == stem.size or appears_at(stem, " - ", at + label.size))
}

// Where a recording of this span belongs. Only the series and the title are ever cut short.
pub fn shelf_place(guide: Guide, span: Span, extension: Str) -> File {
  claim is_named_for(result, span)

  series = portable(guide.series).trim_chars(edges).first_bytes(max_series_bytes)
  start = if series.is_empty() { "" } else { "{series} - " }
  label = span.label()
  room = max_stem_bytes - start.size - label.size - " - ".size
  title = portable(guide.title_of(span)).first_bytes(room).trim_end_chars(edges)
  end = if title.is_empty() { "" } else { " - {title}" }
  stem = start + label + end
  prove has_label_at(stem.bytes, label_of(span), start.size)
  File {
    folder: if span.season == specials { "Specials" } else { "Season {span.season.zero_pad(2)}" },
    stem,
    extension: extension.lower_ascii(),
  }
}

// Whether this is one of the folders that `shelf_place` uses.
pub fn is_shelf_folder(path: Str) -> Bool {
  key = path_key(path)
  digits = key.strip_prefix("season ") else return key == "specials"
  parse_number(digits) is some(season) and season != specials and season.zero_pad(2) == digits
}

// Leaves out what some disks don't allow in a name.
fn portable(text: Str) -> Text {
  var kept = ""
  spaced = text.replace(": ", " - ")
  for c in spaced.chars {
    match c {
      '/' | '\\' | '|' | ':' => kept.push('-')
      '"' => kept.push('\'')
      '*' | '?' | '<' | '>' => {}
      else => if not c.is_unsafe_to_print() { kept.push_char(c) }
    }
  }

  kept
}
