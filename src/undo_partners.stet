// Finds a subtitle's partners, which are the recordings that it may go back with in an undo. An
// undo has no guide, so those are just the ones beside it whose name, and then a dot, starts its
// own.
import ./file_names { File, path_key }

// `rest` is what follows that dot in the subtitle's name, such as "en.srt".
pub data Partner { recording: Text, rest: Text }

// The recordings' paths, by their folder and the key of their name up to that dot.
pub type Partners { paths: Map<(Text, Text), List<Text>> }

fn name_key(recording: File) -> Text { path_key(recording.stem + ".") }

spec fn Partners.has(self, folder: Text, key: Text, path: Text) -> Bool {
  @paths.get((folder, key)) is some(found) and found.has(path)
}

pub fn Partners.new(recordings: [File]) -> Partners {
  claim every recording in recordings {
    result.has(recording.folder, name_key(recording), recording.path())
  }

  var paths = Map<(Text, Text), List<Text>>()
  for file in recordings {
    paths.get_or_insert((file.folder, name_key(file)), []).push(file.path())
  }

  Partners { paths }
}

pub fn Partners.of(self, subtitle: File) -> List<Partner> {
  // It misses no recording that the subtitle is named after.
  claim every recording: File, dot: Int {
    if @has(recording.folder, name_key(recording), recording.path())
        and subtitle.folder == recording.folder
        and 0 <= dot < subtitle.name().size
        and subtitle.name()[dot] == '.'
        and path_key(subtitle.name()[..dot + 1]) == name_key(recording) {
      any partner in result { partner.recording == recording.path() }
    }
  }

  name = subtitle.name()
  var found = List<Partner>()
  for dot in 0..name.size {
    invariant every earlier in 0..dot {
      if name[earlier] == '.'
          and @paths.get((subtitle.folder, path_key(name[..earlier + 1]))) is some(paths) {
        every path in paths {
          any partner in found { partner.recording == path }
        }
      }
    }

    if name[dot] != '.' { continue }
    recordings = @paths.get((subtitle.folder, path_key(name[..dot + 1]))) else continue
    found += recordings.map(recording => Partner { recording, rest: name[dot + 1..] })
  }

  found
}
