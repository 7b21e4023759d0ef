// Finds the recordings that a subtitle is named after, without a guide: those beside it whose name,
// and then a dot, starts its own.
import ./file_names { File, path_key }

// `rest` is what follows that dot in the subtitle's name, such as "en.srt".
pub data Namesake { recording: Text, rest: Text }

// The recordings' paths, by their folder and the key of their name up to that dot.
pub type Namesakes { paths: Map<(Text, Text), List<Text>> }

fn name_key(recording: File) -> Text { path_key(recording.stem + ".") }

spec fn Namesakes.has(self, folder: Text, key: Text, path: Text) -> Bool {
  @paths.get((folder, key)) is some(found) and found.has(path)
}

pub fn Namesakes.new(recordings: [File]) -> Namesakes {
  claim every recording in recordings {
    result.has(recording.folder, name_key(recording), recording.path())
  }

  var paths = Map<(Text, Text), List<Text>>()
  for file in recordings {
    paths.get_or_insert((file.folder, name_key(file)), []).push(file.path())
  }

  Namesakes { paths }
}

pub fn Namesakes.of(self, subtitle: File) -> List<Namesake> {
  // It misses no recording that the subtitle is named after.
  claim every recording: File, dot: Int {
    if @has(recording.folder, name_key(recording), recording.path())
        and subtitle.folder == recording.folder
        and 0 <= dot < subtitle.name().size
        and subtitle.name()[dot] == '.'
        and path_key(subtitle.name()[..dot + 1]) == name_key(recording) {
      any namesake in result { namesake.recording == recording.path() }
    }
  }

  name = subtitle.name()
  var found = List<Namesake>()
  for dot in 0..name.size {
    invariant every earlier in 0..dot {
      if name[earlier] == '.'
          and @paths.get((subtitle.folder, path_key(name[..earlier + 1]))) is some(paths) {
        every path in paths {
          any namesake in found { namesake.recording == path }
        }
      }
    }

    if name[dot] != '.' { continue }
    recordings = @paths.get((subtitle.folder, path_key(name[..dot + 1]))) else continue
    found += recordings.map(recording => Namesake { recording, rest: name[dot + 1..] })
  }

  found
}
