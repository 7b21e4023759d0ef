// Finds the recordings that a subtitle is named after, without a guide: those beside it whose name,
// and then a dot, starts its own.
import ./file_names { File, path_key }

// `rest` is what follows that dot in the subtitle's name, such as "en.srt".
pub data Namesake { recording: Text, rest: Text }

// The recordings' paths, by their folder and the key of their name up to that dot.
pub type Namesakes { paths: Map<(Text, Text), List<Text>> }

pub fn Namesakes.new(recordings: [File]) -> Namesakes {
  var paths = Map<(Text, Text), List<Text>>()
  for file in recordings {
    paths.get_or_insert((file.folder, path_key(file.stem + ".")), []).push(file.path())
  }

  Namesakes { paths }
}

pub fn Namesakes.of(self, subtitle: File) -> List<Namesake> {
  name = subtitle.name()
  var found = List<Namesake>()
  for dot in 0..name.size {
    if name[dot] != '.' { continue }
    recordings = @paths.get((subtitle.folder, path_key(name[..dot + 1]))) else continue
    found += recordings.map(recording => Namesake { recording, rest: name[dot + 1..] })
  }

  found
}
