// Names a recording's subtitles after it, so that they can all be moved together.
import ./file_names { File, path_key }
import ./recordings { Recording }

pub data Subtitle { file: File, marks: Text }

pub data SubtitleMove { from: File, marks: Text, to: File }

// A recording, and the subtitles that aren't beside its home yet.
pub type Bundle { pub readonly recording: Recording, pub readonly subtitles: List<SubtitleMove> }
  claim every subtitle in @subtitles { is_beside(subtitle.to, @recording.home, subtitle.marks) }

spec fn is_beside(subtitle: File, recording: File, marks: Str) -> Bool {
  subtitle.folder == recording.folder
    and subtitle.stem.starts_with(recording.stem)
    and subtitle.stem.ends_with(marks)
}

// `taken` has the key of every path that's in use or promised, and gets those of the new names.
pub fn Bundle.new(
  take recording: Recording,
  subtitles: [Subtitle],
  edit taken: Set<Text>,
) -> Bundle {
  home = recording.home
  var moves = List<SubtitleMove>()

  // An .idx and its .sub only work while they have the same name, so they're numbered together.
  for _, twins in subtitles.group_by(subtitle => (subtitle.file.folder, subtitle.file.stem)) {
    var number = 1
    while twins.any(twin => is_blocked(twin.file, place_beside(home, twin, number), taken)) {
      number += 1
    }

    for twin in twins {
      to = place_beside(home, twin, number)
      if twin.file.is_at(to) { continue }
      taken.add(path_key(to.path()))
      moves.push(SubtitleMove { from: twin.file, marks: twin.marks, to })
    }
  }

  Bundle { recording, subtitles: moves }
}

// A second subtitle in the same language gets a number. That comes before the marks, since players
// look for those at the end.
fn place_beside(home: File, subtitle: Subtitle, number: Int) -> File {
  claim is_beside(result, home, subtitle.marks)

  counter = if number == 1 { "" } else { ".{number}" }
  File {
    folder: home.folder,
    stem: home.stem + counter + subtitle.marks,
    extension: subtitle.file.extension,
  }
}

fn is_blocked(from: File, to: File, taken: Set<Text>) -> Bool {
  taken.has(path_key(to.path())) and not from.is_at(to)
}

pub data Move { from: Text, to: Text }

// The recording comes first, so that a subtitle is never on the shelf without it.
pub fn Bundle.moves(self) -> List<Move> {
  var moves =
    @subtitles.map(subtitle => Move { from: subtitle.from.path(), to: subtitle.to.path() })
  if @recording.outcome is :shelve(_) {
    moves.insert(0, Move { from: @recording.file.path(), to: @recording.home.path() })
  }

  moves
}
