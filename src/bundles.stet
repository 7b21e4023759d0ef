// Names a recording's subtitles after it, so that they can all be moved together.
import ./file_names { File, path_key }
import ./recordings { Recording }
import ./span { Number }

pub data Subtitle { file: File, marks: Text }

pub data SubtitleMove { from: File, marks: Text, to: File }

// A recording, and the subtitles that aren't beside its home yet.
pub type Bundle { pub readonly recording: Recording, pub readonly subtitles: List<SubtitleMove> }
  claim end_beside(@subtitles, @recording.home)

spec fn end_beside(moves: [SubtitleMove], home: File) -> Bool {
  every move in moves {
    is_beside(move.to, home, move.marks) and move.to.extension == move.from.extension
  }
}

// It has the recording's folder and whole name, then perhaps a number, and then all of its marks.
pub spec fn is_beside(subtitle: File, recording: File, marks: Str) -> Bool {
  subtitle.folder == recording.folder
    and (subtitle.stem.bytes == recording.stem.bytes + marks.bytes
      or (any number: Int {
        subtitle.stem.bytes
          == recording.stem.bytes + ".".bytes + signed_decimal(number) + marks.bytes
      }))
}

pub spec fn is_already_beside(subtitle: Subtitle, recording: File) -> Bool {
  any place: File {
    is_beside(place, recording, subtitle.marks) and subtitle.file.is_at(place)
  }
}

pub spec fn is_among(subtitle: Subtitle, moves: [SubtitleMove]) -> Bool {
  any move in moves { move.from == subtitle.file and move.marks == subtitle.marks }
}

// No subtitle is left behind, and each keeps its marks.
pub spec fn bring_all(moves: [SubtitleMove], subtitles: [Subtitle], home: File) -> Bool {
  every subtitle in subtitles {
    is_among(subtitle, moves) or is_already_beside(subtitle, home)
  }
}

pub spec fn bring_only(moves: [SubtitleMove], subtitles: [Subtitle]) -> Bool {
  every move in moves {
    any subtitle in subtitles { move.from == subtitle.file and move.marks == subtitle.marks }
  }
}

// `taken` has the key of every path that's in use or promised, and gets those of the new names.
pub fn Bundle.new(
  take recording: Recording,
  subtitles: [Subtitle],
  edit taken: Set<Text>,
) -> Bundle {
  claim result.recording == recording
  claim bring_all(result.subtitles, subtitles, recording.home)
  claim bring_only(result.subtitles, subtitles)

  var moves = List<SubtitleMove>()

  // An .idx and its .sub only work while they have the same name, so they're numbered together.
  groups = subtitles.group_by(subtitle => (subtitle.file.folder, subtitle.file.stem)).values()
  prove every subtitle in subtitles {
    any twins in groups { twins.has(subtitle) }
  }

  prove every twins in groups {
    every twin in twins { subtitles.has(twin) }
  }

  for at, twins in groups {
    invariant every i in 0..at { bring_all(moves, groups[i], recording.home) }

    moves += name_twins(recording.home, twins, edit taken)
  }

  Bundle { recording, subtitles: moves }
}

// Gives them all the first number at which none of their new names is taken.
fn name_twins(home: File, twins: [Subtitle], edit taken: Set<Text>) -> List<SubtitleMove> {
  claim end_beside(result, home) and bring_all(result, twins, home) and bring_only(result, twins)

  var number = 1
  while twins.any(twin => is_blocked(twin.file, place_beside(home, twin, number), taken)) {
    number += 1
  }

  var moves = List<SubtitleMove>()
  for at, twin in twins {
    invariant every i in 0..at {
      is_among(twins[i], moves) or is_already_beside(twins[i], home)
    }

    to = place_beside(home, twin, number)
    if twin.file.is_at(to) { continue }

    taken.add(path_key(to.path()))
    moves.push(SubtitleMove { from: twin.file, marks: twin.marks, to })
  }

  moves
}

// A second subtitle in the same language gets a number. That comes before the marks, since players
// look for those at the end.
fn place_beside(home: File, subtitle: Subtitle, number: Int) -> File {
  claim is_beside(result, home, subtitle.marks) and result.extension == subtitle.file.extension

  counter = if number == 1 { "" } else { ".{number}" }
  File {
    folder: home.folder,
    stem: home.stem + counter + subtitle.marks,
    extension: subtitle.file.extension,
  }
}

fn is_blocked(from: File, to: File, taken: Set<Text>) -> Bool {
  taken.has(path_key(to.path())) and not from.is_at(to)
}

pub fn Bundle.place_in_guide(self) -> (Number, Number) {
  @recording.span().map(span => (span.season, span.first)) else (0, 0)
}

pub data Move { from: Text, to: Text }

pub spec fn Bundle.has_move(self, from: Str, to: Str) -> Bool {
  (@recording.outcome is :shelve(_)
      and from == @recording.file.path()
      and to == @recording.home.path())
    or (any subtitle in @subtitles { from == subtitle.from.path() and to == subtitle.to.path() })
}

pub fn Bundle.moves(self) -> List<Move> {
  claim every move in result { @has_move(move.from, move.to) }
  claim every subtitle in @subtitles {
    any move in result {
      move.from == subtitle.from.path() and move.to == subtitle.to.path()
    }
  }

  // The recording comes first, so that a subtitle is never on the shelf without it.
  claim if @recording.outcome is :shelve(_) {
    result.size > 0
      and result[0].from == @recording.file.path()
      and result[0].to == @recording.home.path()
  }

  var moves =
    @subtitles.map(subtitle => Move { from: subtitle.from.path(), to: subtitle.to.path() })
  if @recording.outcome is :shelve(_) {
    moves.insert(0, Move { from: @recording.file.path(), to: @recording.home.path() })
  }

  moves
}
