// The terms that the claims about pairing use. `at` is a recording's position.
part of subtitles

// Whether the recording has this name, in any folder.
spec fn Owners.is_called(self, at: Int, stem: Str) -> Bool {
  has_stem(@aliases, at, path_key(stem))
    or (any folder: Text { has_key(@aliases, at, stem_key(folder, stem)) })
}

// Whether this stem starts with one of the recording's names. If the stem is a tie, the rest of it
// mustn't be what makes it one, unless that start is the recording's name on the shelf.
spec fn Owners.is_namesake(self, at: Int, stem: Str, readings: Readings) -> Bool {
  any start: Text, rest: Text {
    is_cut(stem, start, rest)
      and @is_called(at, start)
      and (not is_tie(readings.all)
        or not rest_points_to_episode(start, rest, readings)
        or @recordings.get(at)?.home.stem == start)
  }
}

// Whether it's the subtitle's longest namesake beside it, and the rest adds no episode to its name.
spec fn Owners.is_bound_beside(self, guide: Guide, at: Size, file: File) -> Bool {
  @longest_name_in(file.folder, file.stem) is some((found, rest))
    and found == at
    and @adds_nothing(guide, at, file.stem, rest)
}

spec fn is_cut(stem: Str, start: Str, rest: Str) -> Bool {
  stem.bytes == start.bytes + rest.bytes
    and start.size > 0
    and (rest.size == 0 or separators.has(rest.bytes[0]))
}

// Whether it's the only recording in this folder, or in one above it.
spec fn Owners.is_alone_above(self, at: Int, folder: Str) -> Bool {
  any above: Text { is_within(folder, above) and @is_alone_in(at, above) }
}

// Whether one reading is better than all the others, and is this recording's episode.
spec fn Owners.is_read_as(self, at: Int, readings: Readings) -> Bool {
  readings.objection is none
    and @recordings.get(at) is some(recording)
    and recording.span() is some(span)
    and is_clear(readings.all, span)
}

// The grounds on which a subtitle that isn't a track may follow a recording.
spec fn Owners.may_follow(self, at: Int, name: File, readings: Readings) -> Bool {
  @is_namesake(at, name.stem, readings)
    or (is_only_marks(name.stem) and @is_alone_above(at, name.folder))
    or @is_read_as(at, readings)
}

// The grounds on which a folder's tracks may follow a recording. The readings are the folder's.
spec fn Owners.owns_folder(self, at: Int, folder: Str, readings: Readings) -> Bool {
  @is_alone_in(at, folder) or @is_called(at, @folder_name(folder)) or @is_read_as(at, readings)
}

spec fn Owners.starts_name_in(self, at: Int, folder: Str, stem: Str) -> Bool {
  any start: Text, rest: Text {
    is_cut(stem, start, rest) and has_key(@aliases, at, stem_key(folder, start))
  }
}

spec fn Owners.starts_name_anywhere(self, at: Int, stem: Str) -> Bool {
  any start: Text, rest: Text { is_cut(stem, start, rest) and @is_called(at, start) }
}

// Whether a track is named after a recording beside it, or after one above it unless it has a name
// such as 2_English.
spec fn Owners.starts_name_near(self, at: Int, file: File) -> Bool {
  @starts_name_in(at, file.folder, file.stem)
    or (not is_track_number(file.stem.cut('_').0)
      and (any above: Text {
        is_within(file.folder, above) and @starts_name_in(at, above, file.stem)
      }))
}

// Whether a recording in this folder is called `start`, and none there has a longer start of the
// stem.
spec fn Owners.is_longest_name(self, folder: Str, stem: Str, start: Str) -> Bool {
  @has_name(folder, start)
    and (every longer: Text {
      if stem.bytes.starts_with(longer.bytes) and longer.size > start.size {
        not @has_name(folder, longer)
      }
    })
}

spec fn Owners.has_name(self, folder: Str, stem: Str) -> Bool {
  any alias in @aliases {
    stem_key(alias.file.folder, alias.file.stem) == stem_key(folder, stem)
  }
}

// True of ".pt-BR.forced", of any other text after a single dot, and of no text at all.
spec fn is_dotted(rest: Str) -> Bool {
  rest.size == 0 or (rest.bytes[0] == '.' and starts_mark(rest.bytes[1..]))
}

spec fn starts_mark(text: [u8]) -> Bool { text.size > 0 and text[0] is not ' ' | '.' | '_' | '-' }

// A tie that stays is reported as one, unless the name has a worse fault.
spec fn names_tie(pairing: Pairing, readings: Readings) -> Bool {
  :stay(doubt) = pairing else return true
  not is_tie(readings.all) or doubt == (readings.objection else :tie)
}
