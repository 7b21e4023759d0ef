// Cuts a subtitle's name into a recording's name and a rest, and reads that rest.
part of subtitles

// Each way to cut a stem into a recording's name and what follows it, longest name first.
fn cuts(stem: Str) -> List<(Str, Str)> {
  claim every cut in result { is_cut(stem, cut.0, cut.1) }
  claim every start: Text, rest: Text {
    if is_cut(stem, start, rest) {
      any cut in result { cut.0 == start and cut.1 == rest }
    }
  }

  claim every i in 0..result.size, j in 0..i { result[i].0.size < result[j].0.size }

  var found = List<(Str, Str)>()
  for end in reverse 1..stem.size + 1 {
    invariant every cut in found { is_cut(stem, cut.0, cut.1) and cut.0.size >= end }
    invariant every size in end..stem.size + 1 {
      if size == stem.size or separators.has(stem[size]) {
        any cut in found { cut.0.size == size }
      }
    }

    if end == stem.size or separators.has(stem[end]) { found.push((stem[..end], stem[end..])) }
  }

  found
}

// The recording in this folder whose name is the longest start of the stem, and the stem's rest.
fn Owners.longest_name_in(self, folder: Str, stem: Str) -> (Size, Text)? {
  claim if result is some((at, rest)) {
    at < @recordings.size and any start: Text {
      is_cut(stem, start, rest) and has_key(@aliases, at, stem_key(folder, start))
    }
  }

  claim every start: Text, rest: Text {
    if is_cut(stem, start, rest) and @is_longest_name(folder, stem, start) {
      result is some((at, found))
        and has_key(@aliases, at, stem_key(folder, start))
        and found == rest
    }
  }

  for (start, rest) in cuts(stem) {
    if @named(start, [folder]) is some(at) { return (at, rest) }
  }

  none
}

// The same, but it passes over a name if the rest of the stem points to another episode. It returns
// the subtitle's marks in place of that rest.
fn Owners.tying_name_in(
  self,
  guide: Guide,
  folder: Str,
  stem: Str,
  readings: Readings,
) -> (Size, Text)? {
  claim if result is some((at, _)) { @is_namesake(at, stem, readings) }
  claim every start: Text, rest: Text {
    if is_cut(stem, start, rest)
        and @is_longest_name(folder, stem, start)
        and not rest_points_to_episode(start, rest, readings) {
      result is some((at, marks))
        and has_key(@aliases, at, stem_key(folder, start))
        and (not is_dotted(rest) or marks == rest)
    }
  }

  all = cuts(stem)
  for done, (start, rest) in all {
    invariant every i in 0..done {
      not @is_longest_name(folder, stem, all[i].0)
        or rest_points_to_episode(all[i].0, all[i].1, readings)
    }

    at = @named(start, [folder]) else continue
    recording = @recordings[at]
    is_shelved_beside =
      recording.span() is not none and recording.home.stem == start and rest.starts_with(".")
    is_tied = is_only_marks(rest)
      or is_shelved_beside
      or readings.allows(recording.span())
      or not rest_points_to_episode(start, rest, readings)
    if is_tied { return (at, marks_after(guide, recording, stem, start.size)) }
  }

  none
}

// "Storm Warning.srt" starts like "Storm.mkv", but the rest of it points to another episode.
fn rest_points_to_episode(start: Str, rest: Str, readings: Readings) -> Bool {
  if is_only_marks(rest) { return false }

  is_code = tokenize(rest).first() is some(token) and is_code_or_month(token.text)
  readings.depends_on_more_than(
    tokenize(without_regions(start)).size + (if is_code { 1 } else { 0 })
  )
}

fn Owners.adds_nothing(self, guide: Guide, at: Size, stem: Str, rest: Str) -> Bool {
  adds_no_episode(guide, stem[..stem.size - rest.size], rest, @recordings[at].episode())
}

fn Owners.marks_for(self, guide: Guide, at: Size, stem: Str, rest: Str) -> Text {
  marks_after(guide, @recordings[at], stem, stem.size - rest.size)
}

// The marks of a subtitle whose first `end` bytes are its recording's name. If a dot follows that,
// all the rest is kept as it's written, which is how a shelved name stays the same.
fn marks_after(guide: Guide, recording: Recording, stem: Str, end: Size) -> Text {
  claim every start: Text, rest: Text {
    if is_cut(stem, start, rest) and start.size == end and is_dotted(rest) { result == rest }
  }

  if end == stem.size { return "" }
  rest = if stem.get(end) is some('-' | '_') {
    rest_with_tag(stem, end, phrases(guide, recording.span()))
  } else {
    stem[end..]
  }

  if is_only_marks(rest) {
    return if rest.starts_with(".") { rest } else { marks_in(rest) }
  }

  if rest.starts_with(".") {
    as_written(rest)
  } else {
    marks_in(rest, phrases(guide, recording.span()))
  }
}

fn phrases(guide: Guide, span: Span?) -> List<Text> {
  series_names(guide) + [initials(guide) else "", span.map(known => guide.title_of(known)) else ""]
}
