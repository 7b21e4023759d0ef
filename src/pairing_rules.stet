// The rules that tie a subtitle to a recording, in the order that `Owners.pair` tries them. Each
// returns none if it doesn't apply. Those that take a `name` get the subtitle's unpacked one.
part of subtitles

// It has the name of an extra or a skipped recording, in any folder, and that name couldn't be the
// real episode's, as "S01E02 trailer" and "Low Tide interview" couldn't.
fn Owners.pair_by_sidelined_name(self, guide: Guide, file: File) -> Pairing? {
  claim if result is some(pairing) {
    pairing is :follows(at, _) and @is_sidelined(at) and @starts_name_anywhere(at, file.stem)
  }

  for (start, rest) in cuts(file.stem) {
    found = @by_name.get(path_key(start)) else continue
    if not found.all(((at, _)) => @is_sidelined(at)) { return none }
    if not is_no_episodes_name(guide, file.stem, start, rest) { continue }

    // Many folders may each have a "sample".
    above = outermost_recording_folder(file.folder)
    (nearest, _) = try found.min_by(((at, _)) => distance(@recordings[at].file.folder, file, above))
    prove has_stem(@aliases, nearest, path_key(start))
    return :follows(nearest, "")  // It stays, and keeps its name.
  }

  none
}

fn is_no_episodes_name(guide: Guide, stem: Str, start: Str, rest: Str) -> Bool {
  context = Context { is_subtitle: true }
  alone = read_name(guide, start, context)
  (is_clip_name(guide, stem) or (alone.has_clue() and alone.has_stray_words))
    and not rest_points_to_episode(start, rest, read_name(guide, stem, context))
}

// Orders the folders that a subtitle's recording may be in: its own, the one `above` its Subs
// folder, those below that, and then all others.
fn distance(folder: Str, subtitle: File, above: Str) -> Int {
  is_below = folder.starts_with(above) and folder.get(above.size) is some('/')
  [folder == subtitle.folder, folder == above, is_below].find(true) else 3
}

// A track is named after a recording beside it, as 02_en.srt is after 02.mkv.
fn Owners.pair_track_by_name_beside(self, guide: Guide, file: File) -> Pairing? {
  (at, rest) = try @longest_name_in(file.folder, file.stem)
  is_numbered = is_track_number(file.stem.cut('_').0)
  :follows(at, if is_numbered { as_written(rest) } else { @marks_for(guide, at, file.stem, rest) })
}

// Any other subtitle is, and the rest of its name points to no other episode.
fn Owners.pair_by_name_beside(self, guide: Guide, file: File, readings: Readings) -> Pairing? {
  if @longest_name_in(file.folder, file.stem) is some((at, rest)) {
    start = file.stem[..file.stem.size - rest.size]
    if not rest_points_to_episode(start, rest, readings)
        or @adds_nothing(guide, at, file.stem, rest) {
      return :follows(at, @marks_for(guide, at, file.stem, rest))
    }
  }

  (at, marks) = try @tying_name_in(guide, file.folder, file.stem, readings)
  :follows(at, marks)
}

// A track is named after a recording above its Subs folder. The 2 of 2_English is no such name.
fn Owners.pair_track_by_name_above(self, guide: Guide, file: File) -> Pairing? {
  claim if result is some(pairing) { pairing is :follows(at, _) and @starts_name_near(at, file) }

  if is_track_number(file.stem.cut('_').0) { return none }
  for folder in recording_folders(file.folder) {
    (at, rest) = @longest_name_in(folder, file.stem) else continue
    return :follows(at, @marks_for(guide, at, file.stem, rest))
  }

  none
}

// A track's folder has just one recording, or is named after one.
fn Owners.pair_track_by_folder(self, guide: Guide, track: Track) -> Pairing? {
  claim if result is some(pairing) {
    pairing is :follows(at, marks)
      and marks == track.marks
      and (@is_alone_in(at, track.folder) or @is_called(at, @folder_name(track.folder)))
  }

  places = [track.folder] + recording_folders(split_path(track.folder).0)
  at = @only_recording(guide, track.folder) else try @named(@folder_name(track.folder), places)
  :follows(at, track.marks)
}

// Otherwise a track follows the episode that its folder's name gives, or stays.
fn Owners.pair_track_by_episode(self, track: Track, readings: Readings) -> Pairing {
  claim names_tie(result, readings)
  claim if result is :follows(at, marks) { marks == track.marks and @is_read_as(at, readings) }

  match readings.verdict() {
    :sure(span) => :follows(@by_span.get(span) else return :stay(:no_recording(span)), track.marks)
    :unsure(doubt) => :stay(doubt)
  }
}

// It's named after a recording above its Subs folder.
fn Owners.pair_by_name_above(self, guide: Guide, name: File, readings: Readings) -> Pairing? {
  claim if result is some(pairing) {
    pairing is :follows(at, _) and @is_namesake(at, name.stem, readings)
  }

  for folder in recording_folders(name.folder) {
    (at, marks) = @tying_name_in(guide, folder, name.stem, readings) else continue
    return :follows(at, marks)
  }

  none
}

// It's named after a recording in an unrelated folder.
fn Owners.pair_by_name_elsewhere(self, guide: Guide, name: File, readings: Readings) -> Pairing? {
  claim if result is some(pairing) { names_tie(pairing, readings) }
  claim if result is some(:follows(at, _)) { @is_namesake(at, name.stem, readings) }

  at = try @search_everywhere(guide, name, readings)
  span = @recordings[at].span() else return :follows(at, "")  // It stays, and keeps its name.

  // Each folder has its own scheme, so 102 may be another episode here than where its namesake is.
  if readings.rejects(span) { return :stay(:unlike_namesake(span)) }
  :follows(at, marks_past_episode(guide, name, readings, span))
}

// A recording in any folder whose name starts this one. A name such as "video" means nothing
// outside its own folder, and one such as "03" means something else in each season's.
fn Owners.search_everywhere(self, guide: Guide, name: File, readings: Readings) -> Size? {
  claim if result is some(at) { @is_namesake(at, name.stem, readings) }

  for (start, rest) in cuts(name.stem) {
    everywhere = @by_name.get(path_key(start)) else continue
    alone = read_name(guide, start)
    if not alone.has_clue() or rest_points_to_episode(start, rest, readings) { continue }

    season = season_of_folder(name.folder)
    suits_any_season = season is none and means_same_in_any_season(alone)
    var found = everywhere.filter(((_, theirs)) => theirs == season or suits_any_season)

    // Sample/S01E02.mkv only has the subtitles in other folders if no real recording could.
    has_real = found.any(((at, _)) => not @is_sidelined(at))
      or (readings.verdict() is :sure(own) and @by_span.has(own))
    if has_real { found.retain(((at, _)) => not @is_sidelined(at)) }
    (first, _) = found.first() else continue

    // If the recordings of one name go different ways, only the subtitle's readings can choose.
    span = @recordings[first].span()
    return if found.all(((at, _)) => @recordings[at].span() == span) { first } else { none }
  }

  none
}

fn means_same_in_any_season(name: Readings) -> Bool {
  is_sure = name.verdict() is :sure(_)
  name.hits.any(hit => hit.scheme is :marked | :date(_) or (hit.scheme == :title and is_sure))
}

// A name such as "English", which has only marks and no sure episode, belongs to the nearest
// recording, if there's just one.
fn Owners.pair_by_lone_recording(self, guide: Guide, name: File, readings: Readings) -> Pairing? {
  claim if result is some(pairing) {
    pairing is :follows(at, _) and is_only_marks(name.stem) and @is_alone_above(at, name.folder)
  }

  if readings.verdict() is :sure(_) or not is_only_marks(name.stem) { return none }
  folders = recording_folders(name.folder)
  nearest = try folders.first_where(folder => not @residents(guide, folder).is_empty())
  :follows(try @only_recording(guide, nearest), marks_in(name.stem))
}

// Otherwise it follows the episode that its own name gives, or stays.
fn Owners.pair_by_episode(self, guide: Guide, name: File, readings: Readings) -> Pairing {
  claim names_tie(result, readings)
  claim if result is :follows(at, _) { @is_read_as(at, readings) }

  match readings.verdict() {
    :sure(span) => {
      at = @by_span.get(span) else return :stay(:no_recording(span))
      :follows(at, marks_past_episode(guide, name, readings, span))
    }
    :unsure(doubt) => :stay(doubt)
  }
}

fn marks_past_episode(guide: Guide, name: File, readings: Readings, span: Span) -> Text {
  marks_in(name.stem, phrases(guide, span), readings.told_end(span))
}
