// Turns what was decided for each file into the plan's bundles and its list of files that stay.
part of plan

// Whether the plan does all that was decided for these files, and moves nothing else.
spec fn carries_out(plan: Plan, recordings: [Recording], subtitles: [Paired]) -> Bool {
  (every recording in recordings { has_recording(plan, recording) })
    and (every subtitle in subtitles { has_subtitle(plan, subtitle, recordings) })
    and (every bundle in plan.bundles { was_decided(bundle, recordings, subtitles) })
}

// A file that stays is listed with its reason and all of its readings.
spec fn lists(staying: [Staying], file: File, doubt: Doubt, readings: [Reading]) -> Bool {
  any entry in staying {
    entry.path == file.path() and entry.doubt == doubt and entry.readings == readings
  }
}

spec fn has_recording(plan: Plan, recording: Recording) -> Bool {
  match recording.outcome {
    :stay(doubt) => lists(plan.staying, recording.file, doubt, recording.readings)
    :shelve(_) => any bundle in plan.bundles { bundle.recording == recording }
    :in_place(_) | :skipped(_) => true
  }
}

spec fn has_subtitle(plan: Plan, subtitle: Paired, recordings: [Recording]) -> Bool {
  match subtitle.pairing {
    :stay(doubt) => lists(plan.staying, subtitle.file, doubt, subtitle.readings)
    :follows(at, _) if at >= recordings.size => false
    :follows(at, _) if recordings[at].stays() => any entry in plan.staying {
      entry.path == subtitle.file.path()
    }
    :follows(at, marks) =>
      is_brought(Subtitle { file: subtitle.file, marks }, recordings[at], plan.bundles)
  }
}

spec fn is_brought(subtitle: Subtitle, recording: Recording, bundles: [Bundle]) -> Bool {
  is_already_beside(subtitle, recording.home)
    or (any bundle in bundles {
      bundle.recording == recording and is_among(subtitle, bundle.subtitles)
    })
}

spec fn was_decided(bundle: Bundle, recordings: [Recording], subtitles: [Paired]) -> Bool {
  any at in 0..recordings.size {
    bundle.recording == recordings[at]
      and not recordings[at].stays()
      and (every move in bundle.subtitles { is_paired(subtitles, move.from, at, move.marks) })
  }
}

spec fn is_paired(subtitles: [Paired], file: File, owner: Int, marks: Str) -> Bool {
  any subtitle in subtitles {
    subtitle.file == file
      and subtitle.pairing is :follows(at, found)
      and at == owner
      and found == marks
  }
}

spec fn are_in_turn(bundles: [Bundle]) -> Bool {
  every i in 0..bundles.size, j in 0..i { bundles[j].recording.turn <= bundles[i].recording.turn }
}

// Returns a bundle for each recording that has anything to move.
fn bundle_up(recordings: [Recording], subtitles: [Paired], edit taken: Set<Text>) -> List<Bundle> {
  claim are_in_turn(result)
  claim every bundle in result { was_decided(bundle, recordings, subtitles) }
  claim every recording in recordings {
    if recording.outcome is :shelve(_) {
      any bundle in result { bundle.recording == recording }
    }
  }

  claim every subtitle in subtitles {
    if subtitle.pairing is :follows(at, marks) {
      at < recordings.size
        and (recordings[at].stays()
          or is_brought(Subtitle { file: subtitle.file, marks }, recordings[at], result))
    }
  }

  followers = followers_of(recordings.size, subtitles)
  var bundles = List<Bundle>()
  for at, recording in recordings {
    invariant every bundle in bundles { was_decided(bundle, recordings, subtitles) }
    invariant every i in 0..at {
      if recordings[i].outcome is :shelve(_) {
        any bundle in bundles { bundle.recording == recordings[i] }
      }
    }

    invariant every i in 0..at {
      if not recordings[i].stays() {
        every follower in followers[i] { is_brought(follower, recordings[i], bundles) }
      }
    }

    if recording.stays() { continue }
    bundle = Bundle(recording, followers[at], edit taken)
    if recording.outcome is :shelve(_) or not bundle.subtitles.is_empty() { bundles.push(bundle) }
  }

  in_moving_order(bundles)
}

fn in_moving_order(bundles: [Bundle]) -> List<Bundle> {
  claim every bundle in bundles { result.has(bundle) }
  claim every bundle in result { bundles.has(bundle) }
  claim are_in_turn(result)

  bundles.sorted_by(bundle => (bundle.recording.turn, bundle.place_in_guide()))
}

// Returns the subtitles of each of `count` recordings.
fn followers_of(count: Size, subtitles: [Paired]) -> List<List<Subtitle>> {
  claim result.size == count
  claim every subtitle in subtitles {
    if subtitle.pairing is :follows(at, marks) {
      at < count and result[at].has(Subtitle { file: subtitle.file, marks })
    }
  }

  claim every at in 0..count {
    every follower in result[at] { is_paired(subtitles, follower.file, at, follower.marks) }
  }

  var followers = List.filled(count, List<Subtitle>())
  for subtitle in subtitles {
    :follows(owner, marks) = subtitle.pairing else continue
    followers[owner].push(Subtitle { file: subtitle.file, marks })
  }

  followers
}

fn list_staying(
  second_names: Map<Text, Text>,
  recordings: [Recording],
  subtitles: [Paired],
) -> List<Staying> {
  claim every recording in recordings {
    if recording.outcome is :stay(doubt) {
      lists(result, recording.file, doubt, recording.readings)
    }
  }

  claim every subtitle in subtitles {
    match subtitle.pairing {
      :stay(doubt) => lists(result, subtitle.file, doubt, subtitle.readings)
      :follows(at, _) => at >= recordings.size
        or not recordings[at].stays()
        or (any entry in result { entry.path == subtitle.file.path() })
    }
  }

  spares = second_names.filter_map((path, shelved_path) => Staying {
    path: (try File.at(path)).path(),
    doubt: :second_name(shelved_path),
  })

  unshelved = recordings.filter_map(recording => {
    :stay(doubt) = recording.outcome else return none
    Staying { path: recording.file.path(), doubt, readings: recording.readings }
  })

  left = subtitles.filter_map(subtitle => match subtitle.pairing {
    :stay(doubt) => Staying { path: subtitle.file.path(), doubt, readings: subtitle.readings }
    :follows(at, _) if recordings[at].stays() => Staying {
      path: subtitle.file.path(),
      doubt: :recording_stays(recordings[at].file.path()),
    }
    :follows(_, _) => none
  })

  in_path_order(spares + unshelved + left)
}

fn in_path_order(staying: [Staying]) -> List<Staying> {
  claim every entry in staying { result.has(entry) }

  staying.sorted_by(entry => entry.path)
}
