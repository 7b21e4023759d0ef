// The guide that most tests use. Its running numbers above 100 can also be read as a season and an
// episode, and two of its dates are each other with the day and the month swapped.
import ./bundles { Move }
import ./file_names { split_path }
import ./guide { Guide }
import ./plan { Listing, Plan, make_plan }

pub const guide_text: Str = """
  Series: Harbour Lights
  Also: Havenlichten
  Season 1
  1   2019-03-04 The Arrival
  2   2019-03-11 Low Tide
  3   2019-04-03 The Lighthouse Keeper's Daughter
  4-5 2019-04-17 The Storm
  6   2019-04-24 Storm Warning
  Season 2
  1   2020-01-13 Room 101
  2   2020-01-20 Wrecked, Part 1
  3   2020-01-20 Wrecked, Part 2
  4   2020-01-27 Let It Be
  5   2020-02-03 High Tide
  Season 3
  1 #100 2021-01-18 Homecoming
  2      2021-01-25 Salvage
  3      2021-02-01 The French Connection
  4      2021-02-08 Café Society
  Specials
  1   2019-12-25 A Harbour Christmas
  2   2020-12-25 Behind the Scenes
  """

pub fn sample_guide() -> Guide {
  guide.parse(guide_text) catch _ { panic("the sample is valid") }
}

// The sample guide, with a "Skip:" line for each of these folders.
pub fn guide_skipping(folders: [Text]) -> Guide {
  lines = folders.map(folder => "\nSkip: {folder}").join("")
  guide.parse(guide_text + lines) catch _ { panic("the paths are valid") }
}

// Its titles have pieces that are also subtitles' marks: Signs, Latin and the code war.
pub const signs_text: Str = """
  Series: Harbour Lights
  Season 1
  1 The Arrival
  2 Low Tide
  3 Vital Signs
  4 Latin Lover
  6 Storm Warning
  7 Storm
  Season 2
  1 #101 Homecoming
  2 Salvage
  3 Night Watch
  Specials
  1 A Harbour Christmas
  """

pub fn signs_guide() -> Guide {
  guide.parse(signs_text) catch _ { panic("the sample is valid") }
}

// What becomes of each file, in a word or two. A subtitle's is its new name, less series and title.
pub fn outcomes(files: [Text], episodes: Guide = sample_guide()) -> List<Text> {
  plan = make_plan(episodes, Listing { files })
  var found = Map<Text, Text>()
  for staying in plan.staying {
    found[staying.path] = "{staying.doubt}".trim_prefix(":").cut('(').0
  }

  for bundle in plan.bundles {
    label = bundle.recording.span()?.label() else "no span"
    if bundle.recording.home != bundle.recording.file {
      found[bundle.recording.file.path()] = label
    }

    for subtitle in bundle.subtitles {
      found[subtitle.from.path()] =
        label + subtitle.to.name().trim_prefix(bundle.recording.home.stem)
    }
  }

  files.map(path => found.get(path) else "in place")
}

// Whether an outcome is a new name, which starts with its label, and not a reason to stay.
pub fn is_shelved(outcome: Str) -> Bool { outcome.starts_with("S") }

// The plan that skipping these folders should give. Their recordings hold subtitles as extras do,
// so it makes them extras, and then leaves them out of the list. Their other files are taken away.
pub fn plan_without(skipped: [Text], files: [Text]) -> Plan {
  var kept = List<Text>(), extras = List<Text>()
  for path in files {
    (folder, name) = split_path(path)
    if not skipped.any(start => path.lower_ascii().starts_with("{start}/")) {
      kept.push(path)
    } else if not path.ends_with(".srt") {
      extras.push("{folder}/Samples/{name}")
    }
  }

  var plan = make_plan(sample_guide(), Listing { files: kept + extras })
  plan.staying.retain(entry => not extras.has(entry.path))
  for edit entry in plan.staying {
    if entry.doubt is :recording_stays(path) and extras.has(path) {
      entry.doubt = :recording_stays(path.replace("/Samples/", "/"))
    }
  }

  plan
}

// Makes these moves, and checks that none of them lands on a file. Each file keeps its position.
// Only an undo `may_differ_in_case` from a path that's taken, since it restores what was there.
pub fn moved(files: [Text], moves: [Move], may_differ_in_case: Bool = false) -> List<Text> {
  var paths = copy files
  for move in moves {
    expect not paths.has(move.to)
    expect may_differ_in_case or not paths.any(path => path.equals_no_case_ascii(move.to))
    at = paths.find(move.from) else panic("only a file that's there is moved")
    paths[at] = move.to
  }

  paths
}

// The folder after a run that's cut short once it has made `count` moves.
pub fn after_moves(listing: Listing, count: Int, episodes: Guide = sample_guide()) -> Listing {
  moves = make_plan(episodes, listing).moves()
  Listing {
    files: moved(listing.files, moves.first_items(count)).sorted(),
    history: listing.history.with_moves(listing.files, moves),
  }
}
