// Works out every move from the names in the folder, without touching the disk.
import ./bundles { Bundle, Move, Subtitle }
import ./file_names { File, path_key }
import ./guide { Guide }
import ./history { History }
import ./neighbors { Name, read_together }
import ./recordings { Recording, have_own_numbers, settle_clashes }
import ./subtitle_folders { outermost_recording_folder }
import ./subtitles { Owners }
import ./verdict { Doubt, Reading }

// `others` are the folders and links, which are never moved but whose names are taken. The
// folder's own name may say which season it holds.
pub data Listing {
  name: Text = "",
  files: List<Text>,
  others: List<Text> = [],
  history: History = History {},
  // old paths that still lead to the files at these new ones
  second_names: Map<Text, Text> = Map(),
}

pub data Staying { file: File, doubt: Doubt, readings: List<Reading> }

// Each bundle has something to move, and they're in the guide's order. `in_place` counts
// recordings.
pub data Plan { bundles: List<Bundle> = [], staying: List<Staying> = [], in_place: Int = 0 }

pub fn Plan.moves(self) -> List<Move> { @bundles.flat_map(bundle => bundle.moves()) }

pub fn make_plan(guide: Guide, listing: Listing) -> Plan {
  var taken = Set.of((listing.files + listing.others).map(path => path_key(path)))
  recordings = plan_recordings(guide, listing, taken)
  var plan = Plan {}
  for path, shelved_path in listing.second_names {
    file = File.at(path) else continue
    plan.staying.push(Staying { file, doubt: :second_name(shelved_path), readings: [] })
  }

  followers = pair_subtitles(guide, listing, recordings, edit plan.staying)
  for at, recording in recordings {
    match recording.outcome {
      :shelve(_) => {}
      :in_place(_) => plan.in_place += 1
      :stay(doubt) => {
        plan.staying.push(Staying { file: recording.file, doubt, readings: recording.readings })
        for subtitle in followers[at] {
          with_it: Doubt = :recording_stays(recording.file.path())
          plan.staying.push(Staying { file: subtitle.file, doubt: with_it, readings: [] })
        }

        continue
      }
    }

    bundle = Bundle(recording, followers[at], edit taken)
    if recording.outcome is :shelve(_) or not bundle.subtitles.is_empty() {
      plan.bundles.push(bundle)
    }
  }

  plan.bundles.sort_by(
    bundle => bundle.recording.span().map(span => (span.season, span.first)) else (0, 0)
  )
  plan.staying.sort_by(staying => staying.file.path())
  plan
}

fn Listing.parsed(self) -> List<File> {
  @files.filter(path => not @second_names.has(path)).filter_map(path => File.at(path))
}

// The files in the same order, and after them their former names, which are neighbors too.
fn Listing.with_former(self, files: [File]) -> List<File> {
  files + files.flat_map(file => @history.former_names(file))
}

fn Listing.name_of(self, file: File) -> Name {
  // A subtitle is read as if it lay among the recordings, and not in a folder such as Subs/English.
  is_subtitle = file.is_subtitle()
  folder = if is_subtitle { outermost_recording_folder(file.folder) } else { file.folder }
  Name { folder: "{@name}/{folder}", stem: file.stem, is_subtitle }
}

fn plan_recordings(guide: Guide, listing: Listing, taken: Set<Text>) -> List<Recording> {
  claim have_own_numbers(result)

  files = listing.parsed().filter(file => file.is_recording())
  readings = read_together(guide, listing.with_former(files).map(file => listing.name_of(file)))
  var recordings = List.filled_by(files.size, at => Recording(guide, files[at], readings[at]))
  for edit recording in recordings {
    if recording.outcome is not :shelve(_) { continue }
    path = recording.home.path()
    if taken.has(path_key(path)) { recording.hold_back(:name_taken(path)) }
  }

  settle_clashes(recordings)
}

// Returns each recording's subtitles, and adds those that have no recording to `staying`.
fn pair_subtitles(
  guide: Guide,
  listing: Listing,
  recordings: [Recording],
  edit staying: List<Staying>,
) -> List<List<Subtitle>> {
  // Recordings are neighbors to subtitles, but not the other way around, so that a subtitle from
  // elsewhere can't change how a recording is read.
  files = listing.parsed().filter(file => file.is_subtitle())
  neighbors = recordings.map(recording => recording.file)
  owners = Owners(recordings, listing.history, listing.name)
  unpacked = listing.with_former(files).map(file => owners.unpack(guide, file))
  names = (unpacked + listing.with_former(neighbors)).map(file => listing.name_of(file))
  readings = read_together(guide, names)

  var followers = List.filled(recordings.size, List<Subtitle>())
  for at, file in files {
    match owners.pair(guide, file, readings[at]) {
      :follows(owner, marks) => followers[owner].push(Subtitle { file, marks })
      :stay(doubt) => staying.push(Staying { file, doubt, readings: readings[at].all })
    }
  }

  followers
}
