// Works out every move from the names in the folder, without touching the disk.
part assembly

import ./bundles { Bundle, Move, Subtitle, is_already_beside, is_among }
import ./file_names { File, path_key }
import ./guide { Guide }
import ./history { History }
import ./neighbors { Name, read_together }
import ./recordings { Recording, have_own_numbers, settle_clashes, settle_turns, wait_their_turns }
import ./shelf_names { episode_if_in_place, reserved_numbers, shelved_as }
import ./skips { Skips }
import ./span { Span }
import ./subtitle_folders { outermost_recording_folder }
import ./subtitles { Owners, Pairing }
import ./verdict { Doubt, Reading }

// `others` are the folders and links, which are never moved but whose names are taken. The
// folder's own name may say which season it holds.
pub data Listing {
  name: Text = "",
  files: List<Text>,
  others: List<Text> = [],
  folders: Set<Text> = Set(),  // those of the others that are folders, and can be read
  history: History = History {},
  // old paths that still lead to the files at these new ones
  second_names: Map<Text, Text> = Map(),
}

pub data Staying { file: File, doubt: Doubt, readings: List<Reading> = [] }

// Each bundle has something to move, and they're in the order to move them. `in_place` counts
// recordings.
pub data Plan { bundles: List<Bundle> = [], staying: List<Staying> = [], in_place: Int = 0 }

pub fn Plan.moves(self) -> List<Move> { @bundles.flat_map(bundle => bundle.moves()) }

pub fn make_plan(guide: Guide, listing: Listing) -> Plan {
  // Every recording and subtitle that isn't skipped gets a decision, and the plan carries those
  // out.
  claim any plan_recordings(_, _, _, _) returned recordings {
    any pair_subtitles(_, _, _) returned subtitles {
      carries_out(result, guide.skips, recordings, not_skipped(guide, subtitles))
        and have_own_numbers(recordings)
        and wait_their_turns(recordings)
        and recordings.map(recording => recording.file)
          == listing.seen_by(guide).recordings() + listing.recordings_beyond(listing.seen_by(guide))
        and subtitles.map(subtitle => subtitle.file) == listing.seen_by(guide).subtitles()
    }
  }

  // A recording that waits for another moves after it.
  claim are_in_turn(result.bundles)

  // Nothing in a skipped folder moves.
  claim every bundle in result.bundles {
    (bundle.recording.outcome is not :shelve(_)
        or not guide.skips.covers(bundle.recording.file.folder))
      and (every move in bundle.subtitles { not guide.skips.covers(move.from.folder) })
  }

  var taken = Set.of((listing.files + listing.others).map(path => path_key(path)))
  seen = listing.seen_by(guide)
  recordings = plan_recordings(guide, seen, listing.recordings_beyond(seen), taken)
  subtitles = not_skipped(guide, pair_subtitles(guide, seen, recordings))
  Plan {
    bundles: bundle_up(recordings, subtitles, edit taken),
    staying: list_staying(guide.skips, seen, recordings, subtitles),
    in_place: recordings.count(
      recording => recording.outcome is :in_place(_)
        and not guide.skips.covers(recording.file.folder)
    ),
  }
}

// Leaves out the files in skipped folders, apart from any that are on the shelf. A skipped season
// folder still gets new files, so without those it could get an episode twice, and a run that was
// cut short would lose track of what it had moved.
fn Listing.seen_by(self, guide: Guide) -> Listing {
  // Only what's skipped is left out.
  claim every path in @files { guide.skips.covers_file(path) or result.files.has(path) }
  claim if guide.skips.keys.is_empty() { result == self }

  // A recording that has its consistent name is never overlooked, so its number stays taken.
  claim every path in @files {
    if File.at(path) is some(file)
        and file.is_recording()
        and episode_if_in_place(guide, file) is not none {
      result.files.has(path)
    }
  }

  // A skipped recording that's kept is on the shelf, so it won't move.
  claim every file in result.recordings() {
    not guide.skips.covers(file.folder) or shelved_as(guide, file) is not none
  }

  var seen = copy self
  seen.files.retain(path => @is_seen(guide, path))
  seen.second_names.retain(
    (spare, path) => not guide.skips.covers_file(spare) and @is_seen(guide, path)
  )
  seen
}

fn Listing.recordings_beyond(self, seen: Listing) -> List<File> {
  claim every file in @recordings() { seen.recordings().has(file) or result.has(file) }

  known = Set.of(seen.recordings())
  @recordings().filter(file => not known.has(file))
}

fn Listing.is_seen(self, guide: Guide, path: Str) -> Bool {
  if not guide.skips.covers_file(path) { return true }

  file = File.at(path) else return false
  is_from_batch = not @history.steps(path).is_empty()
  if not file.is_recording() { return is_from_batch }
  span = if is_from_batch { shelved_as(guide, file) } else { episode_if_in_place(guide, file) }

  span is not none
}

fn Listing.parsed(self) -> List<File> {
  claim every path in @files {
    if not @second_names.has(path) and File.at(path) is some(file) { result.has(file) }
  }

  claim every file in result {
    any path in @files { File.at(path) == file }
  }

  @files.filter(path => not @second_names.has(path)).filter_map(path => File.at(path))
}

pub fn Listing.recordings(self) -> List<File> { @parsed().filter(file => file.is_recording()) }

pub fn Listing.subtitles(self) -> List<File> { @parsed().filter(file => file.is_subtitle()) }

// The files in the same order, and after them their former names, which are neighbors too.
fn Listing.with_former(self, files: [File]) -> List<File> {
  files + files.flat_map(file => @history.former_names(file))
}

fn Listing.reserved_by(self, guide: Guide, file: File) -> Span? {
  reserved_numbers(guide, file, is_from_batch: not @history.steps(file.path()).is_empty())
}

fn Listing.name_of(self, file: File) -> Name {
  // A subtitle is read as if it lay among the recordings, and not in a folder such as Subs/English.
  is_subtitle = file.is_subtitle()
  folder = if is_subtitle { outermost_recording_folder(file.folder) } else { file.folder }
  Name { folder: "{@name}/{folder}", stem: file.stem, is_subtitle }
}

// The skipped recordings come last, so that a subtitle prefers any other of the same name.
fn plan_recordings(
  guide: Guide,
  listing: Listing,
  skipped: [File],
  taken: Set<Text>,
) -> List<Recording> {
  claim have_own_numbers(result) and wait_their_turns(result)
  claim every recording in result {
    recording.reserved == listing.reserved_by(guide, recording.file)
  }

  claim result.map(recording => recording.file) == listing.recordings() + skipped
  claim any read_together(_, _) returned readings {
    every at, recording in result {
      if at < listing.recordings().size {
        recording.outcome is :in_place(_)
          or (shelved_as(guide, recording.file) is none
            and at < readings.size
            and recording.readings == readings[at].all)
      } else {
        recording.is_extra()
      }
    }
  }

  files = listing.recordings()
  readings = read_together(guide, listing.with_former(files).map(file => listing.name_of(file)))
  var recordings = List.filled_by(
    files.size,
    at => Recording(guide, files[at], readings[at], listing.reserved_by(guide, files[at])),
  )
  for edit recording in recordings {
    if recording.outcome is not :shelve(_) { continue }
    path = recording.home.path()
    if taken.has(path_key(path)) { recording.hold_back(:name_taken(path)) }
  }

  unread = skipped.map(file => Recording.skipped(file, listing.reserved_by(guide, file)))
  settle_turns(settle_clashes(recordings) + unread)
}

// What was decided for a subtitle.
data Paired { file: File, pairing: Pairing, readings: List<Reading> }

fn not_skipped(guide: Guide, subtitles: [Paired]) -> List<Paired> {
  subtitles.filter(subtitle => not guide.skips.covers(subtitle.file.folder))
}

fn pair_subtitles(guide: Guide, listing: Listing, recordings: [Recording]) -> List<Paired> {
  claim result.map(subtitle => subtitle.file) == listing.subtitles()

  // Each is paired with one of these recordings, by the readings that it's shown with.
  claim any Owners.new(given, history, _) returned owners {
    given == recordings
      and history == listing.history
      and (any read_together(_, _) returned readings {
        every at, subtitle in result {
          at < readings.size
            and subtitle.readings == readings[at].all
            and subtitle.pairing == owners.pair(guide, subtitle.file, readings[at])
        }
      })
  }

  // Recordings are neighbors to subtitles, but not the other way around, so that a subtitle from
  // elsewhere can't change how a recording is read.
  files = listing.subtitles()
  neighbors = listing.recordings()
  owners = Owners(recordings, listing.history, listing.name)
  unpacked = listing.with_former(files).map(file => owners.unpack(guide, file))
  names = (unpacked + listing.with_former(neighbors)).map(file => listing.name_of(file))
  readings = read_together(guide, names)
  List.filled_by(files.size, at => Paired {
    file: files[at],
    pairing: owners.pair(guide, files[at], readings[at]),
    readings: readings[at].all,
  })
}
