// Works out every move from the names in the folder, without touching the disk.
part survey, assembly

import ./bundles { Bundle, Move, Subtitle, is_already_beside, is_among }
import ./file_names { File, path_key }
import ./guide { Guide }
import ./history { History }
import ./neighbors { Name, read_together }
import ./recordings { Recording, have_own_numbers, settle_clashes, settle_turns, wait_their_turns }
import ./shelf_names { episode_if_in_place, episode_if_skipped, reserved_numbers }
import ./span { Span }
import ./subtitle_folders { outermost_recording_folder }
import ./subtitles { Owners, Pairing }
import ./verdict { Doubt, Reading }

// `others` are the folders and links, which are never moved but whose names are taken. The
// folder's own name may say which season it holds.
pub data Listing {
  name: Text = "",
  files: List<Text>,
  others: List<Text> = [],
  folders: Set<Text> = Set(),  // those of the others that are folders, and can be read
  history: History = History {},
  // old paths that still lead to the files at these new ones
  second_names: Map<Text, Text> = Map(),
}

// A file that a run or an undo leaves where it is. An undo reads no names, so it gives no readings.
pub data Staying { path: Text, doubt: Doubt, readings: List<Reading> = [] }

// Each bundle has something to move, and they're in the order to move them. `in_place` counts
// recordings.
pub data Plan { bundles: List<Bundle> = [], staying: List<Staying> = [], in_place: Int = 0 }

pub fn Plan.moves(self) -> List<Move> { @bundles.flat_map(bundle => bundle.moves()) }

pub fn make_plan(guide: Guide, listing: Listing) -> Plan {
  // Every recording, and every subtitle that isn't skipped, gets a decision, and the plan carries
  // those out. It only passes over a recording if that's in a skipped folder.
  claim any plan_recordings(_, _, _, _) returned recordings {
    any pair_subtitles(_, _, _, _) returned subtitles {
      carries_out(result, recordings, subtitles)
        and have_own_numbers(recordings)
        and wait_their_turns(recordings)
        and recordings.map(recording => recording.file)
          == listing.survey_recordings(guide).map(entry => entry.file)
        and subtitles.map(subtitle => subtitle.file) == included(listing.survey_subtitles(guide))
        and (every recording in recordings {
          (recording.outcome is :skipped(_)) == guide.skips.covers(recording.file.folder)
        })
    }
  }

  // A recording that waits for another moves after it.
  claim are_in_turn(result.bundles)

  // Nothing in a skipped folder moves.
  claim every bundle in result.bundles {
    (bundle.recording.outcome is not :shelve(_)
        or not guide.skips.covers(bundle.recording.file.folder))
      and (every move in bundle.subtitles { not guide.skips.covers(move.from.folder) })
  }

  var taken = Set.of((listing.files + listing.others).map(path => path_key(path)))
  entries = listing.survey_recordings(guide)
  recordings = plan_recordings(guide, listing, entries, taken)
  subtitles = pair_subtitles(guide, listing, recordings, neighbors_among(entries))
  Plan {
    bundles: bundle_up(recordings, subtitles, edit taken),
    staying: list_staying(listing.second_names_to_report(guide), recordings, subtitles),
    in_place: recordings.count(recording => recording.outcome is :in_place(_)),
  }
}

fn Listing.parsed(self, second_names: Map<Text, Text>) -> List<File> {
  claim every path in @files {
    if not second_names.has(path) and File.at(path) is some(file) { result.has(file) }
  }

  claim every file in result {
    any path in @files { File.at(path) == file and not second_names.has(path) }
  }

  @files.filter(path => not second_names.has(path)).filter_map(path => File.at(path))
}

pub fn Listing.recordings(self) -> List<File> {
  @parsed(@second_names).filter(file => file.is_recording())
}

pub fn Listing.subtitles(self) -> List<File> {
  @parsed(@second_names).filter(file => file.is_subtitle())
}

// The files in the same order, and after them their former names, which are neighbors too.
fn Listing.with_former(self, files: [File]) -> List<File> {
  files + files.flat_map(file => @history.former_names(file))
}

fn Listing.is_from_batch(self, path: Str) -> Bool { not @history.steps(path).is_empty() }

fn Listing.reserved_by(self, guide: Guide, file: File) -> Span? {
  reserved_numbers(guide, file, @is_from_batch(file.path()))
}

fn Listing.name_of(self, file: File) -> Name {
  // A subtitle is read as if it lay among the recordings, and not in a folder such as Subs/English.
  is_subtitle = file.is_subtitle()
  folder = if is_subtitle { outermost_recording_folder(file.folder) } else { file.folder }
  Name { folder: "{@name}/{folder}", stem: file.stem, is_subtitle }
}

fn plan_recordings(
  guide: Guide,
  listing: Listing,
  entries: [Entry],
  taken: Set<Text>,
) -> List<Recording> {
  claim have_own_numbers(result) and wait_their_turns(result)
  claim every recording in result {
    recording.reserved == listing.reserved_by(guide, recording.file)
  }

  claim result.map(recording => recording.file) == entries.map(entry => entry.file)
  claim every at, recording in result {
    (recording.outcome is :skipped(_)) == (entries[at].standing != :included)
  }

  claim any read_together(_, _) returned readings {
    every at, recording in result {
      match entries[at].standing {
        :included => recording.outcome is :in_place(_)
          or (episode_if_in_place(guide, recording.file) is none
            and at < readings.size
            and recording.readings == readings[at].all)
        :skipped_on_shelf => recording.span()
          == episode_if_skipped(guide, recording.file, listing.is_from_batch(recording.file.path()))
        :skipped => recording.is_sidelined()
      }
    }
  }

  // The entries that are no neighbors come last, so the others have the positions of their
  // readings.
  names = listing.with_former(neighbors_among(entries)).map(file => listing.name_of(file))
  readings = read_together(guide, names)
  var recordings = List.filled_by(entries.size, at => {
    file = entries[at].file
    reserved = listing.reserved_by(guide, file)
    match entries[at].standing {
      :included => Recording(guide, file, readings[at], reserved)
      :skipped_on_shelf => {
        episode = episode_if_skipped(guide, file, listing.is_from_batch(file.path()))
        Recording.skipped(file, episode, reserved)
      }
      :skipped => Recording.skipped(file, none, reserved)
    }
  })

  for edit recording in recordings {
    invariant every at in 0..recordings.size {
      (recordings[at].outcome is :skipped(_)) == (entries[at].standing != :included)
    }

    if recording.outcome is not :shelve(_) { continue }
    path = recording.home.path()
    if taken.has(path_key(path)) { recording.hold_back(:name_taken(path)) }
  }

  settle_turns(settle_clashes(recordings))
}

// What was decided for a subtitle.
data Paired { file: File, pairing: Pairing, readings: List<Reading> }

fn pair_subtitles(
  guide: Guide,
  listing: Listing,
  recordings: [Recording],
  neighbors: [File],
) -> List<Paired> {
  claim result.map(subtitle => subtitle.file) == included(listing.survey_subtitles(guide))

  // Each is paired with one of these recordings, by the readings that it's shown with.
  claim any Owners.new(given, history, _) returned owners {
    given == recordings
      and history == listing.history
      and (any read_together(_, _) returned readings {
        every subtitle in result {
          any at in 0..listing.survey_subtitles(guide).size {
            subtitle.file == listing.survey_subtitles(guide)[at].file
              and at < readings.size
              and subtitle.readings == readings[at].all
              and subtitle.pairing == owners.pair(guide, subtitle.file, readings[at])
          }
        }
      })
  }

  // Recordings are neighbors to subtitles, but not the other way around, so that a subtitle from
  // elsewhere can't change how a recording is read.
  entries = listing.survey_subtitles(guide)
  owners = Owners(recordings, listing.history, listing.name)
  unpacked = listing.with_former(neighbors_among(entries)).map(file => owners.unpack(guide, file))
  names = (unpacked + listing.with_former(neighbors)).map(file => listing.name_of(file))
  readings = read_together(guide, names)
  var paired = List<Paired>()
  for at, entry in entries {
    if entry.standing != :included { continue }
    pairing = owners.pair(guide, entry.file, readings[at])
    paired.push(Paired { file: entry.file, pairing, readings: readings[at].all })
  }

  paired
}
