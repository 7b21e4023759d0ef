// Everything that touches the user's folder.
import io
import json
import ./bundles { Bundle, Move }
import ./file_names { is_shelf_folder, split_path }
import ./groups { Group }
import ./history { History }
import ./plan { Listing }
import ./skips { Skips }

pub const history_name: Str = ".shelve-history.json"

pub data DamagedHistory { cause: json.Error }

// Hidden files and folders are left out. Among them are the "._" files that a Mac leaves beside
// each recording, and the folders that hold a disk's trash.
//
// Skipped folders are listed if they can be read, since the history mustn't take their files for
// gone. Only those that files are shelved in have to be readable.
pub fn list(path: Path, folder: io.Folder, skipped: Skips = Skips()) -> Listing {
  var listing = Listing {
    name: split_path(io.real_path(path)).1,
    files: [],
    history: read_history(folder),
  }

  var unreadable = Set<Text>()
  entries = folder.walk(enter: below => not is_hidden(below), on_failure: (below, cause) => {
    if not skipped.covers(below) or is_shelf_folder(below) { fail cause }
    unreadable.add(below)
  })

  for entry in entries {
    if is_hidden(entry.name) { continue }
    edit names = if entry.stat.kind is :file { listing.files } else { listing.others }
    names.push(entry.name)
    if entry.stat.kind is :folder and not unreadable.has(entry.name) {
      listing.folders.add(entry.name)
    }
  }

  listing.second_names = find_second_names(entries, listing.history)
  listing
}

// On some disks, a move that's cut short can leave one file with both its old name and its new one.
fn find_second_names(entries: [io.Entry], history: History) -> Map<Text, Text> {
  stats = Map.of(entries, entry => (entry.name, entry.stat))
  var found = Map<Text, Text>()
  for path, trail in history.trails {
    stat = stats.get(path) else continue
    for from in trail.undone_from {
      if from != path and stats.get(from) == stat { found[from] = path }
    }
  }

  // If an undo has left both names, the move that it took back mustn't make a spare of the other.
  for path, trail in history.trails {
    stat = stats.get(path) else continue
    if found.has(path) { continue }
    for step in trail.steps {
      if step.from != path and stats.get(step.from) == stat { found[step.from] = path }
    }
  }

  found
}

fn read_history(folder: io.Folder) -> History {
  saved = folder.read(history_name) catch io.Error { reason: :missing, .. } { return History {} }
  json.decode<History>(saved) catch cause { fail DamagedHistory { cause } }
}

// A run that was killed may have left its last move unsynced, and this run is about to rely on it.
// A folder that has since become a link, or anything else that can't be entered, counts as gone.
pub fn sync_earlier_moves(folder: io.Folder, listing: Listing) {
  moved = listing.history.trails
  paths = moved.keys() + moved.values().flat_map(trail => trail.steps.map(step => step.from))
  for path in Set.of(paths.map(path => copy split_path(path).0)) {
    if path.is_empty() or listing.folders.has(path) { folder.sync(path) }
  }
}

pub fn save_history(folder: io.Folder, history: History) {
  folder.save(history_name, json.pretty(json.encode(history)))
}

// Records which of the moves that were entered have been made, so that a file that's later put at
// one of their paths isn't taken for the one that was there.
pub fn settle_history(path: Path, folder: io.Folder, skipped: Skips) {
  listing = list(path, folder, skipped)
  settled = listing.history.settled(listing.files)
  if settled == listing.history { return }
  sync_earlier_moves(folder, listing)
  save_history(folder, settled)
}

fn is_hidden(path: Str) -> Bool {
  name = split_path(path).1
  name.starts_with(".") or name is "lost+found" | "$RECYCLE.BIN" | "System Volume Information"
}

spec fn was_renamed(from: Str, to: Str) -> Bool {
  any io.Folder.rename_new(_, source, target, _, _) returned _ { source == from and target == to }
}

// `was_taken_back` is false if some of the moves that were made couldn't be taken back.
pub data NotMoved { cause: io.Error, was_taken_back: Bool }

// Moves a recording and its subtitles. If one of them can't be moved, it puts the others back.
pub fn shelve(folder: io.Folder, bundle: Bundle) {
  claim before io.Folder.rename_new(_, from, to, _, _) {
    bundle.has_move(from, to) or (io.Folder.rename_new failed _ and bundle.has_move(to, from))
  }

  claim if succeeds {
    io.Folder.rename_new never failed
      and (every move in bundle.moves() { was_renamed(move.from, move.to) })
  }

  folder.make_folders(bundle.recording.home.folder) catch cause {
    fail NotMoved { cause, was_taken_back: true }
  }

  rename_all_or_none(folder, bundle.moves())
}

// Moves a group back to its old paths. If one file can't be moved, the others return to the shelf.
pub fn put_back(folder: io.Folder, group: Group) {
  claim before io.Folder.rename_new(_, from, to, _, _) {
    group.has_move(from, to) or (io.Folder.rename_new failed _ and group.has_move(to, from))
  }

  claim if succeeds {
    io.Folder.rename_new never failed
      and (every move in group.moves() { was_renamed(move.from, move.to) })
  }

  moves = group.moves()
  for path in Set.of(moves.map(move => copy split_path(move.to).0)) {
    if path.is_empty() { continue }
    folder.make_folders(path) catch cause { fail NotMoved { cause, was_taken_back: true } }
  }

  rename_all_or_none(folder, moves)
}

// If a rename fails, it takes back those before it, as far as it can.
fn rename_all_or_none(folder: io.Folder, moves: [Move]) {
  for at, move in moves {
    folder.rename_new(move.from, move.to) catch cause {
      // A failing disk may report an error for a rename that it has made.
      may_have_moved = cause.reason is :other
      fail NotMoved {
        cause,
        was_taken_back: take_back(folder, moves[..at], if may_have_moved { move } else { none }),
      }
    }
  }
}

// Stops at the first failure, which leaves what a run that was cut short would have left.
fn take_back(folder: io.Folder, made: [Move], uncertain: Move?) -> Bool {
  {
    if uncertain is some(move) and not folder.exists(move.from) {
      folder.rename_new(move.to, move.from)
    }

    for move in reverse made { folder.rename_new(move.to, move.from) }
    true
  } catch _ {
    false
  }
}
