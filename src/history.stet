// What the shelved files used to be called, and which batches moved them.
//
// Shelving takes a file's name out of its folder, where it was a neighbor to the names that stayed
// and told its subtitles where to go. Remembering it lets a later run reach the same decisions, so
// a run that was cut short needs no other recovery.
import json { Json }
import ./bundles { Move }
import ./file_names { File, path_key }
import ./undo_partners { Partners }

// One move of a file.
pub data Step {
  from: Text,
  batch: Int,
  position: Int,                 // its place among the moves of its batch
  with_recording: Bool = false,  // it's a subtitle, and the batch moved its recording too
  // the other paths at that time that only differed from the old one in case
  other_spellings: List<Text> = [],
  // the subtitles that have a recording's new name, but were there first or were put back there
  subtitles_found: List<Text> = [],
}

pub data Trail {
  steps: List<Step> = [],  // the file's moves that still stand, oldest first
  // the paths that an undo took it from, until they're seen to be free
  undone_from: List<Text> = [],
}

// The keys are present paths, in the order of their moves. A move is entered before it's made, so
// a trail only counts while there's a file at its key, and a batch's number isn't used up until
// `settled` has seen that something moved.
pub data History { last_batch: Int = 0, trails: Map<Text, Trail> = Map() }

pub History is Json {
  is_saved = true
  version = 2

  fn upgrade(take old: HistoryV1) -> History {
    moved = recordings_among(old.former_paths.filter_map((path, former_paths) => {
      if former_paths.first() == path { none } else { path }
    }))

    var trails = Map<Text, Trail>()
    for path, former_paths in old.former_paths {
      position = trails.size
      with_recording = not recordings_of(path, moved).is_empty()
      steps = former_paths.map(from => Step { from, batch: 1, position, with_recording })
      trails[path] = Trail { steps }
    }

    History { last_batch: if trails.is_empty() { 0 } else { 1 }, trails }
  }
}

// A history from before there were batches.
data HistoryV1 { former_paths: Map<Text, List<Text>> = Map() }

pub HistoryV1 is Json

pub fn History.steps(self, path: Str) -> [Step] {
  trail = @trails.get(path) else return []
  trail.steps
}

// The move that took this file from where it was before a batch. In an older history, batch 1 may
// have moved a file several times, and even back to its first path, which leaves nothing to undo.
pub fn History.move_in(self, path: Str, batch: Int) -> Step? {
  claim if result is some(step) {
    any at in 0..@steps(path).size {
      @steps(path)[at] == step
        and step.batch == batch
        and (every i in 0..at { @steps(path)[i].batch != batch })
    }
  }

  step = try @steps(path).first_where(step => step.batch == batch)
  if step.from == path { none } else { step }
}

// A name that the file has had twice is only listed once.
pub fn History.former_names(self, file: File) -> List<File> {
  var names = List<File>()
  for step in @steps(file.path()) { _ = names.push_unique(File.at(step.from) else continue) }
  names
}

// Forgets the files that are gone, and the moves that were entered but never made.
pub fn History.settled(self, present: [Text]) -> History {
  is_present = Set.of(present)
  var next = History { last_batch: @last_batch }
  for path, trail in @trails {
    if trail.steps.last() is some(step)
        and (is_present.has(path) or not is_present.has(step.from)) {
      next.last_batch = max(next.last_batch, step.batch)
    }

    kept = Trail { ..trail, undone_from: trail.undone_from.filter(from => is_present.has(from)) }
    if is_present.has(path) and kept != Trail {} { next.trails[path] = kept }
  }

  next
}

// Enters these moves as a new batch, and forgets the files that are gone. `present` has every path
// that's in use.
pub fn History.with_moves(self, present: [Text], moves: [Move]) -> History {
  moved = recordings_among(moves.map(move => move.to))
  spellings = present.group_by(path => path_key(path))
  var found = Map<Text, List<Text>>()
  for path in present {
    for recording in recordings_of(path, moved) { found.get_or_insert(recording, []).push(path) }
  }

  var next = @settled(present)
  for position, move in moves {
    step = Step {
      from: move.from,
      batch: next.last_batch + 1,
      position,
      with_recording: not recordings_of(move.to, moved).is_empty(),
      other_spellings: spellings[path_key(move.from)].filter(path => path != move.from),
      subtitles_found: found.get(move.to) else [],
    }

    var trail = copy next.trails.get(move.from) else Trail {}
    trail.steps.push(step)
    next.trails[move.to] = trail
  }

  next
}

// Enters these moves, which undo a batch. Each file gets back the trail that it had before, and its
// place in the order.
pub fn History.with_undone(self, present: [Text], moves: [Move], batch: Int) -> History {
  recordings = recordings_among(present)
  var next = @settled(present)
  for move in moves {
    // Once "a.720p.en.srt" is back, it mustn't be taken for a subtitle that was added to "a.mkv".
    for recording in recordings_of(move.to, recordings) {
      edit theirs = next.trails.get(recording) else continue
      for edit step in theirs.steps {
        if step.batch == batch { _ = step.subtitles_found.push_unique(move.to) }
      }
    }

    var trail = copy next.trails.get(move.from) else Trail {}
    trail.steps.retain(step => step.batch < batch)
    trail.undone_from.push(move.from)
    next.trails[move.to] = trail
  }

  in_order = next.trails.entry_list().sorted_by(
    entry => entry.value.steps.last().map(step => (step.batch, step.position)) else (0, 0)
  )
  next.trails = Map.of(in_order, entry => (entry.key, entry.value))
  next
}

fn recordings_among(paths: [Text]) -> Partners {
  Partners(paths.filter_map(path => File.at(path)).filter(file => file.is_recording()))
}

// The paths of those recordings that this file is a subtitle of.
fn recordings_of(path: Str, recordings: Partners) -> List<Text> {
  file = File.at(path) else return []
  if file.is_subtitle() { recordings.of(file).map(partner => partner.recording) } else { [] }
}
