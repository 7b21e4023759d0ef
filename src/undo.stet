// Works out which files of a batch go back, without touching the disk.
import ./bundles { Move }
import ./file_names { path_key, split_path }
import ./groups { Group, group_batch }
import ./history { History }
import ./plan { Listing, Staying }
import ./verdict { Doubt }

// Groups that can go back in any order, and the history to save before they do.
pub data Round { groups: List<Group>, history: History }

// A round after the first has the groups that need a path which the one before it frees.
pub data Undo { rounds: List<Round>, staying: List<Staying> }

pub fn Undo.going(self) -> List<Group> { @rounds.flat_map(round => round.groups) }

pub data NoBatch { number: Int }

pub fn plan_undo(listing: Listing, batch: Int) -> Undo {
  if not (1 <= batch <= listing.history.settled(listing.files).last_batch) {
    fail NoBatch { number: batch }
  }

  var now = copy listing, rounds = List<Round>()
  loop {
    decided = decide(now, batch)
    if decided.going.is_empty() { return Undo { rounds, staying: decided.staying } }

    moves = decided.going.flat_map(group => group.moves())
    history = now.history.with_undone(now.files, moves, batch)
    targets = Map.of(moves, move => (move.from, move.to))
    now.files = now.files.map(path => targets.get(path) else path)
    now.history = history.settled(now.files)
    rounds.push(Round { groups: decided.going, history })
  }
}

data Decided { going: List<Group> = [], staying: List<Staying> }

spec fn is_unmoved_since(history: History, group: Group, batch: Int) -> Bool {
  every move in group.moves() {
    every step in history.steps(move.from) { step.batch <= batch }
  }
}

spec fn lists(staying: [Staying], group: Group) -> Bool {
  (any entry in staying { entry.path == group.leader.from })
    and (every move in group.subtitles {
      any entry in staying { entry.path == move.from }
    })
}

// Finds the groups that can go back as the folder is now.
fn decide(listing: Listing, batch: Int) -> Decided {
  claim every group in result.going {
    group.retraces(listing.history, batch) and is_unmoved_since(listing.history, group, batch)
  }

  // Each group goes back whole, or all of its files are listed as staying.
  claim any group_batch(_, _) returned grouping {
    every group in grouping.groups { result.going.has(group) or lists(result.staying, group) }
  }

  grouping = group_batch(listing, batch)
  ready = grouping.groups.filter(group => later_batch(listing.history, group, batch) is none)
  wanted = ready.flat_map(group => group.moves().map(move => move.to))
  spellings = (listing.files + listing.others + wanted).group_by(path => path_key(path))
  var decided = Decided { staying: second_names(listing) + grouping.staying[..] }
  for at, group in grouping.groups {
    invariant every i in 0..at {
      decided.going.has(grouping.groups[i]) or lists(decided.staying, grouping.groups[i])
    }

    if later_batch(listing.history, group, batch) is some(later) {
      decided.staying += all_staying(group, :later_batch(later))
    } else if path_in_the_way(listing, spellings, group, batch) is some(path) {
      decided.staying += all_staying(group, :name_taken(path))
    } else {
      decided.going.push(group)
    }
  }

  decided
}

// The names on the shelf that are left over from any undo that was cut short.
fn second_names(listing: Listing) -> List<Staying> {
  listing.second_names.filter_map((path, other) => {
    trail = try listing.history.trails.get(other)
    if trail.undone_from.has(path) { Staying { path, doubt: :second_name(other) } } else { none }
  })
}

fn all_staying(group: Group, doubt: Doubt) -> List<Staying> {
  claim lists(result, group)

  recording = group.leader.from
  group.subtitles.map(move => Staying { path: move.from, doubt: :recording_stays(recording) })
    + [Staying { path: recording, doubt }]
}

// The latest batch after this one that has moved any of the group's files.
fn later_batch(history: History, group: Group, batch: Int) -> Int? {
  claim if result is none { is_unmoved_since(history, group, batch) }

  var latest = batch
  for move in group.moves() {
    for step in history.steps(move.from) { latest = max(latest, step.batch) }
  }

  if latest > batch { latest } else { none }
}

// Every path that's taken or wanted, by its key. One that's both, or is wanted twice, is there
// twice.
type Spellings = Map<Text, List<Text>>

fn path_in_the_way(listing: Listing, spellings: Spellings, group: Group, batch: Int) -> Text? {
  for move in [group.leader] + group.subtitles {
    if folder_in_the_way(listing, spellings, move.to) is some(folder) { return folder }

    // Two spellings that were side by side before the batch can be so again.
    allowed = listing.history.move_in(move.from, batch)?.other_spellings else []
    if spellings[path_key(move.to)].count(path => not allowed.has(path)) > 1 { return move.to }
  }

  none
}

// A missing folder above this path, whose name a file or a link has.
fn folder_in_the_way(listing: Listing, spellings: Spellings, path: Str) -> Text? {
  var folder = split_path(path).0
  while not folder.is_empty() and not listing.folders.has(folder) {
    if spellings.get(path_key(folder)) is some(paths)
        and paths.any(other => not listing.folders.has(other)) {
      return folder
    }

    folder = split_path(folder).0
  }

  none
}
