// Decides what becomes of each recording.
import ./extras { is_extra }
import ./file_names { File, is_named_for, path_key, shelf_place }
import ./guide { Guide }
import ./readings { Readings }
import ./shelf_names { episode_if_in_place }
import ./span { Span }
import ./verdict { Doubt, Reading, Verdict, is_clear, is_tie, judge }

pub type Outcome =
  | in_place(Span)
  | shelve(Span)
  | stay(Doubt)
  // It isn't moved, listed or counted. It has an episode if it's shelved.
  | skipped(episode: Span?)

// `home` is where the file will be once the plan is carried out. `reserved` has the numbers that
// its present name keeps from all others. Recordings move in the order of their turns.
pub type Recording {
  pub readonly file: File,
  pub readonly home: File,
  pub readonly readings: List<Reading>,
  pub readonly outcome: Outcome,
  pub readonly reserved: Span?,
  pub readonly turn: Size = 0,
}
  // Only a reading that's better than all the others is acted on.
  claim if @outcome is :shelve(span) { is_clear(@readings, span) }

  // Its new name has that reading's numbers, and without a new name it doesn't move.
  claim if @outcome is :shelve(span) { is_named_for(@home, span) } else { @home == @file }

pub fn Recording.new(
  guide: Guide,
  take file: File,
  take readings: Readings,
  reserved: Span?,
) -> Recording {
  claim result.file == file and result.reserved == reserved and result.outcome is not :skipped(_)

  // Unless it's on the shelf already, it keeps all of its readings, and a tie stays.
  claim result.outcome is :in_place(_) or result.readings == readings.all
  claim if is_tie(readings.all) { result.outcome is not :shelve(_) }

  // An extra stays and takes no number.
  claim result.outcome is :in_place(_)
    or not is_extra(guide, file, readings.verdict())
    or result.is_extra()

  // It only counts as being on the shelf if it has its consistent name.
  claim if result.outcome is :in_place(span) {
    path_key(shelf_place(guide, span, file.extension).path()) == path_key(file.path())
  }

  // Once it's on the shelf, it isn't moved.
  claim if episode_if_in_place(guide, file) is some(span) { result.outcome == :in_place(span) }

  if episode_if_in_place(guide, file) is some(span) {
    return Recording { file, home: file, readings: [], outcome: :in_place(span), reserved }
  }

  verdict = readings.verdict()
  match if is_extra(guide, file, verdict) { Verdict.unsure(:extra) } else { verdict } {
    :sure(span) => {
      home = shelf_place(guide, span, file.extension)
      Recording { file, home, readings: readings.all, outcome: :shelve(span), reserved }
    }
    :unsure(doubt) => Recording {
      file,
      home: file,
      readings: readings.all,
      outcome: :stay(doubt),
      reserved,
    }
  }
}

pub fn Recording.skipped(take file: File, episode: Span?, reserved: Span?) -> Recording {
  Recording { file, home: file, readings: [], outcome: :skipped(episode), reserved }
}

pub fn Recording.hold_back(edit self, take doubt: Doubt) {
  @outcome = :stay(doubt)
  @home = @file
}

pub fn Recording.is_extra(self) -> Bool { @outcome is :stay(:extra) }

// An extra is no episode of the series, and nor is a skipped recording unless it's shelved. Such a
// recording keeps its own subtitles, but takes none from a real one.
pub fn Recording.is_sidelined(self) -> Bool { @is_extra() or @outcome is :skipped(none) }

pub fn Recording.is_on_shelf(self) -> Bool { @outcome is :in_place(_) | :skipped(some(_)) }

// Whether it neither is on the shelf nor goes there, so that its subtitles don't move either.
pub fn Recording.stays(self) -> Bool { @outcome is :stay(_) | :skipped(none) }

// The numbers that it has on the shelf, or is about to have.
pub fn Recording.span(self) -> Span? {
  match @outcome {
    :in_place(span) | :shelve(span) => span
    :skipped(episode) => episode
    :stay(_) => none
  }
}

// The episode that it surely is, even if it's held back.
pub fn Recording.episode(self) -> Span? {
  if judge(@readings) is :sure(span) { span } else { @span() }
}

pub spec fn have_own_numbers(recordings: [Recording]) -> Bool {
  every i in 0..recordings.size, j in 0..recordings.size {
    if i != j and recordings[i].outcome is :shelve(mine) and recordings[j].span() is some(theirs) {
      not mine.overlaps(theirs)
    }
  }
}

spec fn is_same_file(a: Recording, b: Recording) -> Bool {
  a.file == b.file and a.readings == b.readings and a.reserved == b.reserved
}

// Holds back every recording that would share a number with another.
pub fn settle_clashes(recordings: [Recording]) -> List<Recording> {
  claim have_own_numbers(result)

  claim result.size == recordings.size
  claim every i in 0..recordings.size { is_same_file(result[i], recordings[i]) }

  // Only a recording that was going to move can be held back.
  claim every i in 0..recordings.size {
    result[i] == recordings[i]
      or (recordings[i].outcome is :shelve(_) and result[i].outcome is :stay(_))
  }

  // Nothing is held back without a rival.
  claim every i in 0..recordings.size {
    result[i].outcome == recordings[i].outcome
      or (any j in 0..recordings.size {
        i != j
          and recordings[i].span() is some(mine)
          and recordings[j].span() is some(theirs)
          and mine.overlaps(theirs)
      })
  }

  numbered = with_spans(recordings)
  List.filled_by(recordings.size, at => {
    var recording = recordings[at]
    if recording.outcome is :shelve(span) and find_rival(numbered, span, at) is some(rival) {
      recording.hold_back(:same_episode(recordings[rival].file.path()))
    }

    recording
  })
}

// The position and the span of each recording that has one. There may be many others, as in a large
// skipped folder, and they mustn't slow each search for a rival.
fn with_spans(recordings: [Recording]) -> List<(Size, Span)> {
  claim every entry in result {
    entry.0 < recordings.size and recordings[entry.0].span() == entry.1
  }

  claim every at in 0..recordings.size {
    if recordings[at].span() is some(span) { result.has((at, span)) }
  }

  var found = List<(Size, Span)>()
  for at, recording in recordings {
    if recording.span() is some(span) { found.push((at, span)) }
  }

  found
}

fn find_rival(numbered: [(Size, Span)], span: Span, own: Size) -> Size? {
  for (at, theirs) in numbered {
    if at != own and span.overlaps(theirs) { return at }
  }

  none
}

// Whether it's to be given a number that the other has reserved.
pub fn Recording.waits_for(self, other: Recording) -> Bool {
  @outcome is :shelve(mine) and other.reserved is some(theirs) and mine.overlaps(theirs)
}

pub spec fn wait_their_turns(recordings: [Recording]) -> Bool {
  every i in 0..recordings.size, j in 0..recordings.size {
    if i != j and recordings[i].waits_for(recordings[j]) {
      recordings[j].outcome is :shelve(_) and recordings[j].turn < recordings[i].turn
    }
  }
}

// Gives each recording a later turn than the holders of its new numbers, whose names reserve
// those. It's held back if one of them stays, or if they wait for each other.
pub fn settle_turns(recordings: [Recording]) -> List<Recording> {
  claim wait_their_turns(result)

  claim result.size == recordings.size
  claim every i in 0..recordings.size { is_same_file(result[i], recordings[i]) }

  // Only a recording that was waiting for another can be held back.
  claim every i in 0..recordings.size {
    result[i].outcome == recordings[i].outcome
      or (result[i].outcome is :stay(_)
        and (any j in 0..recordings.size { i != j and recordings[i].waits_for(recordings[j]) }))
  }

  reserved = reservations(recordings)
  holders = List.filled_by(recordings.size, at => {
    :shelve(span) = recordings[at].outcome else return []
    holders_of(reserved, span, at)
  })

  turns = turns_after(holders, recordings.map(recording => recording.outcome is :shelve(_)))
  List.filled_by(recordings.size, at => {
    var recording = recordings[at]
    if turns[at] is some(turn) {
      recording.turn = turn
    } else if recording.outcome is :shelve(_) {
      holder = holders[at].first_where(other => turns[other] is none)
        else panic("a recording whose holders have all had a turn gets one")
      recording.hold_back(:same_episode(recordings[holder].file.path()))
    }

    recording
  })
}

// The position of each recording that has reserved any numbers, and those numbers.
fn reservations(recordings: [Recording]) -> List<(Size, Span)> {
  claim every entry in result {
    entry.0 < recordings.size and recordings[entry.0].reserved == entry.1
  }

  claim every at in 0..recordings.size {
    if recordings[at].reserved is some(span) { result.has((at, span)) }
  }

  var found = List<(Size, Span)>()
  for at, recording in recordings {
    if recording.reserved is some(span) { found.push((at, span)) }
  }

  found
}

fn holders_of(reserved: [(Size, Span)], span: Span, own: Size) -> List<Size> {
  claim every at in result {
    at != own and (any entry in reserved { entry.0 == at and span.overlaps(entry.1) })
  }

  claim every entry in reserved {
    if entry.0 != own and span.overlaps(entry.1) { result.has(entry.0) }
  }

  var holders = List<Size>()
  for (at, theirs) in reserved {
    if at != own and span.overlaps(theirs) { holders.push(at) }
  }

  holders
}

spec fn come_after(turns: [Size?], holders: [List<Size>], is_moving: [Bool]) -> Bool {
  every at in 0..turns.size {
    if turns[at] is some(turn) {
      is_moving.get(at) == true
        and holders.get(at) is some(others)
        and (every other in others { turns.get(other) is some(some(earlier)) and earlier < turn })
    }
  }
}

// Each turn goes to those that are moving, and whose holders have all had theirs.
fn turns_after(holders: [List<Size>], is_moving: [Bool]) -> List<Size?> {
  claim result.size == holders.size and come_after(result, holders, is_moving)

  var turns: List<Size?> = List.filled(holders.size, none)
  for turn in 0..holders.size {
    invariant every given in turns { given is none or (given is some(earlier) and earlier < turn) }

    next: List<Size?> = List.filled_by(holders.size, at => {
      is_ready = is_moving[at] and holders[at].all(other => turns[other] is not none)
      if turns[at] is none and is_ready { turn } else { turns[at] }
    })

    if next == turns { break }
    turns = next
  }

  turns
}
