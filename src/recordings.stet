// Decides what becomes of each recording.
import ./extras { is_extra }
import ./file_names { File, is_named_for, path_key, shelf_place }
import ./guide { Guide }
import ./marked { take_marked }
import ./readings { Readings }
import ./span { Span }
import ./tokens { tokenize }
import ./verdict { Doubt, Reading, Verdict, is_clear, is_tie, judge }

pub type Outcome = in_place(Span) | shelve(Span) | stay(Doubt)

// `home` is where the file will be once the plan is carried out.
pub type Recording {
  pub readonly file: File,
  pub readonly home: File,
  pub readonly readings: List<Reading>,
  pub readonly outcome: Outcome,
}
  // Only a reading that's better than all the others is acted on.
  claim if @outcome is :shelve(span) { is_clear(@readings, span) }

  // Its new name has that reading's numbers, and without a new name it doesn't move.
  claim if @outcome is :shelve(span) { is_named_for(@home, span) } else { @home == @file }

pub fn Recording.new(guide: Guide, take file: File, take readings: Readings) -> Recording {
  claim result.file == file

  // Unless it's on the shelf already, it keeps all of its readings, and a tie stays.
  claim result.outcome is :in_place(_) or result.readings == readings.all
  claim if is_tie(readings.all) { result.outcome is not :shelve(_) }

  // An extra stays and takes no number.
  claim result.outcome is :in_place(_)
    or not is_extra(guide, file, readings.verdict())
    or result.is_extra()

  // It only counts as being on the shelf if it has its consistent name, or is skipped.
  claim if result.outcome is :in_place(span) and not guide.skips.covers(file.folder) {
    path_key(shelf_place(guide, span, file.extension).path()) == path_key(file.path())
  }

  // Once it's on the shelf, it isn't moved.
  claim result.outcome is :in_place(_) or shelved_as(guide, file) is none

  if shelved_as(guide, file) is some(span) {
    return Recording { file, home: file, readings: [], outcome: :in_place(span) }
  }

  verdict = readings.verdict()
  match if is_extra(guide, file, verdict) { Verdict.unsure(:extra) } else { verdict } {
    :sure(span) => {
      home = shelf_place(guide, span, file.extension)
      Recording { file, home, readings: readings.all, outcome: :shelve(span) }
    }
    :unsure(doubt) => Recording { file, home: file, readings: readings.all, outcome: :stay(doubt) }
  }
}

// A recording in a skipped folder isn't read. It counts as an extra, so that it keeps its
// subtitles.
pub fn Recording.skipped(take file: File) -> Recording {
  Recording { file, home: file, readings: [], outcome: :stay(:extra) }
}

pub fn Recording.hold_back(edit self, take doubt: Doubt) {
  @outcome = :stay(doubt)
  @home = @file
}

pub fn Recording.is_extra(self) -> Bool { @outcome is :stay(:extra) }

// The numbers that it has on the shelf, or is about to have.
pub fn Recording.span(self) -> Span? {
  match @outcome {
    :in_place(span) | :shelve(span) => span
    :stay(_) => none
  }
}

// The episode that it surely is, even if it's held back.
pub fn Recording.episode(self) -> Span? {
  if judge(@readings) is :sure(span) { span } else { @span() }
}

// Nothing in a skipped folder is renamed, so there the name that an earlier guide gave it will do.
pub fn shelved_as(guide: Guide, file: File) -> Span? {
  consistent_span(guide, file)
    else if guide.skips.covers(file.folder) { marked_spans(file.stem).first() } else { none }
}

// A consistent name is recognized as a whole, so that nothing in its title can be misread.
pub fn consistent_span(guide: Guide, file: File) -> Span? {
  for span in marked_spans(file.stem) {
    place = shelf_place(guide, span, file.extension)
    if guide.resolve(span) == span and path_key(place.path()) == path_key(file.path()) {
      return span
    }
  }

  none
}

// The episodes that the pieces of a name such as "Series - S01E02 - Title" spell out.
fn marked_spans(stem: Str) -> List<Span> {
  stem.split_text(" - ").filter_map(piece => {
    var found = tokenize(piece)
    (try take_marked(edit found)).span
  })
}

pub spec fn have_own_numbers(recordings: [Recording]) -> Bool {
  every i in 0..recordings.size, j in 0..recordings.size {
    if i != j and recordings[i].outcome is :shelve(mine) and recordings[j].span() is some(theirs) {
      not mine.overlaps(theirs)
    }
  }
}

// Holds back every recording that would share a number with another.
pub fn settle_clashes(recordings: [Recording]) -> List<Recording> {
  claim have_own_numbers(result)

  claim result.size == recordings.size
  claim every i in 0..recordings.size {
    result[i].file == recordings[i].file and result[i].readings == recordings[i].readings
  }

  // Only a recording that was going to move can be held back.
  claim every i in 0..recordings.size {
    result[i] == recordings[i] or recordings[i].outcome is :shelve(_)
  }

  // Nothing is held back without a rival.
  claim every i in 0..recordings.size {
    result[i].outcome == recordings[i].outcome
      or (any j in 0..recordings.size {
        i != j
          and recordings[i].span() is some(mine)
          and recordings[j].span() is some(theirs)
          and mine.overlaps(theirs)
      })
  }

  spans = recordings.map(recording => recording.span())
  List.filled_by(recordings.size, at => {
    var recording = recordings[at]
    if recording.outcome is :shelve(_) and find_rival(spans, at) is some(rival) {
      recording.hold_back(:same_episode(recordings[rival].file.path()))
    }

    recording
  })
}

fn find_rival(spans: [Span?], at: Size) -> Size? {
  mine = try spans[at]
  for other, span in spans {
    if other != at and span is some(theirs) and mine.overlaps(theirs) { return other }
  }

  none
}
