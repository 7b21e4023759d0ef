// Sorts a batch's files into the groups that go back together or all stay.
import ./bundles { Move }
import ./file_names { File }
import ./history { History }
import ./namesakes { Namesake, Namesakes }
import ./plan { Listing }
import ./verdict { Doubt }

// The leader is a recording, or a subtitle that goes back alone.
pub data Group { leader: Move, subtitles: List<Move> = [] }

// The recording comes last. Until it has moved, a later run can still tell which subtitles are its.
pub fn Group.moves(self) -> List<Move> { @subtitles + [@leader] }

pub data Held { path: Text, doubt: Doubt }

// `held` are the batch's subtitles that another recording has taken over.
pub data Grouping { groups: List<Group> = [], held: List<Held> = [] }

pub fn group_batch(listing: Listing, batch: Int) -> Grouping {
  recordings = listing.recordings()
  namesakes = Namesakes(recordings)
  var grouping = Grouping {}, followers = Map<Text, List<Move>>()
  for subtitle in listing.subtitles() {
    from = subtitle.path()
    match role_of(listing.history, batch, from, namesakes.of(subtitle)) {
      :follows(recording, to) => followers.get_or_insert(recording, []).push(Move { from, to })
      :alone(to) => grouping.groups.push(Group { leader: Move { from, to } })
      :taken_over(recording) =>
        grouping.held.push(Held { path: from, doubt: :recording_stays(recording) })
      :unrelated => {}
    }
  }

  for recording in recordings {
    from = recording.path()
    step = listing.history.move_in(from, batch) else continue
    subtitles = followers.get(from) else []
    grouping.groups.push(Group { leader: Move { from, to: step.from }, subtitles })
  }

  grouping
}

// A subtitle's part in undoing a batch.
type Role =
  | follows(recording: Text, to: Text)
  | alone(to: Text)
  | taken_over(recording: Text)
  | unrelated

fn role_of(history: History, batch: Int, path: Str, namesakes: [Namesake]) -> Role {
  step = history.move_in(path, batch) else return role_of_added(history, batch, path, namesakes)
  own = namesakes.first_where(namesake => history.move_in(namesake.recording, batch) is not none)
  if own is some(namesake) { return :follows(namesake.recording, step.from) }
  if step.with_recording and namesakes.first() is some(other) {
    return :taken_over(other.recording)
  }

  :alone(step.from)
}

// A subtitle that the batch didn't move belongs to the recording with the longest name, unless it
// was there first.
fn role_of_added(history: History, batch: Int, path: Str, namesakes: [Namesake]) -> Role {
  has_moved_since = history.steps(path).any(step => step.batch > batch)
  for namesake in namesakes {
    if namesakes.any(other => other.rest.size < namesake.rest.size) { continue }
    step = history.move_in(namesake.recording, batch) else continue
    if step.subtitles_found.has(path) and not has_moved_since { continue }
    return :follows(namesake.recording, "{step.from.cut_last('.').0}.{namesake.rest}")
  }

  :unrelated
}
