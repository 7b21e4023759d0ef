// Sorts a batch's files into the groups that go back together or all stay.
import ./bundles { Move }
import ./file_names { File }
import ./history { History }
import ./plan { Listing, Staying }
import ./undo_partners { Partner, Partners }

// The leader is a recording, or a subtitle that goes back alone.
pub data Group { leader: Move, subtitles: List<Move> = [] }

// The recording comes last. Until it has moved, a later run can still tell which subtitles are its.
pub fn Group.moves(self) -> List<Move> { @subtitles + [@leader] }

pub spec fn Group.has_move(self, from: Str, to: Str) -> Bool {
  (@leader.from == from and @leader.to == to)
    or (any move in @subtitles { move.from == from and move.to == to })
}

// The leader is a file of the batch, and each file of the batch goes to the path that it had
// before.
pub spec fn Group.retraces(self, history: History, batch: Int) -> Bool {
  history.move_in(@leader.from, batch) is some(step)
    and @leader.to == step.from
    and (every move in @subtitles { is_true_to(move, history, batch) })
}

spec fn is_true_to(move: Move, history: History, batch: Int) -> Bool {
  if history.move_in(move.from, batch) is some(step) { move.to == step.from } else { true }
}

// `staying` has the batch's subtitles that another recording has taken over.
pub data Grouping { groups: List<Group> = [], staying: List<Staying> = [] }

spec fn takes(moves: [Move], file: File) -> Bool {
  any move in moves { move.from == file.path() }
}

pub fn group_batch(listing: Listing, batch: Int) -> Grouping {
  claim every group in result.groups { group.retraces(listing.history, batch) }

  // No subtitle that follows a recording of the batch is left out of its group.
  claim any Partners.new(given) returned partners {
    given == listing.recordings()
      and (every subtitle in listing.subtitles(), recording in given {
        if listing.history.move_in(recording.path(), batch) is not none
            and role_of(listing.history, batch, subtitle.path(), partners.of(subtitle))
              is :follows(path, _)
            and path == recording.path() {
          any group in result.groups {
            group.leader.from == path and takes(group.subtitles, subtitle)
          }
        }
      })
  }

  recordings = listing.recordings()
  partners = Partners(recordings)
  var grouping = Grouping {}, followers = Map<Text, List<Move>>()
  subtitles = listing.subtitles()
  for at, subtitle in subtitles {
    invariant every group in grouping.groups { group.retraces(listing.history, batch) }
    invariant every _, moves in followers {
      every move in moves { is_true_to(move, listing.history, batch) }
    }

    invariant every i in 0..at {
      if role_of(listing.history, batch, subtitles[i].path(), partners.of(subtitles[i]))
          is :follows(recording, _) {
        followers.get(recording) is some(moves) and takes(moves, subtitles[i])
      }
    }

    from = subtitle.path()
    match role_of(listing.history, batch, from, partners.of(subtitle)) {
      :follows(recording, to) => followers.get_or_insert(recording, []).push(Move { from, to })
      :alone(to) => grouping.groups.push(Group { leader: Move { from, to } })
      :taken_over(recording) =>
        grouping.staying.push(Staying { path: from, doubt: :recording_stays(recording) })
      :unrelated => {}
    }
  }

  for at, recording in recordings {
    invariant every group in grouping.groups { group.retraces(listing.history, batch) }
    invariant every i in 0..at {
      if listing.history.move_in(recordings[i].path(), batch) is not none
          and followers.get(recordings[i].path()) is some(moves) {
        any group in grouping.groups {
          group.leader.from == recordings[i].path() and group.subtitles == moves
        }
      }
    }

    from = recording.path()
    step = listing.history.move_in(from, batch) else continue
    leader = Move { from, to: step.from }
    grouping.groups.push(Group { leader, subtitles: followers.get(from) else [] })
  }

  grouping
}

// A subtitle's part in undoing a batch.
type Role =
  | follows(recording: Text, to: Text)
  | alone(to: Text)
  | taken_over(recording: Text)
  | unrelated

fn role_of(history: History, batch: Int, path: Str, partners: [Partner]) -> Role {
  claim if result is :alone(to) {
    history.move_in(path, batch) is some(step) and to == step.from
  }

  claim if result is :follows(_, to) and history.move_in(path, batch) is some(step) {
    to == step.from
  }

  // A subtitle of just one recording follows it if the batch moved that, unless it was there first.
  claim if partners.size == 1
      and history.move_in(partners[0].recording, batch) is some(step)
      and not step.subtitles_found.has(path) {
    result is :follows(recording, _) and recording == partners[0].recording
  }

  step = history.move_in(path, batch) else return role_of_added(history, batch, path, partners)
  own = partners.first_where(partner => history.move_in(partner.recording, batch) is not none)
  if own is some(partner) { return :follows(partner.recording, step.from) }
  if step.with_recording and partners.first() is some(other) { return :taken_over(other.recording) }

  :alone(step.from)
}

// A subtitle that the batch didn't move belongs to the recording with the longest name, unless it
// was there first.
fn role_of_added(history: History, batch: Int, path: Str, partners: [Partner]) -> Role {
  has_moved_since = history.steps(path).any(step => step.batch > batch)
  for partner in partners {
    if partners.any(other => other.rest.size < partner.rest.size) { continue }
    step = history.move_in(partner.recording, batch) else continue
    if step.subtitles_found.has(path) and not has_moved_since { continue }
    return :follows(partner.recording, "{step.from.cut_last('.').0}.{partner.rest}")
  }

  :unrelated
}
