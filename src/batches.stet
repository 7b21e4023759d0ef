// Sums up what's left of each batch.
import ./plan { Listing }

// `example` is the first of the files' old paths.
pub data Batch { number: Int, example: Text, recordings: Int = 0, subtitles: Int = 0 }

// Oldest first. A batch whose files are all put back or gone is left out.
pub fn list_batches(listing: Listing) -> List<Batch> {
  var batches = Map<Int, Batch>()
  for file in listing.recordings() + listing.subtitles() {
    path = file.path()
    for number in Set.of(listing.history.steps(path).map(step => step.batch)) {
      step = listing.history.move_in(path, number) else continue
      edit batch = batches.get_or_insert(number, Batch { number, example: step.from })
      if step.from < batch.example { batch.example = step.from }
      if file.is_recording() { batch.recordings += 1 } else { batch.subtitles += 1 }
    }
  }

  batches.values().sorted_by(batch => batch.number)
}
