// Reads the names that are on the shelf already. Such a name answers two different questions: which
// episode its recording is, and which numbers no other recording may be given. After the guide has
// changed, it may still reserve numbers though it no longer tells an episode.
import ./extras { is_clip_name }
import ./file_names { File, is_shelf_folder, path_key, shelf_place }
import ./guide { Guide }
import ./marked { take_marked }
import ./span { Span }
import ./tokens { tokenize }

// The episode whose consistent name this is, by today's guide. The name is recognized as a whole,
// so that nothing in its title can be misread.
pub fn episode_if_in_place(guide: Guide, file: File) -> Span? {
  for span in marked_spans(file.stem) {
    place = shelf_place(guide, span, file.extension)
    if guide.resolve(span) == span and path_key(place.path()) == path_key(file.path()) {
      return span
    }
  }

  none
}

// The episode of a recording in a skipped folder. Nothing there is renamed, so the name that a
// batch gave it under an earlier guide will do too.
pub fn episode_if_skipped(guide: Guide, file: File, is_from_batch: Bool) -> Span? {
  episode_if_in_place(guide, file) else if is_from_batch { numbers_in_label(file) } else { none }
}

// The numbers in a name of the shelf's form, "Series - S01E02 - Title", whatever the guide now
// says. If a batch gave it that name, it's no extra, and its series may have had no letters to
// write.
pub fn reserved_numbers(guide: Guide, file: File, is_from_batch: Bool) -> Span? {
  span = try numbers_in_label(file)
  has_series = not file.stem.lower_ascii().starts_with(span.label().lower_ascii())
  if is_from_batch or (has_series and not is_clip_name(guide, file.stem)) { span } else { none }
}

// The first label that's set off by dashes, in the name of a file in one of the shelf's folders.
fn numbers_in_label(file: File) -> Span? {
  if not is_shelf_folder(file.folder) { return none }
  name = " - {file.stem} - ".lower_ascii()
  marked_spans(file.stem).first_where(span => name.contains(" - {span.label()} - ".lower_ascii()))
}

// The episodes that the pieces of a name such as "Series - S01E02 - Title" spell out.
fn marked_spans(stem: Str) -> List<Span> {
  stem.split_text(" - ").filter_map(piece => {
    var found = tokenize(piece)
    (try take_marked(edit found)).span
  })
}
