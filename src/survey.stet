// Asks what the guide's "Skip:" lines make of each file. The rest of the plan goes by that answer.
part of plan

type Standing =
  | included
  // A skipped season folder still gets new files. So what's shelved there still counts as a
  // neighbor, and a recording keeps its episode. Otherwise the folder could get an episode twice,
  // and a run that was cut short would lose track of what it had moved.
  | skipped_on_shelf
  | skipped

data Entry { file: File, standing: Standing }

spec fn included(entries: [Entry]) -> List<File> {
  entries.filter(entry => entry.standing == :included).map(entry => entry.file)
}

spec fn has_entry(entries: [Entry], file: File) -> Bool {
  any entry in entries { entry.file == file }
}

// Whether each is a file of the listing, and is included unless its folder is skipped.
spec fn Listing.are_surveyed(self, guide: Guide, entries: [Entry]) -> Bool {
  every entry in entries {
    (any path in @files { File.at(path) == entry.file })
      and (entry.standing == :included) == not guide.skips.covers(entry.file.folder)
  }
}

// The `:skipped` ones come last, so that a subtitle prefers any other recording of the same name.
fn Listing.survey_recordings(self, guide: Guide) -> List<Entry> {
  claim @are_surveyed(guide, result) and (every entry in result { entry.file.is_recording() })

  // No recording is left out, and if nothing is skipped, none is added or moved.
  claim every file in @recordings() { has_entry(result, file) }
  claim if guide.skips.keys.is_empty() { result.map(entry => entry.file) == @recordings() }

  // A recording that has its consistent name is never overlooked, so its number stays taken.
  claim every entry in result {
    entry.standing != :skipped or episode_if_in_place(guide, entry.file) is none
  }

  claim every file in @parsed(@second_names_to_report(guide)) {
    if file.is_recording() and episode_if_in_place(guide, file) is not none {
      result.has(Entry { file, standing: @standing_of(guide, file) })
    }
  }

  files = @parsed(@second_names_to_report(guide)).filter(file => file.is_recording())
  proof keeps_files(self, @second_names_to_report(guide))
  prove every file in @recordings() { files.has(file) }
  prove every file in @recordings() { file.folder.is_empty() or not @second_names.has(file.path()) }
  prove every file in @parsed(@second_names_to_report(guide)) {
    not file.is_recording() or files.has(file)
  }

  prove every file in files {
    @standing_of(guide, file) != :skipped or episode_if_in_place(guide, file) is none
  }

  @skipped_last(@entries(guide, files))
}

// A `:skipped` subtitle bears on nothing, so it's left out.
fn Listing.survey_subtitles(self, guide: Guide) -> List<Entry> {
  claim @are_surveyed(guide, result) and (every entry in result { entry.file.is_subtitle() })

  // Only what's skipped is left out.
  claim every file in @subtitles() { guide.skips.covers(file.folder) or has_entry(result, file) }
  claim if guide.skips.keys.is_empty() { result.map(entry => entry.file) == @subtitles() }

  files = @parsed(@second_names_to_report(guide)).filter(file => file.is_subtitle())
  proof keeps_files(self, @second_names_to_report(guide))
  prove every file in @subtitles() { files.has(file) }
  without_skipped(@entries(guide, files))
}

proof fn keeps_files(listing: Listing, fewer: Map<Text, Text>) {
  require every spare: Text { not fewer.has(spare) or listing.second_names.has(spare) }
  claim every file in listing.parsed(listing.second_names) { listing.parsed(fewer).has(file) }
}

fn Listing.entries(self, guide: Guide, files: [File]) -> List<Entry> {
  claim result.map(entry => entry.file) == files
  claim every file in files {
    result.has(Entry { file, standing: @standing_of(guide, file) })
  }

  claim every entry in result {
    files.has(entry.file) and entry.standing == @standing_of(guide, entry.file)
  }

  files.map(file => Entry { file, standing: @standing_of(guide, file) })
}

fn without_skipped(entries: [Entry]) -> List<Entry> {
  claim every entry in result { entries.has(entry) }
  claim every entry in entries { entry.standing == :skipped or result.has(entry) }
  claim if entries.all(entry => entry.standing != :skipped) { result == entries }

  entries.filter(entry => entry.standing != :skipped)
}

// A skipped second name is no recording of its own, so it keeps no subtitles.
fn Listing.skipped_last(self, entries: [Entry]) -> List<Entry> {
  claim every entry in result { entries.has(entry) }
  claim every entry in entries {
    result.has(entry) or (entry.standing == :skipped and @second_names.has(entry.file.path()))
  }

  claim if entries.all(entry => entry.standing != :skipped) { result == entries }

  skipped = entries.filter(entry => entry.standing == :skipped)
  without_skipped(entries) + skipped.filter(entry => not @second_names.has(entry.file.path()))
}

fn Listing.standing_of(self, guide: Guide, file: File) -> Standing {
  claim (result == :included) == not guide.skips.covers(file.folder)
  claim if result == :skipped and file.is_recording() { episode_if_in_place(guide, file) is none }
  claim if result == :skipped_on_shelf and file.is_recording() {
    episode_if_skipped(guide, file, @is_from_batch(file.path())) is not none
  }

  if not guide.skips.covers(file.folder) { return :included }

  is_from_batch = @is_from_batch(file.path())
  is_on_shelf = if file.is_recording() {
    episode_if_skipped(guide, file, is_from_batch) is not none
  } else {
    is_from_batch
  }

  if is_on_shelf { :skipped_on_shelf } else { :skipped }
}

// If one of a file's two names is skipped, the other is taken for an ordinary file's. But a name
// that's left over from a move onto a skipped shelf is reported as usual.
fn Listing.second_names_to_report(self, guide: Guide) -> Map<Text, Text> {
  claim every spare: Text { not result.has(spare) or @second_names.has(spare) }
  claim if guide.skips.keys.is_empty() { identical(result, @second_names) }

  var kept = copy @second_names
  kept.retain((spare, path) => {
    is_counted = not guide.skips.covers_file(path)
      or (File.at(path) is some(file) and @standing_of(guide, file) == :skipped_on_shelf)
    is_counted and not guide.skips.covers_file(spare)
  })

  kept
}

// The files whose names have a say in how those around them are read.
fn neighbors_among(entries: [Entry]) -> List<File> {
  without_skipped(entries).map(entry => entry.file)
}
