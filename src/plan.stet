// Works out every move from the names in the folder, without touching the disk.
import ./file_names { File, path_key, shelf_place }
import ./guide { Guide }
import ./neighbors { Name, read_together }
import ./recordings { Recording, settle_clashes }

// `others` are the folders and links, which are never moved but whose names are taken. The
// folder's own name may say which season it holds.
pub data Listing { name: Text = "", files: List<Text>, others: List<Text> = [] }

pub data Plan { recordings: List<Recording> }

pub fn make_plan(guide: Guide, listing: Listing) -> Plan {
  files = listing.files.filter_map(path => File.at(path)).filter(file => file.is_recording())
  readings = read_together(guide, files.map(file => Name {
    folder: "{listing.name}/{file.folder}",
    stem: file.stem,
  }))

  var judged = List.filled_by(files.size, at => Recording(guide, files[at], readings[at]))

  taken = Set.of((listing.files + listing.others).map(path => path_key(path)))
  for edit recording in judged {
    :shelve(span) = recording.outcome else continue
    path = shelf_place(guide, span, recording.file.extension).path()
    if taken.has(path_key(path)) { recording.hold_back(:name_taken(path)) }
  }

  Plan { recordings: settle_clashes(judged) }
}
