// Everything that touches the user's folder.
import io
import ./file_names { split_path }
import ./plan { Listing }

// Hidden files and folders are left out. Among them are the "._" files that a Mac leaves beside
// each recording, and the folders that hold a disk's trash.
pub fn list(path: Path, folder: io.Folder) -> Listing {
  var listing = Listing { name: split_path(io.real_path(path)).1, files: [] }
  for entry in folder.walk(enter: below => not is_hidden(below)) {
    if is_hidden(entry.name) { continue }
    edit names = if entry.stat.kind is :file { listing.files } else { listing.others }
    names.push(entry.name)
  }

  listing
}

fn is_hidden(path: Str) -> Bool {
  name = split_path(path).1
  name.starts_with(".") or name is "lost+found" | "$RECYCLE.BIN" | "System Volume Information"
}
