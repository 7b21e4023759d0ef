// The folders that the guide's "Skip:" lines name.
import ./file_names { path_key, split_path }

pub type Skips { pub readonly keys: Set<Text> }

pub fn Skips.new() -> Skips { Skips { keys: Set() } }

// Returns false unless this is a path down from the user's folder, with perhaps a slash at its end.
pub fn Skips.add(edit self, typed: Str) -> Bool {
  path = typed.strip_suffix("/") else typed
  if path.split('/').any(name => name is "" | "." | "..") { return false }
  @keys.add(folder_key(path))
  true
}

// The slashes keep any spaces at the path's ends, which a key leaves out.
fn folder_key(path: Str) -> Text { path_key("/{path}/") }

// Whether a line names the start of this path, up to the end of a whole name.
spec fn Skips.names_start(self, folder: Str, end: Int) -> Bool {
  folder.slice(0, end) is some(start)
    and (end == folder.size or folder.get(end) == '/')
    and @keys.has(folder_key(start))
}

// Whether this folder is skipped, by its own path or that of one above it.
pub fn Skips.covers(self, folder: Str) -> Bool {
  claim result == any end in 1..=folder.size { @names_start(folder, end) }

  if @keys.is_empty() { return false }

  var path = folder
  while not path.is_empty() {
    invariant path.size <= folder.size and path.bytes == folder.bytes[..path.size]
    invariant path.is_empty() or path.size == folder.size or folder[path.size] == '/'
    invariant every end in path.size + 1..=folder.size { not @names_start(folder, end) }

    if @keys.has(folder_key(path)) { return true }
    path = split_path(path).0
  }

  false
}

pub fn Skips.covers_file(self, path: Str) -> Bool { @covers(split_path(path).0) }
