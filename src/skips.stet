// The folders that the guide's "Skip:" lines name.
import ./file_names { path_key, split_path }

pub type Skips { keys: Set<Text> }

pub fn Skips.new() -> Skips { Skips { keys: Set() } }

// Returns false unless this is a path down from the user's folder, with perhaps a slash at its end.
pub fn Skips.add(edit self, typed: Str) -> Bool {
  path = typed.strip_suffix("/") else typed
  if path.split('/').any(name => name is "" | "." | "..") { return false }
  @keys.add(folder_key(path))
  true
}

// The slashes keep any spaces at the path's ends, which a key leaves out.
fn folder_key(path: Str) -> Text { path_key("/{path}/") }

// Whether this folder is skipped, by its own path or that of one above it.
pub fn Skips.covers(self, folder: Str) -> Bool {
  if @keys.is_empty() { return false }

  var path = folder
  while not path.is_empty() {
    if @keys.has(folder_key(path)) { return true }
    path = split_path(path).0
  }

  false
}

pub fn Skips.covers_file(self, path: Str) -> Bool { @covers(split_path(path).0) }
