// What the shelved files used to be called.
//
// Shelving takes a file's name out of its folder, where it was a neighbor to the names that stayed
// and told its subtitles where to go. Remembering it lets a later run reach the same decisions, so
// a run that was cut short needs no other recovery.
import json { Json }
import ./bundles { Move }
import ./file_names { File }

// The keys are present paths, in the order of their moves. A move is entered before it's made, so
// an entry only counts while there's a file at its key.
pub data History { former_paths: Map<Text, List<Text>> = Map() }

pub History is Json { is_saved = true }

pub fn History.former_names(self, file: File) -> List<File> {
  paths = @former_paths.get(file.path()) else return []
  paths.filter_map(path => File.at(path))
}

// Enters these moves, and forgets the files that are gone.
pub fn History.with_moves(self, present: [Text], moves: [Move]) -> History {
  is_present = Set.of(present)
  var next = copy self
  next.former_paths.retain((path, _) => is_present.has(path))
  for move in moves {
    var paths = copy @former_paths.get(move.from) else []
    _ = paths.push_unique(move.from)
    next.former_paths[move.to] = paths
  }

  next
}

test "a file keeps all of its former names, until it's gone" {
  first =
    History {}.with_moves(["a", "x"], [Move { from: "a", to: "b" }, Move { from: "x", to: "y" }])
  second = first.with_moves(["b"], [Move { from: "b", to: "c" }])
  expect second.former_paths.get("c") == ["a", "b"] and second.former_paths.keys() == ["b", "c"]
}
