// shelve GUIDE FOLDER [--apply]
//
// Exits with 1 if a file couldn't be moved, and with 2 if it couldn't do its work at all.
import cli
import io
import system
import ./bundles { Bundle }
import ./disk
import ./guide { Guide }
import ./plan { make_plan }
import ./report

// Matches recordings to an episode guide, and previews season folders for them.
data Options {
  guide: cli.File,   // the episode guide
  folder: cli.File,  // the folder of recordings
  apply: Bool,       // move the confident matches, and don't just preview them
}

Options is cli.Cli { guide as "GUIDE", folder as "FOLDER" }

fn complain(message: Str) { Log.line("shelve: {system.unquoted_line(message)}") }

fn preview(episodes: Guide, path: Path) -> u8 {
  claim never uses files except [files.read, io.Folder.open_to_read, io.Folder.lock]

  folder = io.Folder.open_to_read(path)
  _lock = folder.lock(shared: true)
  plan = make_plan(episodes, disk.list(path, folder))
  io.write_stdout(report.describe(episodes, plan) + report.preview_summary(plan))
  0
}

fn apply(episodes: Guide, path: Path) -> u8 {
  folder = io.Folder.open_to_edit(path)
  _lock = folder.lock()
  plan = make_plan(episodes, disk.list(path, folder))
  io.write_stdout(report.describe(episodes, plan))

  var shelved = List<Bundle>()
  for bundle in plan.bundles {
    disk.shelve(folder, bundle) catch e {
      advice = if e.was_undone { "" } else { " (run this again to bring its files together)" }
      complain("couldn't shelve {bundle.recording.file.path()}: {e.cause}{advice}")
      continue
    }

    shelved.push(bundle)
  }

  io.write_stdout(report.apply_summary(plan, shelved))
  if shelved.size == plan.bundles.size { 0 } else { 1 }
}

fn run(options: Options) -> u8 {
  claim if not options.apply { apply never called }

  episodes = guide.parse(io.read_text(options.guide.path()))
  path = options.folder.path()
  if options.apply { apply(episodes, path) } else { preview(episodes, path) }
}

fn main() -> u8 {
  options = cli.read<Options>("shelve") catch e { return cli.report(e) }
  run(options) catch e {
    match e {
      guide.BadGuide(bad) => for mistake in bad.mistakes { complain("in the guide, {mistake}") }
      io.Error(error) => complain("{error}")
    }

    2
  }
}
