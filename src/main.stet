// shelve GUIDE FOLDER
import cli
import io
import system
import ./disk
import ./guide
import ./plan { make_plan }
import ./report

// Matches recordings to an episode guide, and previews season folders for them.
data Options {
  guide: cli.File,   // the episode guide
  folder: cli.File,  // the folder of recordings
}

Options is cli.Cli { guide as "GUIDE", folder as "FOLDER" }

fn complain(message: Str) { Log.line("shelve: {system.unquoted_line(message)}") }

fn run(options: Options) -> u8 {
  episodes = guide.parse(io.read_text(options.guide.path()))
  folder = io.Folder.open_to_read(options.folder.path())
  plan = make_plan(episodes, disk.list(options.folder.path(), folder))
  io.write_stdout("{report.describe(episodes, plan)}{report.summary(plan)}\n")
  0
}

fn main() -> u8 {
  options = cli.read<Options>("shelve") catch e { return cli.report(e) }
  run(options) catch e {
    match e {
      guide.BadGuide(bad) => for mistake in bad.mistakes { complain("in the guide, {mistake}") }
      io.Error(error) => complain("{error}")
    }

    2
  }
}
