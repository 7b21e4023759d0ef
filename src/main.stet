// shelve GUIDE
import cli
import io
import system
import ./guide

// Checks an episode guide.
data Options {
  guide: cli.File,  // the episode guide
}

Options is cli.Cli { guide as "GUIDE" }

fn complain(message: Str) { Log.line("shelve: {system.unquoted_line(message)}") }

fn run(options: Options) -> u8 {
  episodes = guide.parse(io.read_text(options.guide.path())).episodes
  Console.print("The guide has {episodes.size.with_noun("episode", "episodes")}.")
  0
}

fn main() -> u8 {
  options = cli.read<Options>("shelve") catch e { return cli.report(e) }
  run(options) catch e {
    match e {
      guide.BadGuide(bad) => for mistake in bad.mistakes { complain("in the guide, {mistake}") }
      io.Error(error) => complain("{error}")
    }

    2
  }
}
