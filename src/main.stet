// shelve GUIDE FOLDER [--apply]
// shelve GUIDE FOLDER --batches
// shelve GUIDE FOLDER --undo N [--apply]
//
// Exits with 1 if a file couldn't be moved, and with 2 if it couldn't do its work at all.
import cli
import io
import system
import ./batches { list_batches }
import ./bundles { Bundle }
import ./disk
import ./groups { Group }
import ./guide { Guide }
import ./plan { Plan, make_plan }
import ./recordings { Recording }
import ./report
import ./skips { Skips }
import ./undo { NoBatch, Undo, plan_undo }

// Matches recordings to an episode guide, and previews season folders for them.
data Options {
  guide: cli.File,   // the episode guide
  folder: cli.File,  // the folder of recordings
  apply: Bool,       // move the files, and don't just preview that
  batches: Bool,     // list the batches that can be undone
  undo: Int?,        // put the files of batch N back where they were
}
  where not (batches and (apply or undo is not none)),
    "--batches can't be used with --undo or --apply"

Options is cli.Cli { guide as "GUIDE", folder as "FOLDER" }

// No recording or subtitle is ever overwritten or deleted, since `rename_new` replaces nothing.
claim never uses files except [
  files.read,
  io.Folder.open_to_read,
  io.Folder.open_to_edit,
  io.Folder.lock,
  io.Folder.make_folders,
  io.Folder.rename_new,
  io.Folder.save,
  io.Folder.sync,
]

claim before io.Folder.save(_, name, _, _, _) { name == ".shelve-history.json" }

// Nothing moves until the old names are safely written down.
claim before io.Folder.rename_new(_, _, _, _, _) { io.Folder.save returned _ }

// Each rename is a move of the plan that was printed, or takes one back after a rename has failed.
claim before io.Folder.rename_new(_, from, to, _, _) {
  (any make_plan(_, _) returned plan {
    was_printed(plan)
      and (any bundle in plan.bundles {
        bundle.has_move(from, to) or (io.Folder.rename_new failed _ and bundle.has_move(to, from))
      })
  })
    or (any plan_undo(_, _) returned plan {
      was_undo_printed(plan)
        and (any round in plan.rounds {
          any group in round.groups {
            group.has_move(from, to) or (io.Folder.rename_new failed _ and group.has_move(to, from))
          }
        })
    })
}

spec fn was_undo_printed(plan: Undo) -> Bool {
  any report.describe_undo(described) returned text {
    described == plan and (any io.write_stdout(printed) returned _ { printed == text.bytes })
  }
}

spec fn was_printed(plan: Plan) -> Bool {
  any report.describe(_, described) returned text {
    described == plan and (any io.write_stdout(printed) returned _ { printed == text.bytes })
  }
}

fn complain(message: Str) { Log.line("shelve: {system.unquoted_line(message)}") }

fn complain_of_move(action: Str, failure: disk.NotMoved) {
  advice = if failure.was_taken_back { "" } else { " (run this again to bring its files together)" }
  complain("couldn't {action}: {failure.cause}{advice}")
}

// A failure here isn't the run's, since the history that was saved before the moves still works.
fn settle_history(path: Path, folder: io.Folder, skipped: Skips = Skips()) {
  disk.settle_history(path, folder, skipped) catch io.Error(cause) {
    complain("couldn't tidy the history: {cause}")
  }
}

fn preview(episodes: Guide, path: Path) -> u8 {
  claim never uses files except [files.read, io.Folder.open_to_read, io.Folder.lock]

  folder = io.Folder.open_to_read(path)
  _lock = folder.lock(shared: true)
  plan = make_plan(episodes, disk.list(path, folder, episodes.skips))
  io.write_stdout(report.describe(episodes, plan) + report.preview_summary(plan))
  0
}

fn show_batches(path: Path) -> u8 {
  claim never uses files except [files.read, io.Folder.open_to_read, io.Folder.lock]

  folder = io.Folder.open_to_read(path)
  _lock = folder.lock(shared: true)
  io.write_stdout(report.describe_batches(list_batches(disk.list(path, folder))))
  0
}

fn preview_undo(batch: Int, path: Path) -> u8 {
  claim never uses files except [files.read, io.Folder.open_to_read, io.Folder.lock]

  folder = io.Folder.open_to_read(path)
  _lock = folder.lock(shared: true)
  plan = plan_undo(disk.list(path, folder), batch)
  io.write_stdout(report.describe_undo(plan) + report.undo_preview_summary(plan))
  0
}

fn apply(episodes: Guide, path: Path) -> u8 {
  // It only reports success if every bundle of the plan was shelved.
  claim if succeeds and result == 0 {
    disk.shelve never failed and any make_plan(_, _) returned plan {
      every bundle in plan.bundles {
        any disk.shelve(_, shelved) returned _ { shelved == bundle }
      }
    }
  }

  folder = io.Folder.open_to_edit(path)
  _lock = folder.lock()
  listing = disk.list(path, folder, episodes.skips)
  disk.sync_earlier_moves(folder, listing)
  plan = make_plan(episodes, listing)
  io.write_stdout(report.describe(episodes, plan))
  if not plan.bundles.is_empty() {
    disk.save_history(
      folder,
      listing.history.with_moves(listing.files + listing.others, plan.moves()),
    )
  }

  var shelved = List<Bundle>(), unmoved = List<Recording>()
  for at, bundle in plan.bundles {
    invariant if shelved.size == at {
      disk.shelve never failed and every i in 0..at {
        any disk.shelve(_, done) returned _ { done == plan.bundles[i] }
      }
    }

    action = "shelve {bundle.recording.file.path()}"
    if unmoved.first_where(other => bundle.recording.waits_for(other)) is some(holder) {
      complain("couldn't {action}: {holder.file.path()} has the same episode")
      unmoved.push(bundle.recording)
      continue
    }

    disk.shelve(folder, bundle) catch e {
      complain_of_move(action, e)
      unmoved.push(bundle.recording)
      continue
    }

    shelved.push(bundle)
  }

  if not plan.bundles.is_empty() { settle_history(path, folder, episodes.skips) }
  io.write_stdout(report.apply_summary(plan, shelved))
  if shelved.size == plan.bundles.size { 0 } else { 1 }
}

spec fn were_put_back(groups: [Group]) -> Bool {
  every group in groups {
    any disk.put_back(_, moved) returned _ { moved == group }
  }
}

fn apply_undo(batch: Int, path: Path) -> u8 {
  // It only reports success if every group of the plan was put back.
  claim if succeeds and result == 0 {
    disk.put_back never failed and any plan_undo(_, number) returned plan {
      number == batch and (every round in plan.rounds { were_put_back(round.groups) })
    }
  }

  folder = io.Folder.open_to_edit(path)
  _lock = folder.lock()
  listing = disk.list(path, folder)
  plan = plan_undo(listing, batch)
  disk.sync_earlier_moves(folder, listing)
  io.write_stdout(report.describe_undo(plan))
  var done = List<Group>(), has_failed = false
  for rounds_done, round in plan.rounds {
    invariant has_failed or (every i in 0..rounds_done { were_put_back(plan.rounds[i].groups) })

    if has_failed { break }  // This round may need a path that's still taken.
    disk.save_history(folder, round.history)
    for at, group in round.groups {
      invariant has_failed or were_put_back(round.groups[..at])

      disk.put_back(folder, group) catch e {
        complain_of_move("put back {group.leader.from}", e)
        has_failed = true
        continue
      }

      done.push(group)
    }
  }

  settle_history(path, folder)
  io.write_stdout(report.undo_summary(plan, done))
  if has_failed { 1 } else { 0 }
}

fn run(options: Options) -> u8 {
  // A preview changes nothing.
  claim if not options.apply {
    io.Folder.rename_new never called
      and io.Folder.save never called
      and io.Folder.make_folders never called
  }

  claim if options.batches or options.undo is not none { guide.parse never called }

  path = options.folder.path()
  if options.batches { return show_batches(path) }
  if options.undo is some(batch) {
    return if options.apply { apply_undo(batch, path) } else { preview_undo(batch, path) }
  }

  episodes = guide.parse(io.read_text(options.guide.path()))
  if options.apply { apply(episodes, path) } else { preview(episodes, path) }
}

fn main() -> u8 {
  claim if result == 0 and apply called { apply returned 0 }
  claim if result == 0 and apply_undo called { apply_undo returned 0 }

  options = cli.read<Options>("shelve") catch e { return cli.report(e) }
  run(options) catch e {
    match e {
      guide.BadGuide(bad) => for mistake in bad.mistakes { complain("in the guide, {mistake}") }
      disk.DamagedHistory(damage) =>
        complain("{disk.history_name} is damaged, so mend or remove it: {damage.cause}")
      NoBatch(missing) => complain("no batch {missing.number}")
      io.Error(error) => {
        if error.reason is :closed { return 141 }  // as after `| head`
        complain("{error}")
      }
    }

    2
  }
}
