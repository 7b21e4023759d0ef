// Runs under a guide that has "Skip:" lines.
import file_details
import system
import server/scenarios { CommandResult, main_host, read_file, run_command, write_file }
import ./main {
  arrival, example_guide, low_tide, shelve_more, three_episodes, whereabouts, with_files,
  write_four_episodes,
}
import ./samples { guide_text }

fn make_unreadable(folder: Str) {
  main_host().edit_disk(fake => {
    with Fs, Disk, FileInfo, FileControl = edit fake {
      file_details.chmod(system.any_path("tv/{folder}"), 0)
    }
  })
}

test "files in skipped folders aren't listed or counted, and hold nothing back" with scenarios {
  names: [Str] = [
    "hl S01E01.mkv",
    "hl S01E02.mkv",
    "hl S01E02.en.srt",
    "Originals/hl S01E01.ts",
    "Originals/hl S01E02.ts",
    "Originals/hl S01E02.de.srt",
    "Deleted Scenes/03.mkv",
    "Revisited/Harbour Lights Revisited S01E04.mkv",
    "Revisited/interview.mkv",
  ]
  with_files(names, () => {
    write_four_episodes("Skip: Originals\nSkip: Deleted Scenes\nSkip: Revisited")
    expect run_command("guide tv") == CommandResult {
      stdout: """
        Season 01/
          Harbour Lights - S01E01 - The Arrival.mkv
            from  hl S01E01.mkv
            as    S01E01 The Arrival (by season and episode, like 1 neighbor)
          Harbour Lights - S01E02 - Low Tide.mkv
            from  hl S01E02.mkv
            as    S01E02 Low Tide (by season and episode, like 1 neighbor)
          Harbour Lights - S01E02 - Low Tide.en.srt
            from  hl S01E02.en.srt

        Would shelve 2 recordings and 1 subtitle. 0 recordings were already in place, and 0 files stay.
        Nothing has moved yet: add --apply.

        """,
    }
  })
}

test "a Skip line matches whole names from the top, in any case" with scenarios {
  names: [Str] = [
    "old/deep/hl S01E01.mkv",
    "Older/hl S01E02.mkv",
    "Rec/Old/hl S01E03.mkv",
    "Rec/Raw/hl S01E04.ts",
    "Rec/hl S01E04.mkv",
  ]
  with_files(names, () => {
    write_four_episodes("Skip: Old/\nskip: Rec/Raw\nSkip: Nowhere\nSkip: Old*")
    expect run_command("guide tv") == CommandResult {
      stdout: """
        Season 01/
          Harbour Lights - S01E02 - Low Tide.mkv
            from  Older/hl S01E02.mkv
            as    S01E02 Low Tide (by season and episode)
          Harbour Lights - S01E03 - Vital Signs.mkv
            from  Rec/Old/hl S01E03.mkv
            as    S01E03 Vital Signs (by season and episode)
          Harbour Lights - S01E04 - Latin Lover.mkv
            from  Rec/hl S01E04.mkv
            as    S01E04 Latin Lover (by season and episode)

        Would shelve 3 recordings and 0 subtitles. 0 recordings were already in place, and 0 files stay.
        Nothing has moved yet: add --apply.

        """,
    }
  })
}

test "a bad Skip line stops the run" with scenarios {
  with_files(["hl S01E01.mkv"], () => {
    write_four_episodes("Skip: Originals\nSkip: ../tv/Old")
    refused = run_command("guide tv --apply")
    expect refused.exit_code == 2 and refused.stdout == ""
    expect refused.stderr.starts_with("shelve: in the guide, line 3: expected a subfolder")
    expect read_file("tv/hl S01E01.mkv") is not none
  })
}

test "a subtitle stays with a skipped recording, unless it's named after a copy too"
    with scenarios {
  names: [Str] = [
    "hl S01E01 Dave.mkv",
    "Originals/hl S01E01 Dave.ts",
    "Subs/hl S01E01 Dave.en.srt",
    "hl S01E02.mkv",
    "Extras/Low Tide interview.mkv",
    "Subs/Low Tide interview.en.srt",
    "hl S01E03.mkv",
    "Revisited/Harbour Lights Revisited S01E03.mkv",
    "Subs/Harbour Lights Revisited S01E03.srt",
  ]
  with_files(names, () => {
    write_file("guide", "{three_episodes}\nSkip: Extras\nSkip: Revisited\nSkip: Originals")
    expect run_command("guide tv") == CommandResult {
      stdout: """
        Season 01/
          Harbour Lights - S01E01 - The Arrival.mkv
            from  hl S01E01 Dave.mkv
            as    S01E01 The Arrival (by season and episode, like 2 neighbors)
          Harbour Lights - S01E01 - The Arrival.en.srt
            from  Subs/hl S01E01 Dave.en.srt
          Harbour Lights - S01E02 - Low Tide.mkv
            from  hl S01E02.mkv
            as    S01E02 Low Tide (by season and episode, like 2 neighbors)
          Harbour Lights - S01E03 - Salvage.mkv
            from  hl S01E03.mkv
            as    S01E03 Salvage (by season and episode, like 2 neighbors)

        Staying where they are
          Subs/Harbour Lights Revisited S01E03.srt
            why   it stays with its recording, Revisited/Harbour Lights Revisited S01E03.mkv
          Subs/Low Tide interview.en.srt
            why   it stays with its recording, Extras/Low Tide interview.mkv

        Would shelve 3 recordings and 1 subtitle. 0 recordings were already in place, and 2 files stay.
        Nothing has moved yet: add --apply.

        """,
    }
  })
}

test "a skipped season gets new files, and its shelved recording keeps its number and gets a subtitle"
    with scenarios {
  names: [Str] = [
    "Season 01/Harbour Lights - S01E02 - Low Tide.mkv",
    "Season 01/hl 3.mkv",
    "Season 01/hl 1.de.srt",
    "Low Tide.en.srt",
    "again/1x02.avi",
    "hl 1.mkv",
  ]
  with_files(names, () => {
    write_file("guide", "{example_guide}\nSkip: Season 01")
    expect run_command("guide tv") == CommandResult {
      stdout: """
        Season 01/
          Harbour Lights - S01E01 - The Arrival.mkv
            from  hl 1.mkv
            as    S01E01 The Arrival (by running number)
          Harbour Lights - S01E02 - Low Tide.en.srt
            from  Low Tide.en.srt

        Staying where they are
          again/1x02.avi
            why   Season 01/Harbour Lights - S01E02 - Low Tide.mkv has the same episode
            maybe S01E02 Low Tide (by season and episode)

        Would shelve 1 recording and 1 subtitle. 0 recordings were already in place, and 1 file stays.
        Nothing has moved yet: add --apply.

        """,
    }
  })
}

test "an undo can put a file back into a skipped folder, where it then stays" with scenarios {
  with_files(["Tapes/hl S01E01.mkv", "Originals/hl S01E01.ts"], () => {
    write_four_episodes("Skip: Originals")
    expect run_command("guide tv --apply") == CommandResult {
      stdout: """
        Season 01/
          Harbour Lights - S01E01 - The Arrival.mkv
            from  Tapes/hl S01E01.mkv
            as    S01E01 The Arrival (by season and episode)

        Shelved 1 recording and 0 subtitles. 0 recordings were already in place, and 0 files stay.

        """,
    }

    write_four_episodes("Skip: Originals\nSkip: Tapes")
    for name in ["Tapes/hl S01E02.mkv", "hl S01E03.mkv"] { write_file("tv/{name}", name) }
    expect run_command("guide tv --apply") == CommandResult {
      stdout: """
        Season 01/
          Harbour Lights - S01E03 - Vital Signs.mkv
            from  hl S01E03.mkv
            as    S01E03 Vital Signs (by season and episode)

        Shelved 1 recording and 0 subtitles. 1 recording was already in place, and 0 files stay.

        """,
    }

    expect run_command("guide tv --undo 1 --apply") == CommandResult {
      stdout: """
        Going back
          Tapes/hl S01E01.mkv
            from  Season 01/Harbour Lights - S01E01 - The Arrival.mkv

        Put back 1 recording and 0 subtitles, and 0 files stay.

        """,
    }

    expect run_command("guide tv") == CommandResult {
      stdout: """
        Would shelve 0 recordings and 0 subtitles. 1 recording was already in place, and 0 files stay.

        """,
    }

    for name in ["Tapes/hl S01E01.mkv", "Tapes/hl S01E02.mkv", "Originals/hl S01E01.ts"] {
      expect read_file("tv/{name}") == name
    }
  })
}

test "a batch can still be undone after a run that skipped its files" with scenarios {
  with_files(["1x02.mkv", "1x02.en.srt"], () => {
    shelve_more([])
    write_file("guide", "{guide_text}\nSkip: Season 01")
    shelve_more(["1x03.mkv", "2x01.mkv"])
    for batch in 1..=2 {
      expect run_command("guide tv --undo {batch} --apply").exit_code == 0
    }

    expect whereabouts().size == 4 and whereabouts().all((name, path) => path == name)
  })
}

test "a folder that can't be read stops the run, unless it's skipped and isn't the shelf's"
    with scenarios {
  (skipped, denied, exit_code) = each(
    ("Old", "Old", 0),
    ("Old", "Old/deep", 0),
    ("Old", "Older", 2),
    ("Season 01", "Season 01", 2),
  )
  with_files(["1x02.mkv", "{denied}/1x02.ts"], () => {
    write_four_episodes("Skip: {skipped}")
    make_unreadable(denied)
    applied = run_command("guide tv --apply")
    expect applied.exit_code == exit_code
    expect applied.stderr
      == if exit_code == 0 { "" } else { "shelve: \"tv/{denied}\": access is denied\n" }
    expect whereabouts()["1x02.mkv"] == if exit_code == 0 { "{low_tide}.mkv" } else { "1x02.mkv" }
  })
}

test "a skipped folder that can't be read stops no run, even if a batch came from there"
    with scenarios {
  with_files(["Old/deep/1x02.mkv"], () => {
    shelve_more([])
    write_four_episodes("Skip: Old")
    denied = each("Old", "Old/deep")
    make_unreadable(denied)
    write_file("tv/1x01.mkv", "1x01.mkv")
    applied = run_command("guide tv --apply")
    expect applied.exit_code == 0 and applied.stderr == ""
    expect whereabouts()["1x01.mkv"] == "{arrival}.mkv"
  })
}
