// Runs on a shelf that was filled under an earlier guide.
import server/scenarios { CommandResult, remove_file, run_command, write_file }
import ./main { example_guide, shelve_more, three_episodes, whereabouts, with_files }

// Its titles are dates, so each shelved recording follows its own to the next number.
const dated_guide: Str = """
  Series: Harbour Lights
  Season 1
  1 2019-03-04 4 March
  2 2019-03-11 11 March
  3 2019-03-18 18 March
  """

test "a corrected title renames a shelved recording, and a second subtitle gets a number"
    with scenarios {
  names: [Str] = [
    "Season 01/Harbour Lights - S01E02 - Lo Tyde.mkv",
    "Season 01/Harbour Lights - S01E02 - Lo Tyde.en.sub",
  ]
  with_files(names, () => {
    write_file("guide", example_guide)
    expect run_command("guide tv --apply") == CommandResult {
      stdout: """
        Season 01/
          Harbour Lights - S01E02 - Low Tide.mkv
            from  Season 01/Harbour Lights - S01E02 - Lo Tyde.mkv
            as    S01E02 Low Tide (by season and episode)
          Harbour Lights - S01E02 - Low Tide.en.sub
            from  Season 01/Harbour Lights - S01E02 - Lo Tyde.en.sub

        Shelved 1 recording and 1 subtitle. 0 recordings were already in place, and 0 files stay.

        """,
    }

    for name in ["1x02.en.idx", "1x02.en.sub"] { write_file("tv/{name}", name) }
    expect run_command("guide tv") == CommandResult {
      stdout: """
        Season 01/
          Harbour Lights - S01E02 - Low Tide.2.en.idx
            from  1x02.en.idx
          Harbour Lights - S01E02 - Low Tide.2.en.sub
            from  1x02.en.sub

        Would shelve 0 recordings and 2 subtitles. 1 recording was already in place, and 0 files stay.
        Nothing has moved yet: add --apply.

        """,
    }
  })
}

test "a shelved recording keeps its number from a newcomer once the guide is corrected"
    with scenarios {
  with_files([], () => {
    write_file("guide", "Series: Harbour Lights\nSeason 1\n1 The Arrival\n2 Salvage")
    shelve_more(["Salvage.mkv"])
    write_file("guide", three_episodes)
    for name in ["Low Tide.mkv", "Low Tide.en.srt", "The Arrival.mkv"] {
      write_file("tv/{name}", name)
    }

    expect run_command("guide tv --apply") == CommandResult {
      stdout: """
        Season 01/
          Harbour Lights - S01E01 - The Arrival.mkv
            from  The Arrival.mkv
            as    S01E01 The Arrival (by title)

        Staying where they are
          Low Tide.en.srt
            why   it stays with its recording, Low Tide.mkv
          Low Tide.mkv
            why   Season 01/Harbour Lights - S01E02 - Salvage.mkv has the same episode
            maybe S01E02 Low Tide (by title)
          Season 01/Harbour Lights - S01E02 - Salvage.mkv
            why   its best readings are equally good
            maybe S01E02 Low Tide (by season and episode)
            maybe S01E03 Salvage (by title)

        Shelved 1 recording and 0 subtitles. 0 recordings were already in place, and 3 files stay.

        """,
    }
  })
}

test "a recording in a skipped season keeps its number, even with a title that the guide lacks"
    with scenarios {
  names: [Str] = [
    "Season 01/Harbour Lights - S01E03-E04 - The Storm.mkv",
    "Salvage.mkv",
    "Low Tide.mkv",
  ]
  with_files(names, () => {
    write_file("guide", "{three_episodes}\nSkip: Season 01")
    expect run_command("guide tv") == CommandResult {
      stdout: """
        Season 01/
          Harbour Lights - S01E02 - Low Tide.mkv
            from  Low Tide.mkv
            as    S01E02 Low Tide (by title)

        Staying where they are
          Salvage.mkv
            why   Season 01/Harbour Lights - S01E03-E04 - The Storm.mkv has the same episode
            maybe S01E03 Salvage (by title)

        Would shelve 1 recording and 0 subtitles. 0 recordings were already in place, and 1 file stays.
        Nothing has moved yet: add --apply.

        """,
    }
  })
}

test "a renumbered recording makes way for the one that gets its old number" with scenarios {
  names: [Str] = ["Season 01/Harbour Lights - S01E01 - 11 March.mkv", "4 March.mkv"]
  with_files(names, () => {
    write_file("guide", dated_guide)
    expect run_command("guide tv --apply") == CommandResult {
      stdout: """
        Season 01/
          Harbour Lights - S01E01 - 4 March.mkv
            from  4 March.mkv
            as    S01E01 4 March (by date, day first + title)
          Harbour Lights - S01E02 - 11 March.mkv
            from  Season 01/Harbour Lights - S01E01 - 11 March.mkv
            as    S01E02 11 March (by date, day first + title)
            not   S01E01 4 March (by season and episode)

        Shelved 2 recordings and 0 subtitles. 0 recordings were already in place, and 0 files stay.

        """,
    }
  })
}

test "a number is only given once the recording that had it has left" with scenarios {
  stems: List<Text> = ["Season 01/HL - S01E01 - 11 March", "Season 01/HL - S01E02 - 18 March"]
  with_files(["{stems[0]}.mkv", "{stems[1]}.mkv", "4 March.mkv"], () => {
    write_file("guide", dated_guide)
    too_long = "tv/{stems[1]}.{"x".repeat(225)}.srt"  // Its new name is too long for the disk.
    write_file(too_long, "subtitle")
    before = whereabouts()
    expect run_command("guide tv --apply").exit_code == 1 and whereabouts() == before

    remove_file(too_long)
    applied = run_command("guide tv --apply")
    expect applied.exit_code == 0 and applied.stdout.contains("Shelved 3 recordings")
    lines = applied.stdout.lines().filter(line => line.starts_with("  Harbour"))
    expect lines.size == 3 and lines.is_sorted()
  })
}
