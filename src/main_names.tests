// Runs that show how the names of recordings are read.
import server/scenarios { CommandResult, run_command, write_file }
import ./main { example_guide, low_tide, whereabouts, with_files }

const two_parters: Str = """
  Series: Harbour Lights
  Season 1
  1 Wrecked Part 1
  2 Wrecked Part 2
  3 Salvage Part 1
  4 Salvage Part 2
  """

const web_guide: Str = """
  Series: Harbour Lights
  Season 1
  1 The Web
  2 Low Tide
  3 Salvage
  9 Homecoming
  10 The Storm
  """

test "each folder is read by its own scheme, and a name without neighbors stays a tie"
    with scenarios {
  names: [Str] = [
    "a/hl 102.mkv", "a/hl 103.mkv", "b/04-01-2021.ts", "b/04-03-2019.ts", "c/hl 101.mkv",
  ]
  with_files(names, () => {
    write_file("guide", example_guide)
    expect run_command("guide tv") == CommandResult {
      stdout: """
        Season 01/
          Harbour Lights - S01E01 - The Arrival.ts
            from  b/04-03-2019.ts
            as    S01E01 The Arrival (by date, day first, like 1 neighbor)
            not   S01E03 The Lighthouse Keeper's Daughter (by date, month first)
          Harbour Lights - S01E02 - Low Tide.mkv
            from  a/hl 102.mkv
            as    S01E02 Low Tide (by season and episode in one number, like 1 neighbor)
            not   S03E02 Salvage (by running number)
          Harbour Lights - S01E03 - The Lighthouse Keeper's Daughter.mkv
            from  a/hl 103.mkv
            as    S01E03 The Lighthouse Keeper's Daughter (by season and episode in one number, like 1 neighbor)

        Season 03/
          Harbour Lights - S03E01 - Homecoming.ts
            from  b/04-01-2021.ts
            as    S03E01 Homecoming (by date, day first, like 1 neighbor)

        Staying where they are
          c/hl 101.mkv
            why   its best readings are equally good
            maybe S03E01 Homecoming (by running number)
            maybe S01E01 The Arrival (by season and episode in one number)

        Would shelve 4 recordings and 0 subtitles. 0 recordings were already in place, and 1 file stays.
        Nothing has moved yet: add --apply.

        """,
    }
  })
}

test "a later file is read like the neighbors that were shelved before it" with scenarios {
  with_files(["101.mkv", "106.mkv"], () => {
    expect run_command("guide tv --apply").exit_code == 0
    for name in ["102.mkv", "101.de.srt"] { write_file("tv/{name}", name) }
    expect run_command("guide tv --apply").exit_code == 0
    expect whereabouts()["102.mkv"] == "{low_tide}.mkv"
    expect whereabouts()["101.de.srt"] == "Season 01/Harbour Lights - S01E01 - The Arrival.de.srt"
  })
}

test "the name of the folder itself can give the season" with scenarios {
  with_files(["Season 2/03.mkv"], () => {
    expect run_command("guide 'tv/Season 2/.'").stdout.contains("as    S02E03")
  })
}

test "a bare number and a whole title are a tie, whatever other words there are" with scenarios {
  names: [Str] = [
    "a/Harbour Lights - Sky 1 - Salvage.ts",
    "b/Harbour Lights 1 - Salvage - Dave.ts",
    "c/Harbour Lights - Sky 1 - 2021-01-11 - Salvage.ts",
    "d/Harbour Lights 2 - Dave.ts",
  ]
  with_files(names, () => {
    write_file("guide", example_guide)
    expect run_command("guide tv") == CommandResult {
      stdout: """
        Season 01/
          Harbour Lights - S01E02 - Low Tide.ts
            from  d/Harbour Lights 2 - Dave.ts
            as    S01E02 Low Tide (by running number)

        Season 03/
          Harbour Lights - S03E02 - Salvage.ts
            from  c/Harbour Lights - Sky 1 - 2021-01-11 - Salvage.ts
            as    S03E02 Salvage (by date, year first + title)
            not   S01E01 The Arrival (by running number)

        Staying where they are
          a/Harbour Lights - Sky 1 - Salvage.ts
            why   its best readings are equally good
            maybe S01E01 The Arrival (by running number)
            maybe S03E02 Salvage (by title)
          b/Harbour Lights 1 - Salvage - Dave.ts
            why   its best readings are equally good
            maybe S01E01 The Arrival (by running number)
            maybe S03E02 Salvage (by title)

        Would shelve 2 recordings and 0 subtitles. 0 recordings were already in place, and 2 files stay.
        Nothing has moved yet: add --apply.

        """,
    }
  })
}

test "a sound format's digits aren't a part's" with scenarios {
  names: [Str] = [
    "Harbour.Lights.S01E01.Wrecked.Part.1.720p.AAC2.0.mkv",
    "Harbour.Lights.S01E02.Wrecked.Part.2.DD5.1.mkv",
    "Harbour.Lights.S01E02.Wrecked.Part.2.DD5.1.en.srt",
    "Harbour.Lights.S01E03E04.Salvage.Parts.1.and.2.DD5.1.mkv",
  ]
  with_files(names, () => {
    write_file("guide", two_parters)
    expect run_command("guide tv") == CommandResult {
      stdout: """
        Season 01/
          Harbour Lights - S01E01 - Wrecked Part 1.mkv
            from  Harbour.Lights.S01E01.Wrecked.Part.1.720p.AAC2.0.mkv
            as    S01E01 Wrecked Part 1 (by season and episode + title, like 2 neighbors)
          Harbour Lights - S01E02 - Wrecked Part 2.mkv
            from  Harbour.Lights.S01E02.Wrecked.Part.2.DD5.1.mkv
            as    S01E02 Wrecked Part 2 (by season and episode + title, like 2 neighbors)
          Harbour Lights - S01E02 - Wrecked Part 2.en.srt
            from  Harbour.Lights.S01E02.Wrecked.Part.2.DD5.1.en.srt
          Harbour Lights - S01E03-E04 - Salvage Part 1 & Salvage Part 2.mkv
            from  Harbour.Lights.S01E03E04.Salvage.Parts.1.and.2.DD5.1.mkv
            as    S01E03-E04 Salvage Part 1 & Salvage Part 2 (by season and episode + title, like 2 neighbors)

        Would shelve 3 recordings and 1 subtitle. 0 recordings were already in place, and 0 files stay.
        Nothing has moved yet: add --apply.

        """,
    }
  })
}

test "a channel's number isn't a part's" with scenarios {
  names: [Str] = ["Wrecked Part 1 - BBC 2.ts", "Salvage - BBC2.ts"]
  with_files(names, () => {
    write_file("guide", two_parters)
    expect run_command("guide tv") == CommandResult {
      stdout: """
        Season 01/
          Harbour Lights - S01E01 - Wrecked Part 1.ts
            from  Wrecked Part 1 - BBC 2.ts
            as    S01E01 Wrecked Part 1 (by title)

        Staying where they are
          Salvage - BBC2.ts
            why   its best readings are equally good
            maybe S01E03 Salvage Part 1 (by title)
            maybe S01E04 Salvage Part 2 (by title)

        Would shelve 1 recording and 0 subtitles. 0 recordings were already in place, and 1 file stays.
        Nothing has moved yet: add --apply.

        """,
    }
  })
}

test "a source isn't a title, and a bit depth isn't a second episode" with scenarios {
  names: [Str] = [
    "The Web.mkv",
    "Harbour.Lights.S01E02.Low.Tide.720p.WEB-DL.mkv",
    "Harbour.Lights.S01E03.720p.WEB-DL.mkv",
    "hl S01E09.10-bit.x265.mkv",
  ]
  with_files(names, () => {
    write_file("guide", web_guide)
    expect run_command("guide tv") == CommandResult {
      stdout: """
        Season 01/
          Harbour Lights - S01E01 - The Web.mkv
            from  The Web.mkv
            as    S01E01 The Web (by title)
          Harbour Lights - S01E02 - Low Tide.mkv
            from  Harbour.Lights.S01E02.Low.Tide.720p.WEB-DL.mkv
            as    S01E02 Low Tide (by season and episode + title, like 2 neighbors)
          Harbour Lights - S01E03 - Salvage.mkv
            from  Harbour.Lights.S01E03.720p.WEB-DL.mkv
            as    S01E03 Salvage (by season and episode, like 2 neighbors)
          Harbour Lights - S01E09 - Homecoming.mkv
            from  hl S01E09.10-bit.x265.mkv
            as    S01E09 Homecoming (by season and episode, like 2 neighbors)

        Would shelve 4 recordings and 0 subtitles. 0 recordings were already in place, and 0 files stay.
        Nothing has moved yet: add --apply.

        """,
    }
  })
}

test "technical words are passed over, and only those that may be part of a mark are kept"
    with scenarios {
  names: [Str] = [
    "hl 2.mkv",
    "S01E02 Dutch fixed.srt",
    "S01E02 Farsi 1080p BluRay 10bit x265-GRP.srt",
    "Homecoming final copy.mkv",
    "Salvage VHSRip mono.avi",
    "Harbour Lights disc 3.mkv",
  ]
  with_files(names, () => {
    write_file("guide", example_guide)
    expect run_command("guide tv") == CommandResult {
      stdout: """
        Season 01/
          Harbour Lights - S01E02 - Low Tide.mkv
            from  hl 2.mkv
            as    S01E02 Low Tide (by running number)
          Harbour Lights - S01E02 - Low Tide.Dutch.fixed.srt
            from  S01E02 Dutch fixed.srt
          Harbour Lights - S01E02 - Low Tide.Farsi.srt
            from  S01E02 Farsi 1080p BluRay 10bit x265-GRP.srt

        Season 03/
          Harbour Lights - S03E01 - Homecoming.mkv
            from  Homecoming final copy.mkv
            as    S03E01 Homecoming (by title)
          Harbour Lights - S03E02 - Salvage.avi
            from  Salvage VHSRip mono.avi
            as    S03E02 Salvage (by title)

        Staying where they are
          Harbour Lights disc 3.mkv
            why   nothing in its name matches the guide

        Would shelve 3 recordings and 2 subtitles. 0 recordings were already in place, and 1 file stays.
        Nothing has moved yet: add --apply.

        """,
    }
  })
}
