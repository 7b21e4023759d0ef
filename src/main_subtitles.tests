// Runs that show which recording a subtitle follows, and which marks it keeps.
import server/scenarios { CommandResult, run_command, write_file }
import ./main { example_guide, whereabouts, with_files }

const short_guide: Str = """
  Series: Harbour Lights
  Season 1
  1 The Arrival
  2 Low Tide
  3 Salvage
  6 Storm Warning
  """

test "subtitles in other folders find their recordings by name, by season and by being alone"
    with scenarios {
  names: [Str] = [
    "a/102.mkv", "a/103.mkv", "b/102.en.srt", "Season 3/02.mkv", "Season 1/02.fr.srt",
    "c/Homecoming.mkv", "c/Subs/Dutch.srt",
  ]
  with_files(names, () => {
    write_file("guide", example_guide)
    expect run_command("guide tv") == CommandResult {
      stdout: """
        Season 01/
          Harbour Lights - S01E02 - Low Tide.mkv
            from  a/102.mkv
            as    S01E02 Low Tide (by season and episode in one number, like 1 neighbor)
            not   S03E02 Salvage (by running number)
          Harbour Lights - S01E02 - Low Tide.fr.srt
            from  Season 1/02.fr.srt
          Harbour Lights - S01E02 - Low Tide.en.srt
            from  b/102.en.srt
          Harbour Lights - S01E03 - The Lighthouse Keeper's Daughter.mkv
            from  a/103.mkv
            as    S01E03 The Lighthouse Keeper's Daughter (by season and episode in one number, like 1 neighbor)

        Season 03/
          Harbour Lights - S03E01 - Homecoming.mkv
            from  c/Homecoming.mkv
            as    S03E01 Homecoming (by title)
          Harbour Lights - S03E01 - Homecoming.Dutch.srt
            from  c/Subs/Dutch.srt
          Harbour Lights - S03E02 - Salvage.mkv
            from  Season 3/02.mkv
            as    S03E02 Salvage (by number within season 3)
            not   S01E02 Low Tide (by running number)

        Would shelve 4 recordings and 3 subtitles. 0 recordings were already in place, and 0 files stay.
        Nothing has moved yet: add --apply.

        """,
    }
  })
}

test "a subtitle in an unknown language stays with its recording" with scenarios {
  names: [Str] = ["Low Tide.mkv", "S01E02 Salvage.mkv", "S01E02 Salvage.und.srt"]
  with_files(names, () => {
    write_file("guide", short_guide)
    expect run_command("guide tv") == CommandResult {
      stdout: """
        Season 01/
          Harbour Lights - S01E02 - Low Tide.mkv
            from  Low Tide.mkv
            as    S01E02 Low Tide (by title)

        Staying where they are
          S01E02 Salvage.mkv
            why   its best readings are equally good
            maybe S01E02 Low Tide (by season and episode)
            maybe S01E03 Salvage (by title)
          S01E02 Salvage.und.srt
            why   it stays with its recording, S01E02 Salvage.mkv

        Would shelve 1 recording and 0 subtitles. 0 recordings were already in place, and 2 files stay.
        Nothing has moved yet: add --apply.

        """,
    }
  })
}

test "a name that two recordings have had belongs to the later one" with scenarios {
  with_files(["02 Salvage.mkv", "03.mkv"], () => {
    batches: List<List<Text>> = [
      ["01 Room 101.mkv", "03.mkv", "05 High Tide.mkv"],
      ["1x02.mkv"],
      ["03.en.srt"],
    ]
    for batch in batches {
      expect run_command("guide tv --apply").exit_code == 0
      for name in batch { write_file("tv/{name}", name) }
    }

    expect run_command("guide tv --apply").exit_code == 0
    expect whereabouts()["03.en.srt"]
      == "Season 02/Harbour Lights - S02E03 - Wrecked, Part 2.en.srt"
  })
}

test "tracks in an episode's folder go with its recording" with scenarios {
  names: [Str] = [
    "S01E02/S01E02.mkv", "S01E06/S01E06.mkv", "S01E06/3_French.srt", "S01E06/Subs/2_English.srt",
  ]
  with_files(names, () => {
    write_file("guide", short_guide)
    expect run_command("guide tv") == CommandResult {
      stdout: """
        Season 01/
          Harbour Lights - S01E02 - Low Tide.mkv
            from  S01E02/S01E02.mkv
            as    S01E02 Low Tide (by season and episode)
          Harbour Lights - S01E06 - Storm Warning.mkv
            from  S01E06/S01E06.mkv
            as    S01E06 Storm Warning (by season and episode)
          Harbour Lights - S01E06 - Storm Warning.French.srt
            from  S01E06/3_French.srt
          Harbour Lights - S01E06 - Storm Warning.English.srt
            from  S01E06/Subs/2_English.srt

        Would shelve 2 recordings and 2 subtitles. 0 recordings were already in place, and 0 files stay.
        Nothing has moved yet: add --apply.

        """,
    }
  })
}

test "tracks in a folder that's named after a recording go with it" with scenarios {
  names: [Str] = [
    "hl 2.mkv",
    "hl 3.mkv",
    "Subs/hl 2/3.srt",
    "Subs/hl 2/3_Spanish (Latin America).srt",
  ]
  with_files(names, () => {
    write_file("guide", short_guide)
    expect run_command("guide tv") == CommandResult {
      stdout: """
        Season 01/
          Harbour Lights - S01E02 - Low Tide.mkv
            from  hl 2.mkv
            as    S01E02 Low Tide (by running number, like 1 neighbor)
          Harbour Lights - S01E02 - Low Tide.srt
            from  Subs/hl 2/3.srt
          Harbour Lights - S01E02 - Low Tide.Spanish (Latin America).srt
            from  Subs/hl 2/3_Spanish (Latin America).srt
          Harbour Lights - S01E03 - Salvage.mkv
            from  hl 3.mkv
            as    S01E03 Salvage (by running number, like 1 neighbor)

        Would shelve 2 recordings and 2 subtitles. 0 recordings were already in place, and 0 files stay.
        Nothing has moved yet: add --apply.

        """,
    }
  })
}

test "a track stays if its folder's recording stays" with scenarios {
  names: [Str] = ["S01E02.mkv", "S01E06/video.mkv", "S01E06/Subs/2_English.srt"]
  with_files(names, () => {
    write_file("guide", short_guide)
    expect run_command("guide tv") == CommandResult {
      stdout: """
        Season 01/
          Harbour Lights - S01E02 - Low Tide.mkv
            from  S01E02.mkv
            as    S01E02 Low Tide (by season and episode)

        Staying where they are
          S01E06/Subs/2_English.srt
            why   it stays with its recording, S01E06/video.mkv
          S01E06/video.mkv
            why   nothing in its name matches the guide

        Would shelve 1 recording and 0 subtitles. 0 recordings were already in place, and 2 files stay.
        Nothing has moved yet: add --apply.

        """,
    }
  })
}

test "marks arrive whole, and then stay as they are" with scenarios {
  names: [Str] = [
    "hl 2.mkv",
    "S01E02 Chinese Traditional.srt",
    "S01E02 Farsi.srt",
    "S01E02.zh-Hans-CN.srt",
    "hl 2_zh-Hant-TW.srt",
  ]
  with_files(names, () => {
    write_file("guide", short_guide)
    expect run_command("guide tv --apply") == CommandResult {
      stdout: """
        Season 01/
          Harbour Lights - S01E02 - Low Tide.mkv
            from  hl 2.mkv
            as    S01E02 Low Tide (by running number)
          Harbour Lights - S01E02 - Low Tide.Chinese.Traditional.srt
            from  S01E02 Chinese Traditional.srt
          Harbour Lights - S01E02 - Low Tide.Farsi.srt
            from  S01E02 Farsi.srt
          Harbour Lights - S01E02 - Low Tide.zh-Hans-CN.srt
            from  S01E02.zh-Hans-CN.srt
          Harbour Lights - S01E02 - Low Tide.zh-Hant-TW.srt
            from  hl 2_zh-Hant-TW.srt

        Shelved 1 recording and 4 subtitles. 0 recordings were already in place, and 0 files stay.

        """,
    }

    expect run_command("guide tv --apply") == CommandResult {
      stdout: """
        Shelved 0 recordings and 0 subtitles. 1 recording was already in place, and 0 files stay.

        """,
    }
  })
}

test "a title and technical words aren't marks" with scenarios {
  names: [Str] = [
    "hl 2.mkv",
    "hl 3.mkv",
    "2_English.srt",
    "Harbour.Lights.S01E03.Salvage.720p.HDTV.x264-GRP.srt",
    "S01E03 English SDH.srt",
  ]
  with_files(names, () => {
    write_file("guide", short_guide)
    expect run_command("guide tv") == CommandResult {
      stdout: """
        Season 01/
          Harbour Lights - S01E02 - Low Tide.mkv
            from  hl 2.mkv
            as    S01E02 Low Tide (by running number, like 1 neighbor)
          Harbour Lights - S01E02 - Low Tide.English.srt
            from  2_English.srt
          Harbour Lights - S01E03 - Salvage.mkv
            from  hl 3.mkv
            as    S01E03 Salvage (by running number, like 1 neighbor)
          Harbour Lights - S01E03 - Salvage.srt
            from  Harbour.Lights.S01E03.Salvage.720p.HDTV.x264-GRP.srt
          Harbour Lights - S01E03 - Salvage.English.SDH.srt
            from  S01E03 English SDH.srt

        Would shelve 2 recordings and 3 subtitles. 0 recordings were already in place, and 0 files stay.
        Nothing has moved yet: add --apply.

        """,
    }
  })
}

test "a subtitle's folders give it their marks" with scenarios {
  names: [Str] = [
    "hl 2.mkv",
    "French Subs/S01E02.srt",
    "Subs/English/Forced/hl 2.srt",
    "Subs/French/hl 2.de.srt",
  ]
  with_files(names, () => {
    write_file("guide", short_guide)
    expect run_command("guide tv") == CommandResult {
      stdout: """
        Season 01/
          Harbour Lights - S01E02 - Low Tide.mkv
            from  hl 2.mkv
            as    S01E02 Low Tide (by running number)
          Harbour Lights - S01E02 - Low Tide.French.srt
            from  French Subs/S01E02.srt
          Harbour Lights - S01E02 - Low Tide.English.Forced.srt
            from  Subs/English/Forced/hl 2.srt
          Harbour Lights - S01E02 - Low Tide.de.srt
            from  Subs/French/hl 2.de.srt

        Would shelve 1 recording and 3 subtitles. 0 recordings were already in place, and 0 files stay.
        Nothing has moved yet: add --apply.

        """,
    }
  })
}
