// These tests run the real main on a simulated machine.
import file_details
import server/scenarios {
  CommandResult, check_concurrent, main_host, power_loss, read_file, remove_file, run_command,
  write_file,
}
import ./samples { guide_text }

// The folder "tv" starts with these files. Each holds its own first name, so it can be followed.
fn with_files(names: [Str], scene: fn()) {
  scenarios.run(main, autostart: false, files: [("guide", guide_text)], () => {
    for name in names { write_file("tv/{name}", name) }
    scene()
  })
}

// Where each file is now, by its first name.
fn whereabouts() -> Map<Text, Text> {
  var found = Map<Text, Text>()
  for path, contents in main_host().edit_disk(fake => fake.files) {
    if path.strip_prefix("tv/") is some(name) and not name.starts_with(".") {
      found[contents.utf8_lossy()] = name
    }
  }

  found
}

const low_tide: Str = "Season 01/Harbour Lights - S01E02 - Low Tide"

test "a guide that's missing or has mistakes is refused" with scenarios {
  with_files(["1x01.mkv"], () => {
    expect run_command("none tv")
      == CommandResult { exit_code: 2, stderr: "shelve: \"none\": no such file or folder\n" }

    write_file("bad", "Series: X\nSeason 1\n1\n1")
    expect run_command("bad tv") == CommandResult {
      exit_code: 2,
      stderr: "shelve: in the guide, line 4: S01E01 clashes with line 3\n",
    }
  })
}

test "the preview shows season folders, and why other files stay" with scenarios {
  names: [Str] = [
    "new/sp1.TS",
    "102.mkv",
    "._102.mkv",
    "106.mkv",
    "102.en.srt",
    "1x09.mkv",
    "a\u{1b}.mp4",
    "old/101.avi",
  ]
  with_files(names, () => {
    expect run_command("guide tv") == CommandResult {
      stdout: """
        Specials/
          Harbour Lights - S00E01 - A Harbour Christmas.ts
            from  new/sp1.TS
            as    S00E01 A Harbour Christmas (by season and episode)

        Season 01/
          Harbour Lights - S01E02 - Low Tide.mkv
            from  102.mkv
            as    S01E02 Low Tide (by season and episode in one number, like 1 neighbor)
            not   S03E03 The French Connection (by running number)
          Harbour Lights - S01E02 - Low Tide.en.srt
            from  102.en.srt
          Harbour Lights - S01E06 - Storm Warning.mkv
            from  106.mkv
            as    S01E06 Storm Warning (by season and episode in one number, like 1 neighbor)

        Staying where they are
          1x09.mkv
            why   the guide has no S01E09
          a\u{fffd}.mp4
            why   nothing in its name matches the guide
          old/101.avi
            why   its best readings are equally good
            maybe S03E02 Salvage (by running number)
            maybe S01E01 The Arrival (by season and episode in one number)

        Would shelve 3 recordings and 1 subtitle. 0 recordings were already in place, and 3 files stay.
        Nothing has moved yet: add --apply.

        """,
    }
  })
}

test "the name of the folder itself can give the season" with scenarios {
  with_files(["Season 2/03.mkv"], () => {
    expect run_command("guide 'tv/Season 2/.'").stdout.contains("as    S02E03")
  })
}

test "only --apply moves files, and only the confident ones" with scenarios {
  with_files(["1x02.MKV", "1x02.en.srt", "tide.avi", "tide.srt", "notes.txt"], () => {
    before = whereabouts()
    expect run_command("guide tv").exit_code == 0 and whereabouts() == before

    applied = run_command("guide tv --apply")
    expect applied.exit_code == 0 and applied.stdout.contains("Shelved 1 recording and 1 subtitle.")
    var expected = before
    expected["1x02.MKV"] = "{low_tide}.mkv"
    expected["1x02.en.srt"] = "{low_tide}.en.srt"
    expect whereabouts() == expected
  })
}

test "a recording is put back if its subtitle can't come along" with scenarios {
  subtitle = "2.{"x".repeat(240)}.srt"  // Its new name is too long for the disk.
  with_files(["2.mkv", "2.en.srt", subtitle, "6.mkv"], () => {
    var expected = whereabouts()
    applied = run_command("guide tv --apply")
    expect applied.exit_code == 1 and applied.stderr.starts_with("shelve: couldn't shelve 2.mkv: ")
    expect applied.stdout.contains("Shelved 1 recording and 0 subtitles.")
    expected["6.mkv"] = "Season 01/Harbour Lights - S01E06 - Storm Warning.mkv"
    expect whereabouts() == expected
  })
}

test "whatever fails, a subtitle is never shelved alone, and files that are left apart are reported"
    with scenarios {
  // The last subtitle's new name is too long, so the run always has moves to take back.
  names: List<Text> = ["2.mkv", "2.en.srt", "2.{"x".repeat(240)}.srt"]
  with_files(names.map(name => name[..]), () => {
    var complaint = ""
    simulate(() => { complaint = run_command("guide tv --apply").stderr })
    if read_file("tv/{low_tide}.en.srt") is not none {
      expect read_file("tv/{low_tide}.mkv") == "2.mkv"
    }

    if complaint.contains("couldn't shelve") and not complaint.contains("run this again") {
      expect names.all(name => read_file("tv/{name}") == name)
    }
  })
}

test "hidden folders and a disk's trash are left alone" with scenarios {
  folder = each(".Trashes", "a/.old", "lost+found", "$RECYCLE.BIN", "System Volume Information")
  with_files(["{folder}/1x02.mkv"], () => {
    expect run_command("guide tv --apply").stdout.starts_with("Shelved 0 recordings")
    expect read_file("tv/{folder}/1x02.mkv") is not none
  })
}

test "two runs at once act as if one ran after the other" with scenarios {
  with_files(["102.mkv", "102.en.srt", "106.mkv"], () => {
    check_concurrent(each("guide tv --apply", "guide tv"), "guide tv --apply")
  })
}

test "a later file is read like the neighbors that were shelved before it" with scenarios {
  with_files(["101.mkv", "106.mkv"], () => {
    expect run_command("guide tv --apply").exit_code == 0
    for name in ["102.mkv", "101.de.srt"] { write_file("tv/{name}", name) }
    expect run_command("guide tv --apply").exit_code == 0
    expect whereabouts()["102.mkv"] == "{low_tide}.mkv"
    expect whereabouts()["101.de.srt"] == "Season 01/Harbour Lights - S01E01 - The Arrival.de.srt"
  })
}

test "a name that two recordings have had belongs to the later one" with scenarios {
  with_files(["02 Salvage.mkv", "03.mkv"], () => {
    batches: List<List<Text>> = [
      ["01 Room 101.mkv", "03.mkv", "05 High Tide.mkv"],
      ["1x02.mkv"],
      ["03.en.srt"],
    ]
    for batch in batches {
      expect run_command("guide tv --apply").exit_code == 0
      for name in batch { write_file("tv/{name}", name) }
    }

    expect run_command("guide tv --apply").exit_code == 0
    expect whereabouts()["03.en.srt"]
      == "Season 02/Harbour Lights - S02E03 - Wrecked, Part 2.en.srt"
  })
}

test "a damaged history stops the run" with scenarios {
  with_files(["2.mkv", ".shelve-history.json"], () => {
    applied = run_command("guide tv --apply")
    expect applied.exit_code == 2 and applied.stderr.contains(".shelve-history.json is damaged")
    expect whereabouts()["2.mkv"] == "2.mkv"
  })
}

// Once 101 has moved, 106 and 100 alone would leave 102 in a tie.
test "whatever fails, no file is lost, and the next run finishes the job" with scenarios {
  places: Map<Text, Text> = Map.of_pairs([
    ("101 Arrival.mkv", "Season 01/Harbour Lights - S01E01 - The Arrival.mkv"),
    ("102.mkv", "{low_tide}.mkv"),
    ("102.en.srt", "{low_tide}.en.srt"),
    ("102.odd one.srt", "{low_tide}.odd one.srt"),
    ("106.mkv", "Season 01/Harbour Lights - S01E06 - Storm Warning.mkv"),
    ("100.mkv", "Season 03/Harbour Lights - S03E01 - Homecoming.mkv"),
  ])
  names = places.keys()
  with_files(names.map(name => name[..]), () => {
    simulate(() => { _ = run_command("guide tv --apply") })
    expect whereabouts().size == names.size

    again = run_command("guide tv --apply")
    expect again.exit_code == 0 and whereabouts().size == names.size
    for name, place in places {
      expect read_file("tv/{place}") == name

      // A power cut can bring an old name back. Nothing is deleted, so the user is told.
      is_reported = again.stdout.contains("  {name}\n    why   it's a second name for {place}")
      expect is_reported == (read_file("tv/{name}") is not none)
    }
  })
}

const short_guide: Str = """
  Series: Harbour Lights
  Season 1
  1 The Arrival
  2 Low Tide
  3 Salvage
  6 Storm Warning
  """

test "tracks in an episode's folder go with its recording" with scenarios {
  names: [Str] = [
    "S01E02/S01E02.mkv", "S01E06/S01E06.mkv", "S01E06/3_French.srt", "S01E06/Subs/2_English.srt",
  ]
  with_files(names, () => {
    write_file("guide", short_guide)
    expect run_command("guide tv") == CommandResult {
      stdout: """
        Season 01/
          Harbour Lights - S01E02 - Low Tide.mkv
            from  S01E02/S01E02.mkv
            as    S01E02 Low Tide (by season and episode)
          Harbour Lights - S01E06 - Storm Warning.mkv
            from  S01E06/S01E06.mkv
            as    S01E06 Storm Warning (by season and episode)
          Harbour Lights - S01E06 - Storm Warning.French.srt
            from  S01E06/3_French.srt
          Harbour Lights - S01E06 - Storm Warning.English.srt
            from  S01E06/Subs/2_English.srt

        Would shelve 2 recordings and 2 subtitles. 0 recordings were already in place, and 0 files stay.
        Nothing has moved yet: add --apply.

        """,
    }
  })
}

test "tracks in a folder that's named after a recording go with it" with scenarios {
  names: [Str] = [
    "hl 2.mkv",
    "hl 3.mkv",
    "Subs/hl 2/3.srt",
    "Subs/hl 2/3_Spanish (Latin America).srt",
  ]
  with_files(names, () => {
    write_file("guide", short_guide)
    expect run_command("guide tv") == CommandResult {
      stdout: """
        Season 01/
          Harbour Lights - S01E02 - Low Tide.mkv
            from  hl 2.mkv
            as    S01E02 Low Tide (by running number, like 1 neighbor)
          Harbour Lights - S01E02 - Low Tide.srt
            from  Subs/hl 2/3.srt
          Harbour Lights - S01E02 - Low Tide.Spanish (Latin America).srt
            from  Subs/hl 2/3_Spanish (Latin America).srt
          Harbour Lights - S01E03 - Salvage.mkv
            from  hl 3.mkv
            as    S01E03 Salvage (by running number, like 1 neighbor)

        Would shelve 2 recordings and 2 subtitles. 0 recordings were already in place, and 0 files stay.
        Nothing has moved yet: add --apply.

        """,
    }
  })
}

test "a track stays if its folder's recording stays" with scenarios {
  names: [Str] = ["S01E02.mkv", "S01E06/video.mkv", "S01E06/Subs/2_English.srt"]
  with_files(names, () => {
    write_file("guide", short_guide)
    expect run_command("guide tv") == CommandResult {
      stdout: """
        Season 01/
          Harbour Lights - S01E02 - Low Tide.mkv
            from  S01E02.mkv
            as    S01E02 Low Tide (by season and episode)

        Staying where they are
          S01E06/Subs/2_English.srt
            why   it stays with its recording, S01E06/video.mkv
          S01E06/video.mkv
            why   nothing in its name matches the guide

        Would shelve 1 recording and 0 subtitles. 0 recordings were already in place, and 2 files stay.
        Nothing has moved yet: add --apply.

        """,
    }
  })
}

test "a subtitle in an unknown language stays with its recording" with scenarios {
  names: [Str] = ["Low Tide.mkv", "S01E02 Salvage.mkv", "S01E02 Salvage.und.srt"]
  with_files(names, () => {
    write_file("guide", short_guide)
    expect run_command("guide tv") == CommandResult {
      stdout: """
        Season 01/
          Harbour Lights - S01E02 - Low Tide.mkv
            from  Low Tide.mkv
            as    S01E02 Low Tide (by title)

        Staying where they are
          S01E02 Salvage.mkv
            why   its best readings are equally good
            maybe S01E02 Low Tide (by season and episode)
            maybe S01E03 Salvage (by title)
          S01E02 Salvage.und.srt
            why   it stays with its recording, S01E02 Salvage.mkv

        Would shelve 1 recording and 0 subtitles. 0 recordings were already in place, and 2 files stay.
        Nothing has moved yet: add --apply.

        """,
    }
  })
}

test "marks arrive whole, and then stay as they are" with scenarios {
  names: [Str] = [
    "hl 2.mkv",
    "S01E02 Chinese Traditional.srt",
    "S01E02 Farsi.srt",
    "S01E02.zh-Hans-CN.srt",
    "hl 2_zh-Hant-TW.srt",
  ]
  with_files(names, () => {
    write_file("guide", short_guide)
    expect run_command("guide tv --apply") == CommandResult {
      stdout: """
        Season 01/
          Harbour Lights - S01E02 - Low Tide.mkv
            from  hl 2.mkv
            as    S01E02 Low Tide (by running number)
          Harbour Lights - S01E02 - Low Tide.Chinese.Traditional.srt
            from  S01E02 Chinese Traditional.srt
          Harbour Lights - S01E02 - Low Tide.Farsi.srt
            from  S01E02 Farsi.srt
          Harbour Lights - S01E02 - Low Tide.zh-Hans-CN.srt
            from  S01E02.zh-Hans-CN.srt
          Harbour Lights - S01E02 - Low Tide.zh-Hant-TW.srt
            from  hl 2_zh-Hant-TW.srt

        Shelved 1 recording and 4 subtitles. 0 recordings were already in place, and 0 files stay.

        """,
    }

    expect run_command("guide tv --apply") == CommandResult {
      stdout: """
        Shelved 0 recordings and 0 subtitles. 1 recording was already in place, and 0 files stay.

        """,
    }
  })
}

test "a title and technical words aren't marks" with scenarios {
  names: [Str] = [
    "hl 2.mkv",
    "hl 3.mkv",
    "2_English.srt",
    "Harbour.Lights.S01E03.Salvage.720p.HDTV.x264-GRP.srt",
    "S01E03 English SDH.srt",
  ]
  with_files(names, () => {
    write_file("guide", short_guide)
    expect run_command("guide tv") == CommandResult {
      stdout: """
        Season 01/
          Harbour Lights - S01E02 - Low Tide.mkv
            from  hl 2.mkv
            as    S01E02 Low Tide (by running number, like 1 neighbor)
          Harbour Lights - S01E02 - Low Tide.English.srt
            from  2_English.srt
          Harbour Lights - S01E03 - Salvage.mkv
            from  hl 3.mkv
            as    S01E03 Salvage (by running number, like 1 neighbor)
          Harbour Lights - S01E03 - Salvage.srt
            from  Harbour.Lights.S01E03.Salvage.720p.HDTV.x264-GRP.srt
          Harbour Lights - S01E03 - Salvage.English.SDH.srt
            from  S01E03 English SDH.srt

        Would shelve 2 recordings and 3 subtitles. 0 recordings were already in place, and 0 files stay.
        Nothing has moved yet: add --apply.

        """,
    }
  })
}

test "a subtitle's folders give it their marks" with scenarios {
  names: [Str] = [
    "hl 2.mkv",
    "French Subs/S01E02.srt",
    "Subs/English/Forced/hl 2.srt",
    "Subs/French/hl 2.de.srt",
  ]
  with_files(names, () => {
    write_file("guide", short_guide)
    expect run_command("guide tv") == CommandResult {
      stdout: """
        Season 01/
          Harbour Lights - S01E02 - Low Tide.mkv
            from  hl 2.mkv
            as    S01E02 Low Tide (by running number)
          Harbour Lights - S01E02 - Low Tide.French.srt
            from  French Subs/S01E02.srt
          Harbour Lights - S01E02 - Low Tide.English.Forced.srt
            from  Subs/English/Forced/hl 2.srt
          Harbour Lights - S01E02 - Low Tide.de.srt
            from  Subs/French/hl 2.de.srt

        Would shelve 1 recording and 3 subtitles. 0 recordings were already in place, and 0 files stay.
        Nothing has moved yet: add --apply.

        """,
    }
  })
}

// Adds these files to the folder, and shelves it.
fn shelve_more(names: [Str]) {
  for name in names { write_file("tv/{name}", name) }
  expect run_command("guide tv --apply").exit_code == 0
}

fn batches_listed() -> Text {
  listed = run_command("no-guide tv --batches")
  expect listed.exit_code == 0
  listed.stdout
}

test "each run that moves something is a batch, and no number is used twice" with scenarios {
  too_long = "2.{"x".repeat(240)}.srt"
  with_files(["2.mkv", too_long], () => {
    expect run_command("guide tv --apply").exit_code == 1
    expect batches_listed() == "Nothing to undo.\n"

    remove_file("tv/{too_long}")
    shelve_more(["Subs/2.en.srt", "1x06\u{1b}.mkv"])
    shelve_more([])
    shelve_more(["2.de.srt"])
    remove_file("tv/{low_tide}.de.srt")
    shelve_more(["2.de.srt"])
    expect batches_listed() == """
      Batch 1: 2 recordings and 1 subtitle, such as 1x06\u{fffd}.mkv
      Batch 3: 0 recordings and 1 subtitle, such as 2.de.srt

      """
  })
}

test "a renamed file counts in both of its batches, and one that takes its path in neither"
    with scenarios {
  with_files(["2.mkv"], () => {
    shelve_more([])
    write_file("guide", guide_text.replace("Low Tide", "Ebb"))
    shelve_more([])
    write_file("tv/{low_tide}.mkv", "another")
    expect batches_listed() == """
      Batch 1: 1 recording and 0 subtitles, such as 2.mkv
      Batch 2: 1 recording and 0 subtitles, such as {low_tide}.mkv

      """
  })
}

test "--undo previews what would go back, and needs no guide" with scenarios {
  with_files(["2\u{1b}.mkv"], () => {
    shelve_more([])
    before = (whereabouts(), read_file("tv/.shelve-history.json"))
    expect run_command("no-guide tv --undo 1") == CommandResult {
      stdout: """
        Going back
          2\u{fffd}.mkv
            from  {low_tide}.mkv

        Would put back 1 recording and 0 subtitles, and 0 files stay.
        Nothing has moved yet: add --apply.

        """,
    }

    expect (whereabouts(), read_file("tv/.shelve-history.json")) == before
    expect run_command("guide tv --undo 2")
      == CommandResult { exit_code: 2, stderr: "shelve: no batch 2\n" }
  })
}

test "--batches goes with no other option" with scenarios {
  with_files(["2.mkv"], () => {
    refused = run_command("guide tv --batches {each("--apply", "--undo 1")}")
    expect refused.exit_code == 2
      and refused.stdout == ""
      and refused.stderr.contains("--batches can't be used")
  })
}

const arrival: Str = "Season 01/Harbour Lights - S01E01 - The Arrival"
const vital_signs: Str = "Season 01/Harbour Lights - S01E03 - Vital Signs"

const four_episodes: Str = """
  Series: Harbour Lights
  Season 1
  1 The Arrival
  2 Low Tide
  3 Vital Signs
  4 Latin Lover
  """

test "a batch goes back, apart from what a later batch or a taken path holds" with scenarios {
  names: [Str] = [
    "hl 1.mkv",
    "tapes/hl 2.mkv",
    "tapes/Subs/hl 2/2_English.srt",
    "hl 3.mkv",
    "hl 3.en.srt",
  ]
  with_files(names, () => {
    write_file("guide.txt", four_episodes)
    expect run_command("guide.txt tv --apply") == CommandResult {
      stdout: """
        Season 01/
          Harbour Lights - S01E01 - The Arrival.mkv
            from  hl 1.mkv
            as    S01E01 The Arrival (by running number, like 1 neighbor)
          Harbour Lights - S01E02 - Low Tide.mkv
            from  tapes/hl 2.mkv
            as    S01E02 Low Tide (by running number)
          Harbour Lights - S01E02 - Low Tide.English.srt
            from  tapes/Subs/hl 2/2_English.srt
          Harbour Lights - S01E03 - Vital Signs.mkv
            from  hl 3.mkv
            as    S01E03 Vital Signs (by running number, like 1 neighbor)
          Harbour Lights - S01E03 - Vital Signs.en.srt
            from  hl 3.en.srt

        Shelved 3 recordings and 2 subtitles. 0 recordings were already in place, and 0 files stay.

        """,
    }

    write_file("tv/S01E01.fr.srt", "added")
    expect run_command("guide.txt tv --apply") == CommandResult {
      stdout: """
        Season 01/
          Harbour Lights - S01E01 - The Arrival.fr.srt
            from  S01E01.fr.srt

        Shelved 0 recordings and 1 subtitle. 3 recordings were already in place, and 0 files stay.

        """,
    }

    write_file("tv/{low_tide}.pt-BR.forced.srt", "added")
    write_file("tv/hl 3.en.srt", "added")
    expect run_command("guide.txt tv --undo 1 --apply") == CommandResult {
      stdout: """
        Going back
          tapes/Subs/hl 2/2_English.srt
            from  {low_tide}.English.srt
          tapes/hl 2.mkv
            from  {low_tide}.mkv
          tapes/hl 2.pt-BR.forced.srt
            from  {low_tide}.pt-BR.forced.srt

        Staying where they are
          {arrival}.fr.srt
            why   it stays with its recording, {arrival}.mkv
          {arrival}.mkv
            why   undo batch 2 first
          {vital_signs}.en.srt
            why   it stays with its recording, {vital_signs}.mkv
          {vital_signs}.mkv
            why   hl 3.en.srt is in the way

        Put back 1 recording and 2 subtitles, and 4 files stay.

        """,
    }

    expect run_command("guide.txt tv --batches") == CommandResult {
      stdout: """
        Batch 1: 2 recordings and 1 subtitle, such as hl 1.mkv
        Batch 2: 0 recordings and 1 subtitle, such as S01E01.fr.srt

        """,
    }

    expect run_command("guide.txt tv --undo 2 --apply") == CommandResult {
      stdout: """
        Going back
          S01E01.fr.srt
            from  {arrival}.fr.srt

        Put back 0 recordings and 1 subtitle, and 0 files stay.

        """,
    }

    expect run_command("guide.txt tv --undo 1") == CommandResult {
      stdout: """
        Going back
          hl 1.mkv
            from  {arrival}.mkv

        Staying where they are
          {vital_signs}.en.srt
            why   it stays with its recording, {vital_signs}.mkv
          {vital_signs}.mkv
            why   hl 3.en.srt is in the way

        Would put back 1 recording and 0 subtitles, and 2 files stay.
        Nothing has moved yet: add --apply.

        """,
    }

    expect run_command("guide.txt tv --undo 7 --apply")
      == CommandResult { exit_code: 2, stderr: "shelve: no batch 7\n" }
  })
}

test "the files of an older history go back to their earliest paths" with scenarios {
  names: List<Text> = [
    "{arrival}.mkv",
    "{low_tide}.mkv",
    "{low_tide}.en.srt",
    "{vital_signs}.en.srt",
  ]
  with_files(names.map(name => name[..]), () => {
    write_file(
      "tv/.shelve-history.json",
      """
        \{"former_paths": \{
          "{arrival}.mkv": ["hl 1.mkv", "Season 01/Harbour Lights - S01E01 - Pilot.mkv"],
          "{low_tide}.ts": ["hl 2.ts"],
          "{low_tide}.en.srt": ["hl 2.en.srt"],
          "{vital_signs}.mkv": ["hl 3.mkv"],
          "{vital_signs}.en.srt": ["old/hl 3.en.srt"]
        }}
        """,
    )
    expect run_command("guide.txt tv --undo 1 --apply") == CommandResult {
      stdout: """
        Going back
          hl 1.mkv
            from  {arrival}.mkv
          old/hl 3.en.srt
            from  {vital_signs}.en.srt

        Staying where they are
          {low_tide}.en.srt
            why   it stays with its recording, {low_tide}.mkv

        Put back 1 recording and 1 subtitle, and 1 file stays.

        """,
    }
  })
}

test "a move that's undone is no neighbor and steers no subtitle, but the others still do"
    with scenarios {
  with_files(["101 Arrival.mkv"], () => {
    shelve_more([])
    write_file("guide", guide_text.replace("The Arrival", "Arrival"))
    shelve_more([])
    expect run_command("guide tv --undo 2 --apply").exit_code == 0
    for name in ["102.mkv", "Dutch.srt"] { write_file("tv/{name}", name) }
    expect run_command("guide tv").stdout.contains("from  102.mkv")
    remove_file("tv/102.mkv")
    expect run_command("guide tv").stdout.contains("from  Dutch.srt")

    // The recording is put back, and then shelved by hand.
    expect run_command("guide tv --undo 1 --apply").exit_code == 0
    remove_file("tv/101 Arrival.mkv")
    write_file("tv/{arrival}.mkv", "by hand")
    expect run_command("guide tv").stdout.contains("  Dutch.srt\n    why")
    write_file("tv/102.mkv", "102.mkv")
    expect run_command("guide tv").stdout.contains("  102.mkv\n    why")
    expect batches_listed() == "Nothing to undo.\n"
    expect run_command("guide tv --undo 1 --apply")
      == CommandResult { stdout: "Put back 0 recordings and 0 subtitles, and 0 files stay.\n" }
  })
}

test "a recording stays on the shelf with all its subtitles if one of them can't go back"
    with scenarios {
  long_name = "1x02 {"x".repeat(240)}.mkv"  // This leaves no room for the added subtitle's marks.
  with_files([long_name, "2.en.srt", "6.mkv"], () => {
    shelve_more([])
    write_file("tv/{low_tide}.pt-BR.forced.srt", "added")
    var expected = whereabouts()
    undone = run_command("guide tv --undo 1 --apply")
    expect undone.exit_code == 1
      and undone.stderr.starts_with("shelve: couldn't put back {low_tide}.mkv: ")
    expect undone.stdout.contains("Put back 1 recording and 0 subtitles")
    expected["6.mkv"] = "6.mkv"
    expect whereabouts() == expected
    expect batches_listed() == "Batch 1: 1 recording and 1 subtitle, such as {long_name}\n"
  })
}

test "an undo and another run at once act as if one ran after the other" with scenarios {
  with_files(["2.mkv", "2.en.srt"], () => {
    shelve_more([])
    other = each("--undo 1 --apply", "--undo 1", "--batches", "--apply")
    check_concurrent("guide tv --undo 1 --apply", "guide tv {other}")
  })
}

test "whatever fails in an undo, no subtitle is left behind, and the same command finishes it"
    with scenarios {
  shelved: Map<Text, Text> = Map.of_pairs([
    ("tapes/2.mkv", "{low_tide}.mkv"),
    ("1x02.en.srt", "{low_tide}.en.srt"),
    ("tapes/2.de.srt", "{low_tide}.de.srt"),
    ("1x01.srt", "{arrival}.srt"),
  ])
  with_files(["1x01.mkv"], () => {
    shelve_more([])
    shelve_more(["tapes/2.mkv", "1x02.en.srt", "1x01.srt"])
    write_file("tv/{low_tide}.de.srt", "tapes/2.de.srt")
    simulate(() => { _ = run_command("guide tv --undo 2 --apply") })
    expect whereabouts().size == 5
    if read_file("tv/tapes/2.mkv") is not none {
      expect read_file("tv/tapes/2.de.srt") is not none and read_file("tv/1x02.en.srt") is not none
    }

    again = run_command("guide tv --undo 2 --apply")
    power_loss()
    expect again.exit_code == 0 and whereabouts().size == 5
    for name, place in shelved {
      expect read_file("tv/{name}") == name
      is_reported = again.stdout.contains("  {place}\n    why   it's a second name for {name}")
      expect is_reported == (read_file("tv/{place}") is not none)
    }

    expect run_command("guide tv --undo 2 --apply").stdout
      .contains("Put back 0 recordings and 0 subtitles")
    expect batches_listed() == "Batch 1: 1 recording and 0 subtitles, such as 1x01.mkv\n"
    expect not run_command("guide tv").stdout.contains("second name for Season 01")
  })
}

test "whatever fails in a run, it's a batch just if it moved something, and that can be undone"
    with scenarios {
  with_files(["2.mkv", "2.en.srt"], () => {
    simulate(() => { _ = run_command("guide tv --apply") })
    has_moved = read_file("tv/{low_tide}.mkv") is not none
    has_both_names =
      ["mkv", "en.srt"].any(end => read_file("tv/2.{end}") == read_file("tv/{low_tide}.{end}"))
    undone = run_command("guide tv --undo 1 --apply")
    expect undone.exit_code == if has_moved { 0 } else { 2 }
    expect undone.stdout.contains("is in the way") == has_both_names
    expect has_both_names or whereabouts().all((name, place) => name == place)
  })
}

fn write_guide_with(lines: Str) {
  season = "Season 1\n1 The Arrival\n2 Low Tide\n3 Vital Signs\n4 Latin Lover\n"
  write_file("guide", "Series: Harbour Lights\n{lines}\n{season}")
}

test "files in skipped folders aren't listed or counted, and hold nothing back" with scenarios {
  names: [Str] = [
    "hl S01E01.mkv",
    "hl S01E02.mkv",
    "hl S01E02.en.srt",
    "Originals/hl S01E01.ts",
    "Originals/hl S01E02.ts",
    "Originals/hl S01E02.de.srt",
    "Deleted Scenes/03.mkv",
    "Revisited/Harbour Lights Revisited S01E04.mkv",
    "Revisited/interview.mkv",
  ]
  with_files(names, () => {
    write_guide_with("Skip: Originals\nSkip: Deleted Scenes\nSkip: Revisited")
    expect run_command("guide tv") == CommandResult {
      stdout: """
        Season 01/
          Harbour Lights - S01E01 - The Arrival.mkv
            from  hl S01E01.mkv
            as    S01E01 The Arrival (by season and episode, like 1 neighbor)
          Harbour Lights - S01E02 - Low Tide.mkv
            from  hl S01E02.mkv
            as    S01E02 Low Tide (by season and episode, like 1 neighbor)
          Harbour Lights - S01E02 - Low Tide.en.srt
            from  hl S01E02.en.srt

        Would shelve 2 recordings and 1 subtitle. 0 recordings were already in place, and 0 files stay.
        Nothing has moved yet: add --apply.

        """,
    }
  })
}

test "a Skip line matches whole names from the top, in any case" with scenarios {
  names: [Str] = [
    "old/deep/hl S01E01.mkv",
    "Older/hl S01E02.mkv",
    "Rec/Old/hl S01E03.mkv",
    "Rec/Raw/hl S01E04.ts",
    "Rec/hl S01E04.mkv",
  ]
  with_files(names, () => {
    write_guide_with("Skip: Old/\nskip: Rec/Raw\nSkip: Nowhere\nSkip: Old*")
    expect run_command("guide tv") == CommandResult {
      stdout: """
        Season 01/
          Harbour Lights - S01E02 - Low Tide.mkv
            from  Older/hl S01E02.mkv
            as    S01E02 Low Tide (by season and episode)
          Harbour Lights - S01E03 - Vital Signs.mkv
            from  Rec/Old/hl S01E03.mkv
            as    S01E03 Vital Signs (by season and episode)
          Harbour Lights - S01E04 - Latin Lover.mkv
            from  Rec/hl S01E04.mkv
            as    S01E04 Latin Lover (by season and episode)

        Would shelve 3 recordings and 0 subtitles. 0 recordings were already in place, and 0 files stay.
        Nothing has moved yet: add --apply.

        """,
    }
  })
}

test "a bad Skip line stops the run" with scenarios {
  with_files(["hl S01E01.mkv"], () => {
    write_guide_with("Skip: Originals\nSkip: ../tv/Old")
    refused = run_command("guide tv --apply")
    expect refused.exit_code == 2 and refused.stdout == ""
    expect refused.stderr.starts_with("shelve: in the guide, line 3: expected a subfolder")
    expect read_file("tv/hl S01E01.mkv") is not none
  })
}

test "an undo can put a file back into a skipped folder, where it then stays" with scenarios {
  with_files(["Tapes/hl S01E01.mkv", "Originals/hl S01E01.ts"], () => {
    write_guide_with("Skip: Originals")
    expect run_command("guide tv --apply") == CommandResult {
      stdout: """
        Season 01/
          Harbour Lights - S01E01 - The Arrival.mkv
            from  Tapes/hl S01E01.mkv
            as    S01E01 The Arrival (by season and episode)

        Shelved 1 recording and 0 subtitles. 0 recordings were already in place, and 0 files stay.

        """,
    }

    write_guide_with("Skip: Originals\nSkip: Tapes")
    for name in ["Tapes/hl S01E02.mkv", "hl S01E03.mkv"] { write_file("tv/{name}", name) }
    expect run_command("guide tv --apply") == CommandResult {
      stdout: """
        Season 01/
          Harbour Lights - S01E03 - Vital Signs.mkv
            from  hl S01E03.mkv
            as    S01E03 Vital Signs (by season and episode)

        Shelved 1 recording and 0 subtitles. 1 recording was already in place, and 0 files stay.

        """,
    }

    expect run_command("guide tv --undo 1 --apply") == CommandResult {
      stdout: """
        Going back
          Tapes/hl S01E01.mkv
            from  Season 01/Harbour Lights - S01E01 - The Arrival.mkv

        Put back 1 recording and 0 subtitles, and 0 files stay.

        """,
    }

    expect run_command("guide tv") == CommandResult {
      stdout: """
        Would shelve 0 recordings and 0 subtitles. 1 recording was already in place, and 0 files stay.

        """,
    }

    for name in ["Tapes/hl S01E01.mkv", "Tapes/hl S01E02.mkv", "Originals/hl S01E01.ts"] {
      expect read_file("tv/{name}") == name
    }
  })
}

test "a batch can still be undone after a run that skipped its files" with scenarios {
  with_files(["1x02.mkv", "1x02.en.srt"], () => {
    shelve_more([])
    write_file("guide", "{guide_text}\nSkip: Season 01")
    shelve_more(["1x03.mkv", "2x01.mkv"])
    for batch in 1..=2 {
      expect run_command("guide tv --undo {batch} --apply").exit_code == 0
    }

    expect whereabouts().size == 4 and whereabouts().all((name, path) => path == name)
  })
}

test "a folder that can't be read stops the run, unless it's skipped and isn't the shelf's"
    with scenarios {
  (skipped, denied, exit_code) = each(
    ("Old", "Old", 0),
    ("Old", "Old/deep", 0),
    ("Old", "Older", 2),
    ("Season 01", "Season 01", 2),
  )
  with_files(["1x02.mkv", "{denied}/1x02.ts"], () => {
    write_guide_with("Skip: {skipped}")
    main_host().edit_disk(fake => {
      with Fs, Disk, FileInfo, FileControl = edit fake {
        file_details.chmod(system.any_path("tv/{denied}"), 0)
      }
    })

    applied = run_command("guide tv --apply")
    expect applied.exit_code == exit_code
    expect applied.stderr
      == if exit_code == 0 { "" } else { "shelve: \"tv/{denied}\": access is denied\n" }
    expect whereabouts()["1x02.mkv"] == if exit_code == 0 { "{low_tide}.mkv" } else { "1x02.mkv" }
  })
}

const two_parters: Str = """
  Series: Harbour Lights
  Season 1
  1 Wrecked Part 1
  2 Wrecked Part 2
  3 Salvage Part 1
  4 Salvage Part 2
  """

test "a sound format's digits aren't a part's" with scenarios {
  names: [Str] = [
    "Harbour.Lights.S01E01.Wrecked.Part.1.720p.AAC2.0.mkv",
    "Harbour.Lights.S01E02.Wrecked.Part.2.DD5.1.mkv",
    "Harbour.Lights.S01E02.Wrecked.Part.2.DD5.1.en.srt",
    "Harbour.Lights.S01E03E04.Salvage.Parts.1.and.2.DD5.1.mkv",
  ]
  with_files(names, () => {
    write_file("guide", two_parters)
    expect run_command("guide tv") == CommandResult {
      stdout: """
        Season 01/
          Harbour Lights - S01E01 - Wrecked Part 1.mkv
            from  Harbour.Lights.S01E01.Wrecked.Part.1.720p.AAC2.0.mkv
            as    S01E01 Wrecked Part 1 (by season and episode + title, like 2 neighbors)
          Harbour Lights - S01E02 - Wrecked Part 2.mkv
            from  Harbour.Lights.S01E02.Wrecked.Part.2.DD5.1.mkv
            as    S01E02 Wrecked Part 2 (by season and episode + title, like 2 neighbors)
          Harbour Lights - S01E02 - Wrecked Part 2.en.srt
            from  Harbour.Lights.S01E02.Wrecked.Part.2.DD5.1.en.srt
          Harbour Lights - S01E03-E04 - Salvage Part 1 & Salvage Part 2.mkv
            from  Harbour.Lights.S01E03E04.Salvage.Parts.1.and.2.DD5.1.mkv
            as    S01E03-E04 Salvage Part 1 & Salvage Part 2 (by season and episode + title, like 2 neighbors)

        Would shelve 3 recordings and 1 subtitle. 0 recordings were already in place, and 0 files stay.
        Nothing has moved yet: add --apply.

        """,
    }
  })
}

test "nor is a channel's number" with scenarios {
  names: [Str] = ["Wrecked Part 1 - BBC 2.ts", "Salvage - BBC2.ts"]
  with_files(names, () => {
    write_file("guide", two_parters)
    expect run_command("guide tv") == CommandResult {
      stdout: """
        Season 01/
          Harbour Lights - S01E01 - Wrecked Part 1.ts
            from  Wrecked Part 1 - BBC 2.ts
            as    S01E01 Wrecked Part 1 (by title)

        Staying where they are
          Salvage - BBC2.ts
            why   its best readings are equally good
            maybe S01E03 Salvage Part 1 (by title)
            maybe S01E04 Salvage Part 2 (by title)

        Would shelve 1 recording and 0 subtitles. 0 recordings were already in place, and 1 file stays.
        Nothing has moved yet: add --apply.

        """,
    }
  })
}

const web_guide: Str = """
  Series: Harbour Lights
  Season 1
  1 The Web
  2 Low Tide
  3 Salvage
  9 Homecoming
  10 The Storm
  """

test "a source isn't a title, and a bit depth isn't a second episode" with scenarios {
  names: [Str] = [
    "The Web.mkv",
    "Harbour.Lights.S01E02.Low.Tide.720p.WEB-DL.mkv",
    "Harbour.Lights.S01E03.720p.WEB-DL.mkv",
    "hl S01E09.10-bit.x265.mkv",
  ]
  with_files(names, () => {
    write_file("guide", web_guide)
    expect run_command("guide tv") == CommandResult {
      stdout: """
        Season 01/
          Harbour Lights - S01E01 - The Web.mkv
            from  The Web.mkv
            as    S01E01 The Web (by title)
          Harbour Lights - S01E02 - Low Tide.mkv
            from  Harbour.Lights.S01E02.Low.Tide.720p.WEB-DL.mkv
            as    S01E02 Low Tide (by season and episode + title, like 2 neighbors)
          Harbour Lights - S01E03 - Salvage.mkv
            from  Harbour.Lights.S01E03.720p.WEB-DL.mkv
            as    S01E03 Salvage (by season and episode, like 2 neighbors)
          Harbour Lights - S01E09 - Homecoming.mkv
            from  hl S01E09.10-bit.x265.mkv
            as    S01E09 Homecoming (by season and episode, like 2 neighbors)

        Would shelve 4 recordings and 0 subtitles. 0 recordings were already in place, and 0 files stay.
        Nothing has moved yet: add --apply.

        """,
    }
  })
}

const example_guide: Str = """
  Series: Harbour Lights
  Also: Harbor Lights

  Season 1
  1    2019-03-04  The Arrival
  2    2019-03-11  Low Tide
  3    2019-04-03  The Lighthouse Keeper's Daughter
  4-5  2019-04-10  The Storm

  # Season 2 is missing, so the count of running numbers needs a new start.
  Season 3
  1  #101  2021-01-04  Homecoming
  2        2021-01-11  Salvage

  Specials
  1  2019-12-25  A Harbour Christmas
  """

test "a bare number and a whole title are a tie, whatever other words there are" with scenarios {
  names: [Str] = [
    "a/Harbour Lights - Sky 1 - Salvage.ts",
    "b/Harbour Lights 1 - Salvage - Dave.ts",
    "c/Harbour Lights - Sky 1 - 2021-01-11 - Salvage.ts",
    "d/Harbour Lights 2 - Dave.ts",
  ]
  with_files(names, () => {
    write_file("guide", example_guide)
    expect run_command("guide tv") == CommandResult {
      stdout: """
        Season 01/
          Harbour Lights - S01E02 - Low Tide.ts
            from  d/Harbour Lights 2 - Dave.ts
            as    S01E02 Low Tide (by running number)

        Season 03/
          Harbour Lights - S03E02 - Salvage.ts
            from  c/Harbour Lights - Sky 1 - 2021-01-11 - Salvage.ts
            as    S03E02 Salvage (by date, year first + title)
            not   S01E01 The Arrival (by running number)

        Staying where they are
          a/Harbour Lights - Sky 1 - Salvage.ts
            why   its best readings are equally good
            maybe S01E01 The Arrival (by running number)
            maybe S03E02 Salvage (by title)
          b/Harbour Lights 1 - Salvage - Dave.ts
            why   its best readings are equally good
            maybe S01E01 The Arrival (by running number)
            maybe S03E02 Salvage (by title)

        Would shelve 2 recordings and 0 subtitles. 0 recordings were already in place, and 2 files stay.
        Nothing has moved yet: add --apply.

        """,
    }
  })
}

const three_episodes: Str = "Series: Harbour Lights\nSeason 1\n1 The Arrival\n2 Low Tide\n3 Salvage"

test "a subtitle stays with a skipped recording, unless it's named after a copy too"
    with scenarios {
  names: [Str] = [
    "hl S01E01 Dave.mkv",
    "Originals/hl S01E01 Dave.ts",
    "Subs/hl S01E01 Dave.en.srt",
    "hl S01E02.mkv",
    "Extras/Low Tide interview.mkv",
    "Subs/Low Tide interview.en.srt",
    "hl S01E03.mkv",
    "Revisited/Harbour Lights Revisited S01E03.mkv",
    "Subs/Harbour Lights Revisited S01E03.srt",
  ]
  with_files(names, () => {
    write_file("guide", "{three_episodes}\nSkip: Extras\nSkip: Revisited\nSkip: Originals")
    expect run_command("guide tv") == CommandResult {
      stdout: """
        Season 01/
          Harbour Lights - S01E01 - The Arrival.mkv
            from  hl S01E01 Dave.mkv
            as    S01E01 The Arrival (by season and episode, like 2 neighbors)
          Harbour Lights - S01E01 - The Arrival.en.srt
            from  Subs/hl S01E01 Dave.en.srt
          Harbour Lights - S01E02 - Low Tide.mkv
            from  hl S01E02.mkv
            as    S01E02 Low Tide (by season and episode, like 2 neighbors)
          Harbour Lights - S01E03 - Salvage.mkv
            from  hl S01E03.mkv
            as    S01E03 Salvage (by season and episode, like 2 neighbors)

        Staying where they are
          Subs/Harbour Lights Revisited S01E03.srt
            why   it stays with its recording, Revisited/Harbour Lights Revisited S01E03.mkv
          Subs/Low Tide interview.en.srt
            why   it stays with its recording, Extras/Low Tide interview.mkv

        Would shelve 3 recordings and 1 subtitle. 0 recordings were already in place, and 2 files stay.
        Nothing has moved yet: add --apply.

        """,
    }
  })
}

test "a shelved recording keeps its number from a newcomer once the guide is corrected"
    with scenarios {
  with_files([], () => {
    write_file("guide", "Series: Harbour Lights\nSeason 1\n1 The Arrival\n2 Salvage")
    shelve_more(["Salvage.mkv"])
    write_file("guide", three_episodes)
    for name in ["Low Tide.mkv", "Low Tide.en.srt", "The Arrival.mkv"] {
      write_file("tv/{name}", name)
    }

    expect run_command("guide tv --apply") == CommandResult {
      stdout: """
        Season 01/
          Harbour Lights - S01E01 - The Arrival.mkv
            from  The Arrival.mkv
            as    S01E01 The Arrival (by title)

        Staying where they are
          Low Tide.en.srt
            why   it stays with its recording, Low Tide.mkv
          Low Tide.mkv
            why   Season 01/Harbour Lights - S01E02 - Salvage.mkv has the same episode
            maybe S01E02 Low Tide (by title)
          Season 01/Harbour Lights - S01E02 - Salvage.mkv
            why   its best readings are equally good
            maybe S01E02 Low Tide (by season and episode)
            maybe S01E03 Salvage (by title)

        Shelved 1 recording and 0 subtitles. 0 recordings were already in place, and 3 files stay.

        """,
    }
  })
}

test "so does one in a skipped season, with a title that the guide lacks" with scenarios {
  names: [Str] = [
    "Season 01/Harbour Lights - S01E03-E04 - The Storm.mkv",
    "Salvage.mkv",
    "Low Tide.mkv",
  ]
  with_files(names, () => {
    write_file("guide", "{three_episodes}\nSkip: Season 01")
    expect run_command("guide tv") == CommandResult {
      stdout: """
        Season 01/
          Harbour Lights - S01E02 - Low Tide.mkv
            from  Low Tide.mkv
            as    S01E02 Low Tide (by title)

        Staying where they are
          Salvage.mkv
            why   Season 01/Harbour Lights - S01E03-E04 - The Storm.mkv has the same episode
            maybe S01E03 Salvage (by title)

        Would shelve 1 recording and 0 subtitles. 0 recordings were already in place, and 1 file stays.
        Nothing has moved yet: add --apply.

        """,
    }
  })
}

// Its titles are dates, so each shelved recording follows its own to the next number.
const dated_guide: Str = """
  Series: Harbour Lights
  Season 1
  1 2019-03-04 4 March
  2 2019-03-11 11 March
  3 2019-03-18 18 March
  """

test "a number is only given once the recording that had it has left" with scenarios {
  stems: List<Text> = ["Season 01/HL - S01E01 - 11 March", "Season 01/HL - S01E02 - 18 March"]
  with_files(["{stems[0]}.mkv", "{stems[1]}.mkv", "4 March.mkv"], () => {
    write_file("guide", dated_guide)
    too_long = "tv/{stems[1]}.{"x".repeat(225)}.srt"  // Its new name is too long for the disk.
    write_file(too_long, "subtitle")
    before = whereabouts()
    expect run_command("guide tv --apply").exit_code == 1 and whereabouts() == before

    remove_file(too_long)
    applied = run_command("guide tv --apply")
    expect applied.exit_code == 0 and applied.stdout.contains("Shelved 3 recordings")
    lines = applied.stdout.lines().filter(line => line.starts_with("  Harbour"))
    expect lines.size == 3 and lines.is_sorted()
  })
}

test "a skipped folder that can't be read stops no run, even if a batch came from there"
    with scenarios {
  with_files(["Old/deep/1x02.mkv"], () => {
    shelve_more([])
    write_guide_with("Skip: Old")
    denied = each("Old", "Old/deep")
    main_host().edit_disk(fake => {
      with Fs, Disk, FileInfo, FileControl = edit fake {
        file_details.chmod(system.any_path("tv/{denied}"), 0)
      }
    })

    write_file("tv/1x01.mkv", "1x01.mkv")
    applied = run_command("guide tv --apply")
    expect applied.exit_code == 0 and applied.stderr == ""
    expect whereabouts()["1x01.mkv"] == "{arrival}.mkv"
  })
}

test "each folder is read by its own scheme, and a name without neighbors stays a tie"
    with scenarios {
  names: [Str] = [
    "a/hl 102.mkv", "a/hl 103.mkv", "b/04-01-2021.ts", "b/04-03-2019.ts", "c/hl 101.mkv",
  ]
  with_files(names, () => {
    write_file("guide", example_guide)
    expect run_command("guide tv") == CommandResult {
      stdout: """
        Season 01/
          Harbour Lights - S01E01 - The Arrival.ts
            from  b/04-03-2019.ts
            as    S01E01 The Arrival (by date, day first, like 1 neighbor)
            not   S01E03 The Lighthouse Keeper's Daughter (by date, month first)
          Harbour Lights - S01E02 - Low Tide.mkv
            from  a/hl 102.mkv
            as    S01E02 Low Tide (by season and episode in one number, like 1 neighbor)
            not   S03E02 Salvage (by running number)
          Harbour Lights - S01E03 - The Lighthouse Keeper's Daughter.mkv
            from  a/hl 103.mkv
            as    S01E03 The Lighthouse Keeper's Daughter (by season and episode in one number, like 1 neighbor)

        Season 03/
          Harbour Lights - S03E01 - Homecoming.ts
            from  b/04-01-2021.ts
            as    S03E01 Homecoming (by date, day first, like 1 neighbor)

        Staying where they are
          c/hl 101.mkv
            why   its best readings are equally good
            maybe S03E01 Homecoming (by running number)
            maybe S01E01 The Arrival (by season and episode in one number)

        Would shelve 4 recordings and 0 subtitles. 0 recordings were already in place, and 1 file stays.
        Nothing has moved yet: add --apply.

        """,
    }
  })
}

test "a double takes two numbers, and a range, a missing episode and two rivals stay"
    with scenarios {
  names: [Str] = [
    "1x01-02.mkv", "hl 5.avi", "S03E01-E03.mkv", "S03E07.mkv", "a/Salvage.mkv", "b/Salvage.ts",
  ]
  with_files(names, () => {
    write_file("guide", example_guide)
    expect run_command("guide tv") == CommandResult {
      stdout: """
        Season 01/
          Harbour Lights - S01E01-E02 - The Arrival & Low Tide.mkv
            from  1x01-02.mkv
            as    S01E01-E02 The Arrival & Low Tide (by season and episode)
          Harbour Lights - S01E04-E05 - The Storm.avi
            from  hl 5.avi
            as    S01E04-E05 The Storm (by running number)

        Staying where they are
          S03E01-E03.mkv
            why   its numbers are neither one episode nor two consecutive ones
          S03E07.mkv
            why   the guide has no S03E07
          a/Salvage.mkv
            why   b/Salvage.ts has the same episode
            maybe S03E02 Salvage (by title)
          b/Salvage.ts
            why   a/Salvage.mkv has the same episode
            maybe S03E02 Salvage (by title)

        Would shelve 2 recordings and 0 subtitles. 0 recordings were already in place, and 4 files stay.
        Nothing has moved yet: add --apply.

        """,
    }
  })
}

test "a corrected title renames a shelved recording, and a second subtitle gets a number"
    with scenarios {
  names: [Str] = [
    "Season 01/Harbour Lights - S01E02 - Lo Tyde.mkv",
    "Season 01/Harbour Lights - S01E02 - Lo Tyde.en.sub",
  ]
  with_files(names, () => {
    write_file("guide", example_guide)
    expect run_command("guide tv --apply") == CommandResult {
      stdout: """
        Season 01/
          Harbour Lights - S01E02 - Low Tide.mkv
            from  Season 01/Harbour Lights - S01E02 - Lo Tyde.mkv
            as    S01E02 Low Tide (by season and episode)
          Harbour Lights - S01E02 - Low Tide.en.sub
            from  Season 01/Harbour Lights - S01E02 - Lo Tyde.en.sub

        Shelved 1 recording and 1 subtitle. 0 recordings were already in place, and 0 files stay.

        """,
    }

    for name in ["1x02.en.idx", "1x02.en.sub"] { write_file("tv/{name}", name) }
    expect run_command("guide tv") == CommandResult {
      stdout: """
        Season 01/
          Harbour Lights - S01E02 - Low Tide.2.en.idx
            from  1x02.en.idx
          Harbour Lights - S01E02 - Low Tide.2.en.sub
            from  1x02.en.sub

        Would shelve 0 recordings and 2 subtitles. 1 recording was already in place, and 0 files stay.
        Nothing has moved yet: add --apply.

        """,
    }
  })
}

test "a skipped season gets new files, and its shelved recording keeps its number and gets a subtitle"
    with scenarios {
  names: [Str] = [
    "Season 01/Harbour Lights - S01E02 - Low Tide.mkv",
    "Season 01/hl 3.mkv",
    "Season 01/hl 1.de.srt",
    "Low Tide.en.srt",
    "again/1x02.avi",
    "hl 1.mkv",
  ]
  with_files(names, () => {
    write_file("guide", "{example_guide}\nSkip: Season 01")
    expect run_command("guide tv") == CommandResult {
      stdout: """
        Season 01/
          Harbour Lights - S01E01 - The Arrival.mkv
            from  hl 1.mkv
            as    S01E01 The Arrival (by running number)
          Harbour Lights - S01E02 - Low Tide.en.srt
            from  Low Tide.en.srt

        Staying where they are
          again/1x02.avi
            why   Season 01/Harbour Lights - S01E02 - Low Tide.mkv has the same episode
            maybe S01E02 Low Tide (by season and episode)

        Would shelve 1 recording and 1 subtitle. 0 recordings were already in place, and 1 file stays.
        Nothing has moved yet: add --apply.

        """,
    }
  })
}

test "a renumbered recording makes way for the one that gets its old number" with scenarios {
  names: [Str] = ["Season 01/Harbour Lights - S01E01 - 11 March.mkv", "4 March.mkv"]
  with_files(names, () => {
    write_file("guide", dated_guide)
    expect run_command("guide tv --apply") == CommandResult {
      stdout: """
        Season 01/
          Harbour Lights - S01E01 - 4 March.mkv
            from  4 March.mkv
            as    S01E01 4 March (by date, day first + title)
          Harbour Lights - S01E02 - 11 March.mkv
            from  Season 01/Harbour Lights - S01E01 - 11 March.mkv
            as    S01E02 11 March (by date, day first + title)
            not   S01E01 4 March (by season and episode)

        Shelved 2 recordings and 0 subtitles. 0 recordings were already in place, and 0 files stay.

        """,
    }
  })
}

test "technical words are passed over, and only those that may be part of a mark are kept"
    with scenarios {
  names: [Str] = [
    "hl 2.mkv",
    "S01E02 Dutch fixed.srt",
    "S01E02 Farsi 1080p BluRay 10bit x265-GRP.srt",
    "Homecoming final copy.mkv",
    "Salvage VHSRip mono.avi",
    "Harbour Lights disc 3.mkv",
  ]
  with_files(names, () => {
    write_file("guide", example_guide)
    expect run_command("guide tv") == CommandResult {
      stdout: """
        Season 01/
          Harbour Lights - S01E02 - Low Tide.mkv
            from  hl 2.mkv
            as    S01E02 Low Tide (by running number)
          Harbour Lights - S01E02 - Low Tide.Dutch.fixed.srt
            from  S01E02 Dutch fixed.srt
          Harbour Lights - S01E02 - Low Tide.Farsi.srt
            from  S01E02 Farsi 1080p BluRay 10bit x265-GRP.srt

        Season 03/
          Harbour Lights - S03E01 - Homecoming.mkv
            from  Homecoming final copy.mkv
            as    S03E01 Homecoming (by title)
          Harbour Lights - S03E02 - Salvage.avi
            from  Salvage VHSRip mono.avi
            as    S03E02 Salvage (by title)

        Staying where they are
          Harbour Lights disc 3.mkv
            why   nothing in its name matches the guide

        Would shelve 3 recordings and 2 subtitles. 0 recordings were already in place, and 1 file stays.
        Nothing has moved yet: add --apply.

        """,
    }
  })
}

test "subtitles in other folders find their recordings by name, by season and by being alone"
    with scenarios {
  names: [Str] = [
    "a/102.mkv", "a/103.mkv", "b/102.en.srt", "Season 3/02.mkv", "Season 1/02.fr.srt",
    "c/Homecoming.mkv", "c/Subs/Dutch.srt",
  ]
  with_files(names, () => {
    write_file("guide", example_guide)
    expect run_command("guide tv") == CommandResult {
      stdout: """
        Season 01/
          Harbour Lights - S01E02 - Low Tide.mkv
            from  a/102.mkv
            as    S01E02 Low Tide (by season and episode in one number, like 1 neighbor)
            not   S03E02 Salvage (by running number)
          Harbour Lights - S01E02 - Low Tide.fr.srt
            from  Season 1/02.fr.srt
          Harbour Lights - S01E02 - Low Tide.en.srt
            from  b/102.en.srt
          Harbour Lights - S01E03 - The Lighthouse Keeper's Daughter.mkv
            from  a/103.mkv
            as    S01E03 The Lighthouse Keeper's Daughter (by season and episode in one number, like 1 neighbor)

        Season 03/
          Harbour Lights - S03E01 - Homecoming.mkv
            from  c/Homecoming.mkv
            as    S03E01 Homecoming (by title)
          Harbour Lights - S03E01 - Homecoming.Dutch.srt
            from  c/Subs/Dutch.srt
          Harbour Lights - S03E02 - Salvage.mkv
            from  Season 3/02.mkv
            as    S03E02 Salvage (by number within season 3)
            not   S01E02 Low Tide (by running number)

        Would shelve 4 recordings and 3 subtitles. 0 recordings were already in place, and 0 files stay.
        Nothing has moved yet: add --apply.

        """,
    }
  })
}
