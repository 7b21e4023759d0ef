// These tests run the real main on a simulated machine. This file has what they all share, and the
// tests of the command line and its report. The other subjects are in the files main_*.tests.
import server/scenarios { CommandResult, main_host, read_file, run_command, write_file }
import ./samples { guide_text }

pub const arrival: Str = "Season 01/Harbour Lights - S01E01 - The Arrival"
pub const low_tide: Str = "Season 01/Harbour Lights - S01E02 - Low Tide"
pub const vital_signs: Str = "Season 01/Harbour Lights - S01E03 - Vital Signs"

// It's the same as example/guide.txt.
pub const example_guide: Str = """
  Series: Harbour Lights
  Also: Harbor Lights

  Season 1
  1    2019-03-04  The Arrival
  2    2019-03-11  Low Tide
  3    2019-04-03  The Lighthouse Keeper's Daughter
  4-5  2019-04-10  The Storm

  # Season 2 is missing, so the count of running numbers needs a new start.
  Season 3
  1  #101  2021-01-04  Homecoming
  2        2021-01-11  Salvage

  Specials
  1  2019-12-25  A Harbour Christmas
  """

pub const three_episodes: Str =
  "Series: Harbour Lights\nSeason 1\n1 The Arrival\n2 Low Tide\n3 Salvage"

// The folder "tv" starts with these files. Each holds its own first name, so it can be followed.
pub fn with_files(names: [Str], scene: fn()) {
  scenarios.run(main, autostart: false, files: [("guide", guide_text)], () => {
    for name in names { write_file("tv/{name}", name) }
    scene()
  })
}

// Where each file is now, by its first name.
pub fn whereabouts() -> Map<Text, Text> {
  var found = Map<Text, Text>()
  for path, contents in main_host().edit_disk(fake => fake.files) {
    if path.strip_prefix("tv/") is some(name) and not name.starts_with(".") {
      found[contents.utf8_lossy()] = name
    }
  }

  found
}

// Adds these files to the folder, and shelves it.
pub fn shelve_more(names: [Str]) {
  for name in names { write_file("tv/{name}", name) }
  expect run_command("guide tv --apply").exit_code == 0
}

pub fn batches_listed() -> Text {
  listed = run_command("no-guide tv --batches")
  expect listed.exit_code == 0
  listed.stdout
}

// Writes a guide of four episodes, with these lines after its first.
pub fn write_four_episodes(lines: Str = "") {
  season = "Season 1\n1 The Arrival\n2 Low Tide\n3 Vital Signs\n4 Latin Lover\n"
  write_file("guide", "Series: Harbour Lights\n{lines}\n{season}")
}

test "a guide that's missing or has mistakes is refused" with scenarios {
  with_files(["1x01.mkv"], () => {
    expect run_command("none tv")
      == CommandResult { exit_code: 2, stderr: "shelve: \"none\": no such file or folder\n" }

    write_file("bad", "Series: X\nSeason 1\n1\n1")
    expect run_command("bad tv") == CommandResult {
      exit_code: 2,
      stderr: "shelve: in the guide, line 4: S01E01 clashes with line 3\n",
    }
  })
}

test "--batches goes with no other option" with scenarios {
  with_files(["2.mkv"], () => {
    refused = run_command("guide tv --batches {each("--apply", "--undo 1")}")
    expect refused.exit_code == 2
      and refused.stdout == ""
      and refused.stderr.contains("--batches can't be used")
  })
}

test "a damaged history stops the run" with scenarios {
  with_files(["2.mkv", ".shelve-history.json"], () => {
    applied = run_command("guide tv --apply")
    expect applied.exit_code == 2 and applied.stderr.contains(".shelve-history.json is damaged")
    expect whereabouts()["2.mkv"] == "2.mkv"
  })
}

test "the preview shows season folders, and why other files stay" with scenarios {
  names: [Str] = [
    "new/sp1.TS",
    "102.mkv",
    "._102.mkv",
    "106.mkv",
    "102.en.srt",
    "1x09.mkv",
    "a\u{1b}.mp4",
    "old/101.avi",
  ]
  with_files(names, () => {
    expect run_command("guide tv") == CommandResult {
      stdout: """
        Specials/
          Harbour Lights - S00E01 - A Harbour Christmas.ts
            from  new/sp1.TS
            as    S00E01 A Harbour Christmas (by season and episode)

        Season 01/
          Harbour Lights - S01E02 - Low Tide.mkv
            from  102.mkv
            as    S01E02 Low Tide (by season and episode in one number, like 1 neighbor)
            not   S03E03 The French Connection (by running number)
          Harbour Lights - S01E02 - Low Tide.en.srt
            from  102.en.srt
          Harbour Lights - S01E06 - Storm Warning.mkv
            from  106.mkv
            as    S01E06 Storm Warning (by season and episode in one number, like 1 neighbor)

        Staying where they are
          1x09.mkv
            why   the guide has no S01E09
          a\u{fffd}.mp4
            why   nothing in its name matches the guide
          old/101.avi
            why   its best readings are equally good
            maybe S03E02 Salvage (by running number)
            maybe S01E01 The Arrival (by season and episode in one number)

        Would shelve 3 recordings and 1 subtitle. 0 recordings were already in place, and 3 files stay.
        Nothing has moved yet: add --apply.

        """,
    }
  })
}

test "only --apply moves files, and only the confident ones" with scenarios {
  with_files(["1x02.MKV", "1x02.en.srt", "tide.avi", "tide.srt", "notes.txt"], () => {
    before = whereabouts()
    expect run_command("guide tv").exit_code == 0 and whereabouts() == before

    applied = run_command("guide tv --apply")
    expect applied.exit_code == 0 and applied.stdout.contains("Shelved 1 recording and 1 subtitle.")
    var expected = before
    expected["1x02.MKV"] = "{low_tide}.mkv"
    expected["1x02.en.srt"] = "{low_tide}.en.srt"
    expect whereabouts() == expected
  })
}

test "README.md's example runs as shown, from the preview to the undo" with scenarios {
  names: [Str] = ["hl102.mkv", "hl102.pt-BR.srt", "hl104.avi", "christmas.ts", "04-03-2019.mp4"]
  with_files(names, () => {
    write_file("guide", example_guide)
    expect run_command("guide tv") == CommandResult {
      stdout: """
        Specials/
          Harbour Lights - S00E01 - A Harbour Christmas.ts
            from  christmas.ts
            as    S00E01 A Harbour Christmas (by title)

        Season 01/
          Harbour Lights - S01E02 - Low Tide.mkv
            from  hl102.mkv
            as    S01E02 Low Tide (by season and episode in one number, like 1 neighbor)
            not   S03E02 Salvage (by running number)
          Harbour Lights - S01E02 - Low Tide.pt-BR.srt
            from  hl102.pt-BR.srt
          Harbour Lights - S01E04-E05 - The Storm.avi
            from  hl104.avi
            as    S01E04-E05 The Storm (by season and episode in one number, like 1 neighbor)

        Staying where they are
          04-03-2019.mp4
            why   its best readings are equally good
            maybe S01E01 The Arrival (by date, day first)
            maybe S01E03 The Lighthouse Keeper's Daughter (by date, month first)

        Would shelve 3 recordings and 1 subtitle. 0 recordings were already in place, and 1 file stays.
        Nothing has moved yet: add --apply.

        """,
    }

    expect run_command("guide tv --apply").stdout.lines().last()
      == "Shelved 3 recordings and 1 subtitle. 0 recordings were already in place, and 1 file stays."
    expect batches_listed() == "Batch 1: 3 recordings and 1 subtitle, such as christmas.ts\n"
    expect run_command("guide tv --undo 1 --apply") == CommandResult {
      stdout: """
        Going back
          hl102.mkv
            from  Season 01/Harbour Lights - S01E02 - Low Tide.mkv
          hl102.pt-BR.srt
            from  Season 01/Harbour Lights - S01E02 - Low Tide.pt-BR.srt
          hl104.avi
            from  Season 01/Harbour Lights - S01E04-E05 - The Storm.avi
          christmas.ts
            from  Specials/Harbour Lights - S00E01 - A Harbour Christmas.ts

        Put back 3 recordings and 1 subtitle, and 0 files stay.

        """,
    }

    expect whereabouts().size == 5 and whereabouts().all((name, path) => path == name)
  })
}

test "a double takes two numbers, and a range, a missing episode and two rivals stay"
    with scenarios {
  names: [Str] = [
    "1x01-02.mkv", "hl 5.avi", "S03E01-E03.mkv", "S03E07.mkv", "a/Salvage.mkv", "b/Salvage.ts",
  ]
  with_files(names, () => {
    write_file("guide", example_guide)
    expect run_command("guide tv") == CommandResult {
      stdout: """
        Season 01/
          Harbour Lights - S01E01-E02 - The Arrival & Low Tide.mkv
            from  1x01-02.mkv
            as    S01E01-E02 The Arrival & Low Tide (by season and episode)
          Harbour Lights - S01E04-E05 - The Storm.avi
            from  hl 5.avi
            as    S01E04-E05 The Storm (by running number)

        Staying where they are
          S03E01-E03.mkv
            why   its numbers are neither one episode nor two consecutive ones
          S03E07.mkv
            why   the guide has no S03E07
          a/Salvage.mkv
            why   b/Salvage.ts has the same episode
            maybe S03E02 Salvage (by title)
          b/Salvage.ts
            why   a/Salvage.mkv has the same episode
            maybe S03E02 Salvage (by title)

        Would shelve 2 recordings and 0 subtitles. 0 recordings were already in place, and 4 files stay.
        Nothing has moved yet: add --apply.

        """,
    }
  })
}

test "hidden folders and a disk's trash are left alone" with scenarios {
  folder = each(".Trashes", "a/.old", "lost+found", "$RECYCLE.BIN", "System Volume Information")
  with_files(["{folder}/1x02.mkv"], () => {
    expect run_command("guide tv --apply").stdout.starts_with("Shelved 0 recordings")
    expect read_file("tv/{folder}/1x02.mkv") is not none
  })
}
