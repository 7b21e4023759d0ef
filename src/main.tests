// These tests run the real main on a simulated machine.
import server/scenarios { CommandResult, run_command, write_file }
import ./samples { guide_text }

// The folder "tv" starts with these files. Each holds its own first name, so it can be followed.
fn with_files(names: [Str], scene: fn()) {
  scenarios.run(main, autostart: false, files: [("guide", guide_text)], () => {
    for name in names { write_file("tv/{name}", name) }
    scene()
  })
}

test "a guide that's missing or has mistakes is refused" with scenarios {
  with_files(["1x01.mkv"], () => {
    expect run_command("none tv")
      == CommandResult { exit_code: 2, stderr: "shelve: \"none\": no such file or folder\n" }

    write_file("bad", "Series: X\nSeason 1\n1\n1")
    expect run_command("bad tv") == CommandResult {
      exit_code: 2,
      stderr: "shelve: in the guide, line 4: S01E01 clashes with line 3\n",
    }
  })
}

test "the preview shows season folders, and why other files stay" with scenarios {
  names: [Str] = [
    "new/sp1.TS",
    "102.mkv",
    "._102.mkv",
    "106.mkv",
    "102.en.srt",
    "1x09.mkv",
    "a\u{1b}.mp4",
    "old/101.avi",
  ]
  with_files(names, () => {
    expect run_command("guide tv") == CommandResult {
      stdout: """
        Specials/
          Harbour Lights - S00E01 - A Harbour Christmas.ts
            from  new/sp1.TS
            as    S00E01 A Harbour Christmas (by season and episode)

        Season 01/
          Harbour Lights - S01E02 - Low Tide.mkv
            from  102.mkv
            as    S01E02 Low Tide (by season and episode in one number, like 1 neighbor)
            not   S03E03 The French Connection (by running number)
          Harbour Lights - S01E02 - Low Tide.en.srt
            from  102.en.srt
          Harbour Lights - S01E06 - Storm Warning.mkv
            from  106.mkv
            as    S01E06 Storm Warning (by season and episode in one number, like 1 neighbor)

        Staying where they are
          1x09.mkv
            why   the guide has no S01E09
          a\u{fffd}.mp4
            why   nothing in its name matches the guide
          old/101.avi
            why   its best readings are equally good
            maybe S03E02 Salvage (by running number)
            maybe S01E01 The Arrival (by season and episode in one number)

        3 recordings and 1 subtitle to shelve, 0 already in place, 3 files stay.

        """,
    }
  })
}

test "the name of the folder itself can give the season" with scenarios {
  with_files(["Season 2/03.mkv"], () => {
    expect run_command("guide 'tv/Season 2/.'").stdout.contains("as    S02E03")
  })
}
