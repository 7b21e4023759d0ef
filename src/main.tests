// These tests run the real main on a simulated machine.
import server/scenarios { CommandResult, run_command, write_file }
import ./samples { guide_text }

// The folder "tv" starts with these files. Each holds its own first name, so it can be followed.
fn with_files(names: [Str], scene: fn()) {
  scenarios.run(main, autostart: false, files: [("guide", guide_text)], () => {
    for name in names { write_file("tv/{name}", name) }
    scene()
  })
}

test "a guide that's missing or has mistakes is refused" with scenarios {
  with_files(["1x01.mkv"], () => {
    expect run_command("none tv")
      == CommandResult { exit_code: 2, stderr: "shelve: \"none\": no such file or folder\n" }

    write_file("bad", "Series: X\nSeason 1\n1\n1")
    expect run_command("bad tv") == CommandResult {
      exit_code: 2,
      stderr: "shelve: in the guide, line 4: S01E01 clashes with line 3\n",
    }
  })
}

test "the preview shows season folders, and why other files stay" with scenarios {
  with_files(["new/sp1.TS", "1x02.mkv", "._1x02.mkv", "1x09.mkv", "a\u{1b}.mp4"], () => {
    expect run_command("guide tv") == CommandResult {
      stdout: """
        Specials/
          Harbour Lights - S00E01 - A Harbour Christmas.ts
            from  new/sp1.TS
            as    S00E01 A Harbour Christmas (by season and episode)

        Season 01/
          Harbour Lights - S01E02 - Low Tide.mkv
            from  1x02.mkv
            as    S01E02 Low Tide (by season and episode)

        Staying where they are
          1x09.mkv
            why   the guide has no S01E09
          a\u{fffd}.mp4
            why   nothing in its name matches the guide

        2 to shelve, 0 already in place, 2 staying.

        """,
    }
  })
}
