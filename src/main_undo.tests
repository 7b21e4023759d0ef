// Runs that list batches and undo them.
import server/scenarios { CommandResult, read_file, remove_file, run_command, write_file }
import ./main {
  arrival, batches_listed, low_tide, shelve_more, vital_signs, whereabouts, with_files,
  write_four_episodes,
}
import ./samples { guide_text }

test "each run that moves something is a batch, and no number is used twice" with scenarios {
  too_long = "2.{"x".repeat(240)}.srt"
  with_files(["2.mkv", too_long], () => {
    expect run_command("guide tv --apply").exit_code == 1
    expect batches_listed() == "Nothing to undo.\n"

    remove_file("tv/{too_long}")
    shelve_more(["Subs/2.en.srt", "1x06\u{1b}.mkv"])
    shelve_more([])
    shelve_more(["2.de.srt"])
    remove_file("tv/{low_tide}.de.srt")
    shelve_more(["2.de.srt"])
    expect batches_listed() == """
      Batch 1: 2 recordings and 1 subtitle, such as 1x06\u{fffd}.mkv
      Batch 3: 0 recordings and 1 subtitle, such as 2.de.srt

      """
  })
}

test "a renamed file counts in both of its batches, and one that takes its path in neither"
    with scenarios {
  with_files(["2.mkv"], () => {
    shelve_more([])
    write_file("guide", guide_text.replace("Low Tide", "Ebb"))
    shelve_more([])
    write_file("tv/{low_tide}.mkv", "another")
    expect batches_listed() == """
      Batch 1: 1 recording and 0 subtitles, such as 2.mkv
      Batch 2: 1 recording and 0 subtitles, such as {low_tide}.mkv

      """
  })
}

test "--undo previews what would go back, and needs no guide" with scenarios {
  with_files(["2\u{1b}.mkv"], () => {
    shelve_more([])
    before = (whereabouts(), read_file("tv/.shelve-history.json"))
    expect run_command("no-guide tv --undo 1") == CommandResult {
      stdout: """
        Going back
          2\u{fffd}.mkv
            from  {low_tide}.mkv

        Would put back 1 recording and 0 subtitles, and 0 files stay.
        Nothing has moved yet: add --apply.

        """,
    }

    expect (whereabouts(), read_file("tv/.shelve-history.json")) == before
    expect run_command("guide tv --undo 2")
      == CommandResult { exit_code: 2, stderr: "shelve: no batch 2\n" }
  })
}

test "a batch goes back, apart from what a later batch or a taken path holds" with scenarios {
  names: [Str] = [
    "hl 1.mkv",
    "tapes/hl 2.mkv",
    "tapes/Subs/hl 2/2_English.srt",
    "hl 3.mkv",
    "hl 3.en.srt",
  ]
  with_files(names, () => {
    write_four_episodes()
    expect run_command("guide tv --apply") == CommandResult {
      stdout: """
        Season 01/
          Harbour Lights - S01E01 - The Arrival.mkv
            from  hl 1.mkv
            as    S01E01 The Arrival (by running number, like 1 neighbor)
          Harbour Lights - S01E02 - Low Tide.mkv
            from  tapes/hl 2.mkv
            as    S01E02 Low Tide (by running number)
          Harbour Lights - S01E02 - Low Tide.English.srt
            from  tapes/Subs/hl 2/2_English.srt
          Harbour Lights - S01E03 - Vital Signs.mkv
            from  hl 3.mkv
            as    S01E03 Vital Signs (by running number, like 1 neighbor)
          Harbour Lights - S01E03 - Vital Signs.en.srt
            from  hl 3.en.srt

        Shelved 3 recordings and 2 subtitles. 0 recordings were already in place, and 0 files stay.

        """,
    }

    write_file("tv/S01E01.fr.srt", "added")
    expect run_command("guide tv --apply") == CommandResult {
      stdout: """
        Season 01/
          Harbour Lights - S01E01 - The Arrival.fr.srt
            from  S01E01.fr.srt

        Shelved 0 recordings and 1 subtitle. 3 recordings were already in place, and 0 files stay.

        """,
    }

    write_file("tv/{low_tide}.pt-BR.forced.srt", "added")
    write_file("tv/hl 3.en.srt", "added")
    expect run_command("guide tv --undo 1 --apply") == CommandResult {
      stdout: """
        Going back
          tapes/Subs/hl 2/2_English.srt
            from  {low_tide}.English.srt
          tapes/hl 2.mkv
            from  {low_tide}.mkv
          tapes/hl 2.pt-BR.forced.srt
            from  {low_tide}.pt-BR.forced.srt

        Staying where they are
          {arrival}.fr.srt
            why   it stays with its recording, {arrival}.mkv
          {arrival}.mkv
            why   undo batch 2 first
          {vital_signs}.en.srt
            why   it stays with its recording, {vital_signs}.mkv
          {vital_signs}.mkv
            why   hl 3.en.srt is in the way

        Put back 1 recording and 2 subtitles, and 4 files stay.

        """,
    }

    expect run_command("guide tv --batches") == CommandResult {
      stdout: """
        Batch 1: 2 recordings and 1 subtitle, such as hl 1.mkv
        Batch 2: 0 recordings and 1 subtitle, such as S01E01.fr.srt

        """,
    }

    expect run_command("guide tv --undo 2 --apply") == CommandResult {
      stdout: """
        Going back
          S01E01.fr.srt
            from  {arrival}.fr.srt

        Put back 0 recordings and 1 subtitle, and 0 files stay.

        """,
    }

    expect run_command("guide tv --undo 1") == CommandResult {
      stdout: """
        Going back
          hl 1.mkv
            from  {arrival}.mkv

        Staying where they are
          {vital_signs}.en.srt
            why   it stays with its recording, {vital_signs}.mkv
          {vital_signs}.mkv
            why   hl 3.en.srt is in the way

        Would put back 1 recording and 0 subtitles, and 2 files stay.
        Nothing has moved yet: add --apply.

        """,
    }

    expect run_command("guide tv --undo 7 --apply")
      == CommandResult { exit_code: 2, stderr: "shelve: no batch 7\n" }
  })
}

test "the files of an older history go back to their earliest paths" with scenarios {
  names: List<Text> = [
    "{arrival}.mkv",
    "{low_tide}.mkv",
    "{low_tide}.en.srt",
    "{vital_signs}.en.srt",
  ]
  with_files(names.map(name => name[..]), () => {
    write_file(
      "tv/.shelve-history.json",
      """
        \{"former_paths": \{
          "{arrival}.mkv": ["hl 1.mkv", "Season 01/Harbour Lights - S01E01 - Pilot.mkv"],
          "{low_tide}.ts": ["hl 2.ts"],
          "{low_tide}.en.srt": ["hl 2.en.srt"],
          "{vital_signs}.mkv": ["hl 3.mkv"],
          "{vital_signs}.en.srt": ["old/hl 3.en.srt"]
        }}
        """,
    )
    expect run_command("guide.txt tv --undo 1 --apply") == CommandResult {
      stdout: """
        Going back
          hl 1.mkv
            from  {arrival}.mkv
          old/hl 3.en.srt
            from  {vital_signs}.en.srt

        Staying where they are
          {low_tide}.en.srt
            why   it stays with its recording, {low_tide}.mkv

        Put back 1 recording and 1 subtitle, and 1 file stays.

        """,
    }
  })
}

test "a move that's undone is no neighbor and steers no subtitle, but the others still do"
    with scenarios {
  with_files(["101 Arrival.mkv"], () => {
    shelve_more([])
    write_file("guide", guide_text.replace("The Arrival", "Arrival"))
    shelve_more([])
    expect run_command("guide tv --undo 2 --apply").exit_code == 0
    for name in ["102.mkv", "Dutch.srt"] { write_file("tv/{name}", name) }
    expect run_command("guide tv").stdout.contains("from  102.mkv")
    remove_file("tv/102.mkv")
    expect run_command("guide tv").stdout.contains("from  Dutch.srt")

    // The recording is put back, and then shelved by hand.
    expect run_command("guide tv --undo 1 --apply").exit_code == 0
    remove_file("tv/101 Arrival.mkv")
    write_file("tv/{arrival}.mkv", "by hand")
    expect run_command("guide tv").stdout.contains("  Dutch.srt\n    why")
    write_file("tv/102.mkv", "102.mkv")
    expect run_command("guide tv").stdout.contains("  102.mkv\n    why")
    expect batches_listed() == "Nothing to undo.\n"
    expect run_command("guide tv --undo 1 --apply")
      == CommandResult { stdout: "Put back 0 recordings and 0 subtitles, and 0 files stay.\n" }
  })
}
