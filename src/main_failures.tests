// Runs and undos that meet a failing move, a kill, a power cut or another run.
import server/scenarios { check_concurrent, power_loss, read_file, run_command, write_file }
import ./main { arrival, batches_listed, low_tide, shelve_more, whereabouts, with_files }

test "a recording is put back if its subtitle can't come along" with scenarios {
  subtitle = "2.{"x".repeat(240)}.srt"  // Its new name is too long for the disk.
  with_files(["2.mkv", "2.en.srt", subtitle, "6.mkv"], () => {
    var expected = whereabouts()
    applied = run_command("guide tv --apply")
    expect applied.exit_code == 1 and applied.stderr.starts_with("shelve: couldn't shelve 2.mkv: ")
    expect applied.stdout.contains("Shelved 1 recording and 0 subtitles.")
    expected["6.mkv"] = "Season 01/Harbour Lights - S01E06 - Storm Warning.mkv"
    expect whereabouts() == expected
  })
}

test "whatever fails, a subtitle is never shelved alone, and files that are left apart are reported"
    with scenarios {
  // The last subtitle's new name is too long, so the run always has moves to take back.
  names: List<Text> = ["2.mkv", "2.en.srt", "2.{"x".repeat(240)}.srt"]
  with_files(names.map(name => name[..]), () => {
    var complaint = ""
    simulate(() => { complaint = run_command("guide tv --apply").stderr })
    if read_file("tv/{low_tide}.en.srt") is not none {
      expect read_file("tv/{low_tide}.mkv") == "2.mkv"
    }

    if complaint.contains("couldn't shelve") and not complaint.contains("run this again") {
      expect names.all(name => read_file("tv/{name}") == name)
    }
  })
}

// Once 101 has moved, 106 and 100 alone would leave 102 in a tie.
test "whatever fails, no file is lost, and the next run finishes the job" with scenarios {
  places: Map<Text, Text> = Map.of_pairs([
    ("101 Arrival.mkv", "Season 01/Harbour Lights - S01E01 - The Arrival.mkv"),
    ("102.mkv", "{low_tide}.mkv"),
    ("102.en.srt", "{low_tide}.en.srt"),
    ("102.odd one.srt", "{low_tide}.odd one.srt"),
    ("106.mkv", "Season 01/Harbour Lights - S01E06 - Storm Warning.mkv"),
    ("100.mkv", "Season 03/Harbour Lights - S03E01 - Homecoming.mkv"),
  ])
  names = places.keys()
  with_files(names.map(name => name[..]), () => {
    simulate(() => { _ = run_command("guide tv --apply") })
    expect whereabouts().size == names.size

    again = run_command("guide tv --apply")
    expect again.exit_code == 0 and whereabouts().size == names.size
    for name, place in places {
      expect read_file("tv/{place}") == name

      // A power cut can bring an old name back. Nothing is deleted, so the user is told.
      is_reported = again.stdout.contains("  {name}\n    why   it's a second name for {place}")
      expect is_reported == (read_file("tv/{name}") is not none)
    }
  })
}

test "whatever fails in a run, it's a batch just if it moved something, and that can be undone"
    with scenarios {
  with_files(["2.mkv", "2.en.srt"], () => {
    simulate(() => { _ = run_command("guide tv --apply") })
    has_moved = read_file("tv/{low_tide}.mkv") is not none
    has_both_names =
      ["mkv", "en.srt"].any(end => read_file("tv/2.{end}") == read_file("tv/{low_tide}.{end}"))
    undone = run_command("guide tv --undo 1 --apply")
    expect undone.exit_code == if has_moved { 0 } else { 2 }
    expect undone.stdout.contains("is in the way") == has_both_names
    expect has_both_names or whereabouts().all((name, place) => name == place)
  })
}

test "two runs at once act as if one ran after the other" with scenarios {
  with_files(["102.mkv", "102.en.srt", "106.mkv"], () => {
    check_concurrent(each("guide tv --apply", "guide tv"), "guide tv --apply")
  })
}

test "a recording stays on the shelf with all its subtitles if one of them can't go back"
    with scenarios {
  long_name = "1x02 {"x".repeat(240)}.mkv"  // This leaves no room for the added subtitle's marks.
  with_files([long_name, "2.en.srt", "6.mkv"], () => {
    shelve_more([])
    write_file("tv/{low_tide}.pt-BR.forced.srt", "added")
    var expected = whereabouts()
    undone = run_command("guide tv --undo 1 --apply")
    expect undone.exit_code == 1
      and undone.stderr.starts_with("shelve: couldn't put back {low_tide}.mkv: ")
    expect undone.stdout.contains("Put back 1 recording and 0 subtitles")
    expected["6.mkv"] = "6.mkv"
    expect whereabouts() == expected
    expect batches_listed() == "Batch 1: 1 recording and 1 subtitle, such as {long_name}\n"
  })
}

test "whatever fails in an undo, no subtitle is left behind, and the same command finishes it"
    with scenarios {
  shelved: Map<Text, Text> = Map.of_pairs([
    ("tapes/2.mkv", "{low_tide}.mkv"),
    ("1x02.en.srt", "{low_tide}.en.srt"),
    ("tapes/2.de.srt", "{low_tide}.de.srt"),
    ("1x01.srt", "{arrival}.srt"),
  ])
  with_files(["1x01.mkv"], () => {
    shelve_more([])
    shelve_more(["tapes/2.mkv", "1x02.en.srt", "1x01.srt"])
    write_file("tv/{low_tide}.de.srt", "tapes/2.de.srt")
    simulate(() => { _ = run_command("guide tv --undo 2 --apply") })
    expect whereabouts().size == 5
    if read_file("tv/tapes/2.mkv") is not none {
      expect read_file("tv/tapes/2.de.srt") is not none and read_file("tv/1x02.en.srt") is not none
    }

    again = run_command("guide tv --undo 2 --apply")
    power_loss()
    expect again.exit_code == 0 and whereabouts().size == 5
    for name, place in shelved {
      expect read_file("tv/{name}") == name
      is_reported = again.stdout.contains("  {place}\n    why   it's a second name for {name}")
      expect is_reported == (read_file("tv/{place}") is not none)
    }

    expect run_command("guide tv --undo 2 --apply").stdout
      .contains("Put back 0 recordings and 0 subtitles")
    expect batches_listed() == "Batch 1: 1 recording and 0 subtitles, such as 1x01.mkv\n"
    expect not run_command("guide tv").stdout.contains("second name for Season 01")
  })
}

test "an undo and another run at once act as if one ran after the other" with scenarios {
  with_files(["2.mkv", "2.en.srt"], () => {
    shelve_more([])
    other = each("--undo 1 --apply", "--undo 1", "--batches", "--apply")
    check_concurrent("guide tv --undo 1 --apply", "guide tv {other}")
  })
}
