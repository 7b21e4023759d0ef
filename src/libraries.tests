// Scatters the files of a tidy library under messy names, and checks that each one ends up with
// exactly the path that it came from, however far an earlier run has got.
import random
import ./plan { Listing, make_plan }
import ./samples { moved, sample_guide }

// Each of the names means this episode and no other, whatever its neighbors are. The last is its
// title.
table Episode | shelved: Str                     | names: Str {
  arrival     | "S01E01 - The Arrival"           | "S01E01,hl 1,hl 2019-03-04,hl Arrival"
  low_tide    | "S01E02 - Low Tide"              | "1x02,hl 2,hl 11 March 2019,hl Low Tide"
  storm       | "S01E04-E05 - The Storm"         | "S01E04E05,hl 4-5,hl 20190417,hl Storm"
  warning     | "S01E06 - Storm Warning"         | "s1e6,hl 6,hl 24-04-2019,hl Storm Warning"
  room        | "S02E01 - Room 101"              | "2x01,hl 7,hl 2020.01.13,hl Room 101"
  let_it_be   | "S02E04 - Let It Be"             | "S02E04,hl 204,hl 27.1.2020,hl.let.it.be"
  connection  | "S03E03 - The French Connection" | "3x03,hl 303,hl 2021-02-01,hl French Connection"
  christmas   | "S00E01 - A Harbour Christmas"   | "S00E01,hl Special 1,hl 2019-12-25,hl Christmas"
}

fn Episode.home(self) -> Text {
  folder = if self == :christmas { "Specials" } else { "Season {@shelved[1..3]}" }
  "{folder}/Harbour Lights - {@shelved}"
}

// Where a subtitle lies. IN/ is its recording's folder, NAME that recording's name, OTHER another
// name of the episode, and MARK its language. `added` is what its folders put before that.
table Style       | path: Str                    | added: Str {
  dotted          | "IN/NAME.MARK"               | ""
  spaced          | "IN/NAME MARK"               | ""
  in_subs         | "IN/Subs/NAME.MARK"          | ""
  in_forced       | "IN/Subs/Forced/NAME_MARK"   | ".Forced"
  track           | "IN/Subs/NAME/2_MARK"        | ""
  far_away        | "downloads/NAME.MARK"        | ""
  renamed         | "IN/OTHER.MARK"              | ""
  renamed_and_far | "SDH Subs/OTHER 720p - MARK" | ".SDH"
}

const known_languages: List<Text> = ["en", "Deutsch", "pt-BR", "zh-Hans-CN"]
const unknown_languages: List<Text> = ["Farsi", "ckb-IQ", "Serbo-Croatian"]

// The files of one episode, each with the path where it belongs.
fn scatter(episode: Episode, edit rng: random.Rng) -> List<(Text, Text)> {
  names = episode.names.split(',').list()
  name = names[rng.below(names.size)]
  folder = ["", "", "tapes/", "{names[0]}/"][rng.below(4)]

  // An episode that's recorded twice stays, and so do its subtitles.
  is_twice = rng.below(4) == 0
  recording = "{folder}{name}.mkv"
  var files: List<(Text, Text)> = [
    (recording, if is_twice { recording } else { "{episode.home()}.mkv" }),
  ]
  if is_twice { files.push(("again/{names[0]}.avi", "again/{names[0]}.avi")) }

  for language in known_languages + unknown_languages {
    if rng.below(3) > 0 { continue }
    style = Style.all[rng.below(Style.all.size)]

    // As NOTES.md says, a title may not be enough in a name that has unknown words.
    others = if known_languages.has(language) { names[..] } else { names[..names.size - 1] }
    path = "{style.path}.srt"
      .replace("IN/", folder)
      .replace("NAME", name)
      .replace("OTHER", others[rng.below(others.size)])
      .replace("MARK", language)
    files.push((path, if is_twice { path } else { "{episode.home()}{style.added}.{language}.srt" }))
  }

  files
}

test "every file of a scattered library gets back to its place, with its marks" (seed: u64) {
  guide = sample_guide()
  var rng = random.new(seed), files = List<(Text, Text)>()
  for episode in Episode.all {
    if rng.below(3) > 0 { files += scatter(episode, edit rng) }
  }

  // The first run is cut short.
  var paths = files.map(file => file.0), listing = Listing { files: [] }
  for count in [rng.below(files.size + 1), files.size] {
    listing.files = paths.sorted()
    moves = make_plan(guide, listing).moves()
    listing.history = listing.history.with_moves(paths, moves)
    paths = moved(paths, moves.first_items(count))
  }

  for at, (first_path, place) in files { expect (first_path, paths[at]) == (first_path, place) }
}
