// These tests build folders whose subtitles are known to belong to one recording, with certain
// marks, and check that the plan agrees.
import ./guide
import ./plan { Listing, make_plan }
import ./samples { after_moves, is_shelved, outcomes, sample_guide, signs_guide }

// Checks a subtitle's outcome, and that it's the same however far an earlier run has got.
fn expect_outcome(subtitle: Str, others: [Text], expected: Str) {
  listing = Listing { files: [copy subtitle] + others }
  expect outcomes(listing.files)[0] == expected

  finished = after_moves(listing, listing.files.size)
  for cut in 1..=listing.files.size {
    expect after_moves(after_moves(listing, cut), listing.files.size).files == finished.files
  }
}

// A folder that's episode 6's own, the recordings that make it so, and where its tracks go.
table OwnFolder   | path: Str            | recordings: Str                      | outcome: Str {
  spelled         | "S01E06"             | "S01E06/S01E06.mkv"                  | "S01E06"
  with_title      | "tv/hl.1x06.720p"    | "tv/hl.1x06.720p/Storm Warning.avi"  | "S01E06"
  with_sample     | "1x06"               | "1x06/sample.mkv,1x06/hl 6.mkv"      | "S01E06"
  empty           | "Season 1 Episode 6" | "hl 6.mkv"                           | "S01E06"
  misnamed        | "S01E09"             | "S01E09/hl 6.mkv"                    | "S01E06"
  double          | "S01E04-E05"         | "S01E04-E05/5.mkv"                   | "S01E04-E05"
  namesake_inside | "hl 6"               | "hl 6/sample.mkv,hl 6/hl 6.mkv"      | "S01E06"
  under_subs      | "Subs/hl 6"          | "hl 6.mkv"                           | "S01E06"
  deeper          | "a/subtitles/hl 6"   | "a/HL 6.mkv"                         | "S01E06"
  unknown_inside  | "S01E06"             | "S01E06/video.mkv,hl 6.mkv"          | "recording_stays"
  tie_inside      | "tide"               | "tide/tide.mkv,tide/hl 6.mkv"        | "recording_stays"
  tie_beside      | "Subs/1x06 Salvage"  | "1x06 Salvage.mkv,Storm Warning.mkv" | "recording_stays"
  missing         | "S01E06"             | "hl 1.mkv"                           | "no_recording"
}

test "a track goes with its folder's recording, whatever its number and whatever follows that" {
  folder = each(OwnFolder.all)
  inside = each("", "/Subs")
  track = each("2", "03", "47")
  marks = each("", "English", "Spanish (Latin America)", "Salvage")

  others = folder.recordings.split(',').map(path => copy path) + ["hl 2.mkv", "hl 3.mkv"]
  (stem, ending) = if marks.is_empty() {
    ("{track}", ".srt")
  } else {
    ("{track}_{marks}", ".{marks}.srt")
  }

  expected = if is_shelved(folder.outcome) { folder.outcome + ending } else { copy folder.outcome }

  expect_outcome("{folder.path}{inside}/{stem}.srt", others, expected)
}

test "a track's number may come before or after its words, or be missing" {
  tracks: List<Text> = ["2 French", "2.eng", "German_2", "hl 2.en"]
  files = tracks.map(stem => "S01E06/Subs/{stem}.srt") + ["S01E02.mkv", "S01E06/S01E06.mkv"]
  expect outcomes(files, signs_guide())[..4]
    == ["S01E06.French.srt", "S01E06.eng.srt", "S01E06.German.srt", "S01E02.en.srt"]

  expect outcomes(
    ["Subs/hl 6/Farsi.srt", "S01E03/Tigrinya forced.srt", "hl 6.mkv", "S01E03/S01E03.mkv"],
    signs_guide(),
  ) == ["S01E06.Farsi.srt", "S01E03.Tigrinya.forced.srt", "S01E06", "S01E03"]
}

// Words that point to no episode. "4 mar" is also a date, and pt is also short for part.
const track_words: [Str] = [
  "eng", "Farsi", "Tigrinya forced", "Low German", "es-419", "ckb-IQ", "pt", "mar", "Track",
]

test "words that point to no episode go with their folder's recording, wherever their number is" {
  folder = each(OwnFolder.all)
  words = track_words[each(0..track_words.size)]
  stem = each("W", "2.W", "Subs/03 W", "4.W", "Subs/W_2", "W-47", "W (2)").replace("W", words)

  others = folder.recordings.split(',').map(path => copy path) + ["hl 2.mkv", "hl 3.mkv"]
  ending = if is_shelved(folder.outcome) { ".{words.replace(" ", ".")}.srt" } else { "" }
  expect outcomes(["{folder.path}/{stem}.srt"] + others)[0] == folder.outcome + ending
}

test "a name that tells an episode is no track, even in another episode's folder" {
  stem = each(
    "hl 2",
    "2 Harbour Lights",
    "Episode 2",
    "E02",
    "#2",
    "002",
    "S1 02",
    "Low Tide",
    "2 Low Tide",
    "11 March",
  )
  subtitle = "S01E06/{each("", "Subs/")}{stem}{each(".", "_")}en.srt"
  expect_outcome(subtitle, ["S01E06/6.mkv", "S01E02.mkv"], "S01E02.en.srt")
}

test "a track's marks leave out the series, technical words and its number, but not a part's" {
  (stem, marks) = each(
    ("Harbour Lights Farsi", ".Farsi"),
    ("Farsi - Harbour Lights", ".Farsi"),
    ("2 Farsi 720p", ".Farsi"),
    ("Farsi-2-Pashto", ".Farsi.Pashto"),
    ("English Part 2", ".English.Part.2"),
  )
  expect_outcome("S01E06/{stem}.srt", ["S01E06/6.mkv", "2.mkv"], "S01E06{marks}.srt")
}

test "a track's namesake comes first, beside it or above its Subs folder" {
  others: [Text] = ["S01E06/S01E06.mkv", "S01E06/02.mkv", "S01E06/video.mkv"]
  folder = each("S01E06", "S01E06/Subs")
  expect_outcome("{folder}/02{each(".Farsi", " [Farsi]")}.srt", others, "S01E02.Farsi.srt")
  expect_outcome("{folder}/video{each(".en", ".2.en")}.srt", others, "recording_stays")
}

test "a track may lie deeper in its episode's Subs folder" {
  folder = each("S01E06/Subs/Farsi", "S01E06/Farsi Subs", "S01E06/Subs/English")
  expect_outcome("{folder}/2_en.srt", ["S01E06/6.mkv", "2.mkv"], "S01E06.en.srt")
}

test "the folder that's being shelved may be one episode's own" {
  plan = make_plan(sample_guide(), Listing { name: "1x06", files: ["6.mkv", "Subs/2_en.srt"] })
  expect plan.moves().last()?.to == "Season 01/Harbour Lights - S01E06 - Storm Warning.en.srt"
}

test "outside an episode's own folder, a subtitle's number is an episode" {
  folder = each(
    "",
    "Subs/",
    "Season 1/",
    "S01E01-E06/Subs/",
    "hl 6/",
    "Subs/Season 1/",
    "Subs/1x01-06/",
    "Subs/misc/",
  )
  expect_outcome("{folder}2_English.srt", ["hl 2.mkv", "hl 6.mkv"], "S01E02.English.srt")
}

test "only one or two bare digits are a track's number" {
  stem = each("002_en", "hl 2_en")
  expect_outcome("S01E06/{stem}.srt", ["S01E06/6.mkv", "2.mkv"], "S01E02.en.srt")
}

test "a number that's the name of a recording beside it follows that recording" {
  others: [Text] = ["S01E06/S01E06.mkv", "S01E06/02.mkv"]
  expect_outcome("S01E06/02.srt", others, "S01E02.srt")
  expect_outcome("S01E06/02_en.srt", others, "S01E02.en.srt")
}

test "a folder in Subs that points to an episode still gives that to a name with only a language" {
  others: [Text] = ["hl 2.mkv", "hl 3.mkv"]
  expect_outcome("Subs/Low Tide/{each("", "3_")}English.srt", others, "S01E02.English.srt")
  expect_outcome("Subs/hl 47/3_English.srt", others, "no_reading")
}

// Recordings that move, and ones that stay for each kind of reason, next to "Low Tide.mkv".
const recording_names: [Str] = [
  "hl 6", "lighthouse", "hl Room 101", "Let It Be", "hl 4", "17-04-2019", "S01E02 Salvage",
  "2 Salvage", "2019-03-11 Salvage", "tide", "102", "S01E09", "1-3", "holiday 2",
]

const pointless_words: [Str] = [
  ".en",
  ".und",
  ".mar",
  " Farsi",
  "_tlh-Latn",
  ".odd one out",
  " (Harbour Lights fan edit)",
  ".und.720p.x264-GRP",
]

test "a recording's name and words that point to no episode tie a subtitle to it, in any folder" {
  name = each(0..recording_names.size)
  words = each(0..pointless_words.size)
  (above, folder) = each(("", ""), ("", "Subs/"), ("English/", "English/Subs/"), ("a/", "b/"))

  recording = "{above}{recording_names[name]}.mkv"
  subtitle = "{folder}{recording_names[name]}{pointless_words[words]}.srt"
  found = outcomes([recording, subtitle, "c/Low Tide.mkv", "c/Arrival.mkv"])
  if is_shelved(found[0]) {
    expect found[1].starts_with("{found[0]}.")
  } else {
    expect found[1] == "recording_stays"
  }
}

test "words that point to an episode, alone or with the name before them, untie a subtitle" {
  expect_outcome("Wrecked Part 2.und.srt", ["Wrecked.mkv", "2x03.mkv"], "S02E03.und.srt")
  expect_outcome("Storm Warning.und.srt", ["Storm.mkv", "6.mkv"], "S01E06.und.srt")
  expect_outcome("4 March.srt", ["4.mkv", "Arrival.mkv"], "S01E01.srt")
  expect_outcome("S01E02-E09.und.srt", ["S01E02.mkv"], "too_wide")
}

test "a piece of a title, or a number after a dot, doesn't part a subtitle from its namesake" {
  (name, rest, label) = each(
    ("S01E01", ".en.Signs", "S01E01"),
    ("S01E01", ".es.Latin", "S01E01"),
    ("S01E02", ".03.eng", "S01E02"),
    ("Storm", ".war", "S01E07"),
    ("hl 1", ".3.eng", "S01E01"),
  )
  files: List<Text> = ["{name}{rest}.srt", "{name}.mkv", "hl 3.mkv", "hl 6.mkv"]
  expect outcomes(files, signs_guide())[0] == "{label}{rest}.srt"
  expect outcomes(["S01E01 Low Tide.srt", "S01E01.mkv"], signs_guide())[0] == "tie"
}

// Names in each scheme, of recordings that move and of ones that stay, next to "3x02.mkv".
const pointing_names: [Str] = [
  "S01E01", "1x01-02", "hl 1", "6", "2.1", "Storm", "lighthouse", "Wrecked Part 1", "2019-03-11",
  "S01E02 Low Tide", "tide", "102", "S01E09", "hl 47", "Salvage",
]

// Pieces of titles, short numbers and languages. No two in a row make a whole title or a date.
const harmless_parts: [Str] = [
  "war", "Tide", "daughter", "Society", "Scenes", "salv", "2", "03", "7", "en", "Farsi",
]

test "a subtitle moves or stays with the namesake beside it, whatever pieces and numbers follow" {
  name = pointing_names[each(0..pointing_names.size)]
  part = harmless_parts[each(0..harmless_parts.size)]
  rest = each(".{part}", ".{part}.eng", ".es.{part}", ".{part}.Connection.12")

  found = outcomes(["{name}.mkv", "{name}{rest}.srt", "3x02.mkv", "S03E04.mkv"])
  expect found[1] == if is_shelved(found[0]) { "{found[0]}{rest}.srt" } else { "recording_stays" }
}

test "a whole title, a date or a spelled-out number still parts a subtitle from its namesake" {
  name = each("1x01", "hl 1", "Arrival")
  rest = each(
    " Low Tide",
    ".Low.Tide",
    ".LowTide",
    ".Wrecked.Part.2",
    ".11.03.2019",
    ".11.March",
    ".S01E03",
  )
  found = outcomes(["{name}{rest}{each("", ".en")}.srt", "{name}.mkv"])[0]
  expect not is_shelved(found) and found != "recording_stays"
}

test "its own episode's title doesn't part a subtitle from its namesake" {
  expect_outcome("hl 6.3.Storm Warning.srt", ["hl 6.mkv", "3.mkv"], "S01E06.3.Storm Warning.srt")
}

test "a piece or a number does count if the namesake points to no episode, or isn't beside it" {
  expect_outcome("hl.{each("3", "daughter")}.srt", ["hl.mkv", "3.mkv"], "S01E03.srt")
  expect_outcome("{each("Subs", "b")}/S01E01.daughter.srt", ["S01E01.mkv"], "tie")
}

test "a name that means something else in another folder ties nothing" {
  expect_outcome("Season 2/03.srt", ["Season 1/03.mkv"], "no_recording")
  expect_outcome("03.srt", ["Season 2/03.mkv", "hl 3.mkv"], "S01E03.srt")
  expect_outcome("tide.srt", ["Season 2/tide.mkv"], "tie")
  expect_outcome("b/video.srt", ["a/video.mkv"], "no_reading")
}

test "a subtitle stays if its neighbors give its name another meaning than its namesake's do" {
  (name, theirs, mine, meant) = each(
    ("102", "106", "100", "3x03"),
    ("102", "100", "106", "1x02"),
    ("04-03-2019", "11-03-2019", "04-17-2019", "1x03"),
    ("03", "100", "02 Salvage", "3x03"),
  )
  others: [Text] = ["a/{name}.mkv", "a/{theirs}.mkv", "b/{mine}.mkv", "c/{meant}.mkv"]
  expect_outcome("b/{name}.en.srt", others, "unlike_namesake")
}

test "namesakes that go different ways leave it to the subtitle's own readings" {
  others: List<Text> = ["a/102.mkv", "a/106.mkv", "c/102.mkv", "c/100.mkv"]
  expect_outcome("b/102.srt", others, "tie")
  expect_outcome("b/102.srt", others + ["b/304.mkv"], "S01E02.srt")
}

test "a recording that has a name now comes before one that used to have it" {
  listing = after_moves(Listing { files: ["hl 2.mkv"] }, 1)
  plan = make_plan(sample_guide(), Listing {
    ..listing,
    files: listing.files + ["hl 2.avi", "hl 2.en.srt"],
  })

  expect plan.staying.last()?.doubt == :recording_stays("hl 2.avi")
}

test "an unknown language that makes a title doubtful doesn't part a subtitle from its namesake" {
  others: [Text] = ["hl Room 101.mkv", "b/hl 6.mkv"]
  expect_outcome("b/hl Room 101.ckb-IQ.srt", others, "S02E01.ckb-IQ.srt")
}

test "a language alone belongs to the nearest recording" {
  expect_outcome("French/Dutch.srt", ["French/6.mkv", "2.mkv"], "S01E06.Dutch.srt")
}

test "a language isn't read as a title or a date" {
  expect_outcome("S01E06 Low German.srt", ["S01E06.mkv"], "S01E06.Low.German.srt")
  expect_outcome("S01E06/Low German.srt", ["S01E06/6.mkv", "2.mkv"], "S01E06.Low.German.srt")
  expect not is_shelved(outcomes(["hl 4.mar.srt", "Arrival.mkv"])[0])

  episodes = guide.parse("Series: X\nSeason 1\n1 Pilot\n2 The English")
  expect outcomes(["a/English.srt", "a/1.mkv", "2.mkv"], episodes)[0] == "S01E01.English.srt"
}

const lookalike_guide: Str = """
  Series: Harbour Lights
  Season 1
  1 2019-03-04 The English
  2 2019-05-04 Commentary
  3 Ice
  4 Salvage
  5 Low Tide
  6 Traditional Values
  7 The Swiss Cottage
  """

test "a subtitle's language never takes it to another episode, or parts it from its namesake" {
  language = each(
    "English",
    "English.forced",
    "Commentary",
    "ice",
    "Low German",
    "Low Saxon",
    "Chinese Traditional",
    "Swiss German",
    "mar",
    "may",
    "may.sdh",
  )
  (start, is_namesake) = each(
    ("a/S01E04.", true),
    ("a/S01E04 ", true),
    ("a/Subs/S01E04.", true),
    ("hl 4.", false),
    ("a/", false),
    ("a/Subs/", false),
    ("a/Subs/S01E04/", false),
  )
  others: List<Text> = ["a/S01E04.mkv", "{each("a/", "")}sample.mkv"]
  rivals = [1, 2, 3, 5, 6, 7].map(number => "S01E0{number}.mkv")

  found = outcomes(["{start}{language}.srt"] + others + rivals, guide.parse(lookalike_guide))[0]
  expect found.replace(" ", ".") == "S01E04.{language.replace(" ", ".")}.srt"
    or (not is_namesake and not is_shelved(found))
}

test "a language alone in a season's folder counts the recordings that are on their way there" {
  subtitle = "Season 01/{each("", "Subs/")}Dutch.srt"
  expect_outcome(subtitle, ["1.mkv", "{each("", "Season 01/")}2.mkv"], "no_reading")
  expect_outcome(subtitle, ["2.mkv", "3x01.mkv"], "S01E02.Dutch.srt")
}

test "a subtitle on the shelf keeps its name when a new recording of its episode arrives" {
  marks = each(".2.en", ".Spanish (Latin America)", ".Salvage")
  stem = "Harbour Lights - S01E02 - Low Tide"
  expect_outcome("Season 01/{stem}{marks}.srt", ["hl 2.mkv"], "in place")
  expect_outcome("Season 01/Subs/{stem}{marks}.srt", ["hl 2.mkv"], "S01E02{marks}.srt")
}

// Names of Low Tide that end with each kind of part that tells the series or the episode.
const telling_names: [Str] = [
  "S01E02",
  "hl 2",
  "Harbour.Lights.1x02.Low.Tide",
  "1x02 LowTide",
  "hl 11 March 2019",
  "1x02 - Harbour Lights",
  "1x02 tide",
  "S01E02 720p.HDTV.x264-GRP",
  "S01E02.WEB-DL.DD5.1.H.264-NTb",
]

// Languages as people write them, whether or not they're listed. A space parts two marks.
const written_languages: [Str] = [
  "Farsi",
  "und",
  "فارسی",
  "Chinese Traditional",
  "Tok Pisin forced",
  "Low German",
  "zh-Hans-CN",
  "zh_Hant_TW",
  "ckb-IQ",
  "ckb_IQ",
  "sr_RS@latin",
  "Serbo-Croatian",
  "de-CH-1901",
  "en-x-pirate",
  "ar-SD sdh",
  "new-NP",
]

test "the language that ends a name arrives whole, and nothing else does" {
  name = telling_names[each(0..telling_names.size)]
  language = written_languages[each(0..written_languages.size)]
  gap = each(" ", ".", "_", " - ")

  subtitle = "{name}{gap}{language.replace(" ", gap)}.srt"
  expect outcomes([subtitle, each("Season 1/Low Tide.mkv", "hl 2.mkv")])[0]
    == "S01E02.{language.replace(" ", ".")}.srt"
}

test "a tag arrives whole, even if the recording's name ends with the start of it" {
  (start, tag) = each(
    ("pt", "pt-BR"),
    ("pt", "pt_BR"),
    ("es", "es-419"),
    ("zh", "zh-Hans-CN"),
    ("zh-Hans", "zh-Hans-CN"),
    ("ckb", "ckb-IQ"),
  )
  name = "1x02{each(".", " ")}"
  subtitle = "{each("", "Subs/", "b/")}{name}{tag}.srt"
  expect_outcome(subtitle, ["{name}{start}.mkv"], "S01E02.{tag}.srt")
}

test "a language in wide brackets leaves them behind" {
  expect outcomes(["S01E02【中文】.srt", "S01E02（日本語）.srt", "S01E02.mkv"])
    == ["S01E02.中文.srt", "S01E02.日本語.srt", "S01E02"]
}

const brackets: [Str] = [
  "()",
  "[]",
  "\{}",
  "（）",
  "［］",
  "\u{ff5b}\u{ff5d}",
  "【】",
  "〔〕",
  "「」",
  "『』",
  "《》",
  "〈〉",
]

test "marks arrive whole and without their brackets, whichever kind those are" {
  pair = brackets[each(0..brackets.size)].char_list()
  start = each("S01E02", "S01E02 ", "hl 2", "1x02 Low Tide", "S01E02/2", "S01E02/")
  marks: List<Str> = each(["中文"], ["Farsi"], ["zh-Hans"], ["繁體", "forced"])

  stem = start + marks.map(mark => "{pair[0]}{mark}{pair[1]}").join("")
  expect outcomes(["{stem}.srt", "S01E02.mkv"])[0] == "S01E02.{marks.join(".")}.srt"
}

type Letters = List<u8> where 1 <= it.size <= 8
type Tag = List<Letters> where 1 <= it.size <= 3
type Tags = List<Tag> where 1 <= it.size <= 3

// No list has a word that starts with "qz", and no date or title does.
fn made_up(letters: Letters) -> Text {
  "qz" + letters.map(letter => "{Char('a' + letter % 26)}").join("")
}

test "any words after the episode are kept in order, and stay as they are" (tags: Tags, pick: u8) {
  marks = tags.map(tag => tag.map(letters => made_up(letters)).join("-"))
  name = ["S01E02", "hl 2", "1x02 Low Tide", "S01E02.720p.x264-GRP"][pick % 4]
  files: List<Text> = ["{name} {marks.join(" ")}.srt", "hl 2.mkv"]
  expect outcomes(files)[0] == "S01E02.{marks.join(".")}.srt"
  expect make_plan(sample_guide(), after_moves(Listing { files }, files.size)).moves() == []
}

// The marks that a subtitle is shelved with, if the only recording has this name.
fn marks_of(stem: Str, recording: Str) -> Text {
  outcome = outcomes(["{stem}.srt", "{recording}.mkv"])[0]
  outcome[outcome.find_or_end('.')..].trim_suffix(".srt")
}

test marks_of {
  "S01E02 sp", "2"                                       => ".sp"
  "S01E02 x-klingon", "2"                                => ".x-klingon"
  "S01E02.LowTide", "2"                                  => ""
  "S01E02 Farsi fixed", "2"                              => ".Farsi.fixed"
  "Wrecked Part 1 of 2 Farsi", "2x02"                    => ".Farsi"
  "hl 2 Part 1", "hl 2"                                  => ".Part.1"
  "S01E02 English 5.1", "2"                              => ".English"
  "S01E02 English 2", "2"                                => ".English.2"
  "S01E02Farsi", "2"                                     => ".Farsi"
  "S01E02 Spanish (Latin America)", "2"                  => ".Spanish.Latin.America"
  "S01E02 Farsi 1080p BluRay 10bit x265-GRP (2019)", "2" => ".Farsi"
  "s01e02.720p.hdtv.x264-grp", "2"                       => ""
  "S01E02.x264-Farsi", "2"                               => ".Farsi"
  "S01E02.x264-GRP-farsi", "2"                           => ".farsi"
  "S01E02.x264-ckb-IQ", "2"                              => ".ckb-IQ"
  "s01e02-720p-FARSI", "2"                               => ".FARSI"
  "s01e02-english-forced", "2"                           => ".english.forced"
  "S01E02 Farsi-720p", "2"                               => ".Farsi"
  "S01E02 5 May 2020 Farsi", "2"                         => ".Farsi"
  "S01E02 Farsi 2020-05-05", "2"                         => ".Farsi"
  "S01E03 Lighthouse Farsi", "3"                         => ".Farsi"
  "S01E04 The Storm Farsi", "4"                          => ".Farsi"
  "S01E06 Low Saxon", "6"                                => ".Low.Saxon"
  "Wrecked, Part 2 Farsi", "2x03"                        => ".Farsi"
  "connection.French-Canadian", "3x03"                   => ".French-Canadian"
  "let it be-EN", "let it be"                            => ".EN"
  "1x02.x264-lol-EN", "1x02.x264-lol"                    => ".EN"
  "1x02.en-fr", "1x02.en"                                => ".fr"
  "hl 2 Farsi Low Tide", "hl 2"                          => ".Farsi"
  "hl 2.Farsi (my own)", "hl 2"                          => ".Farsi (my own)"
}

// Folders, with all the marks that each gives, and those that it gives to a name with a language.
table MarkFolder | path: Str           | marks: Str | flags: Str {
  subs           | "Subs"              | ""         | ""
  language       | "Dutch"             | ".Dutch"   | ""
  language_subs  | "French Subs"       | ".French"  | ""
  tagged         | "subtitles (pt-BR)" | ".pt-BR"   | ""
  flag           | "Forced"            | ".Forced"  | ".Forced"
  both           | "eng.SDH"           | ".eng.SDH" | ".SDH"
  season         | "Season 1"          | ""         | ""
  other          | "Danish holiday"    | ""         | ""
}

type Nesting = List<MarkFolder> where it.size <= 4

test "every folder of marks above a subtitle gives them, outermost first" (
  nesting: Nesting,
  pick: u8,
) {
  folders = Set.of(nesting).keys()
  name = ["hl 2", "S01E02", "1x02/3"][pick % 3]
  own = if pick % 3 == 2 { "" } else { ["", ".cc", ".de", ".de.cc"][pick / 3 % 4] }

  path = folders.map(folder => "{folder.path}/").join("")
  given = folders.map(folder => if own.starts_with(".de") { folder.flags } else { folder.marks })
  expect_outcome("{path}{name}{own}.srt", ["hl 2.mkv"], "S01E02{given.join("")}{own}.srt")
}

test "a folder's mark isn't given twice" {
  expect_outcome("English/English Subs/Forced/2.forced.srt", ["2.mkv"], "S01E02.English.forced.srt")
}

test "a track's marks come after its folders'" {
  expect_outcome("French Subs/hl 2/3_forced.srt", ["hl 2.mkv"], "S01E02.French.forced.srt")
  expect_outcome("French/1x02/Subs/3_English.srt", ["hl 2.mkv"], "S01E02.English.srt")
}

test "the folders above a recording give nothing to the subtitles beside it" {
  expect_outcome("French/hl 2.srt", ["French/hl 2.mkv"], "S01E02.srt")
  expect_outcome("Forced/S01E02.srt", ["Forced/hl 2.mkv"], "S01E02.srt")
  expect_outcome("French/1x02/{each("S01E02", "3")}.srt", ["French/1x02/hl 2.mkv"], "S01E02.srt")
}

test "a language's own folder marks a subtitle that isn't named after the recording beside it" {
  expect_outcome("French/S01E02.srt", ["French/hl 2.mkv"], "S01E02.French.srt")
}

test "the folder that's being shelved gives no marks" {
  plan = make_plan(sample_guide(), Listing { name: "French", files: ["2.mkv", "Subs/2.srt"] })
  expect plan.moves().last()?.to == "Season 01/Harbour Lights - S01E02 - Low Tide.srt"
}
