// The technical words, which recorders, encoders and people add to a name without saying anything
// about its episode, and the words for a part. All are in lower case, and spelled without their
// punctuation, so "dtshdma" is DTS-HD.MA.
import ./marked { episode_words, season_words, special_words }

// What a word does to the reading of a name.
type Effect =
  // It needs no explanation, so it makes no name doubtful, and a subtitle doesn't keep it as a
  // mark.
  | noise
  // Though it's noise, a subtitle does keep it.
  | may_be_mark
  // These are taken out before a name is read. A sound format takes its layout along, as in DD5.1,
  // and a channel its number.
  | sound
  | source_or_picture
  | channel
  // It shows that a 5.1 or a -GRP after it is technical too, and so is a WEB before it.
  | codec
  // It begins a codec's name that's cut into two tokens, as x264 is.
  | codec_letter
  // A number after it counts something other than episodes.
  | counter
  // With a number, as in 25fps, it's no mark.
  | unit

// Each word is in just one row, which gives all of its effects. A new word goes in the first row of
// its kind. The kind's other rows have the words that do more or less than that.
const rows: [([Effect], Str)] = [
  // Sound formats
  ([:sound, :noise], "aac atmos dd ddp dts flac"),
  ([:sound], "aaclc ac3 dolby dolbydigital dtshd dtshdma eac3 heaac lpcm mono mp2 mp3 opus pcm"),
  ([:sound], "stereo truehd vorbis"),

  // Sources, and words for the picture
  ([:source_or_picture, :noise], "amzn bd bdrip bluray brrip dvb dvd dvdrip hdtv nf pdtv remux"),
  ([:source_or_picture, :noise], "sdtv vhs web webdl webrip"),
  ([:source_or_picture], "4k av1 hdr10 hdrip hi10p main10 mpeg2 mpeg4 tvrip vc1 vhsrip vp9"),
  ([:noise], "fhd hd hdr hq sd uhd"),

  // Codecs
  ([:codec, :noise], "avc divx hevc xvid"),
  ([:codec], "264 265 h264 h265 x264 x265"),
  ([:codec_letter, :counter, :noise], "h x"),

  // Channels
  ([:channel, :noise], "bbc itv"),
  ([:channel, :counter, :noise], "channel"),
  ([:noise], "abc ard cbc cbs fox hbo nbc pbs zdf"),

  // Things that are counted
  ([:counter, :noise], "cd disc disk"),
  ([:counter, :noise, :may_be_mark], "copy"),
  ([:counter], "of"),

  // Units
  ([:unit], "bit fps kbps"),

  // Pieces of longer words, as AC3, Blu-ray and WEB-DL have
  ([:noise], "ac blu dl eac ray rip"),

  // Anything else
  ([:noise], "am capture dvr no nr number pm proper pvr rec recorded recording repack repeat"),
  ([:noise], "rerun show tape taped tv vcr video"),
  ([:noise, :may_be_mark], "edit edited final fixed full new sp"),
]

fn words_with(effect: Effect) -> List<Str> {
  rows.filter(((effects, _)) => effects.has(effect)).flat_map(((_, words)) => words.words().list())
}

const noise: Set<Text> = Set.of(words_with(:noise).map(word => copy word))

pub const possible_marks: [Str] = words_with(:may_be_mark)
pub const sounds: [Str] = words_with(:sound)
pub const sources_and_pictures: [Str] = words_with(:source_or_picture)
pub const channels: [Str] = words_with(:channel)
pub const codecs: [Str] = words_with(:codec)
pub const codec_letters: [Str] = words_with(:codec_letter)
pub const counter_words: [Str] = words_with(:counter) + one_part_words
pub const units: [Str] = words_with(:unit)

// The words for an episode, a season and a special need no explanation either.
pub fn is_noise(word: Str) -> Bool {
  noise.has(word) or episode_words.has(word) or season_words.has(word) or special_words.has(word)
}

// In a track's name only this one is a part's, since the pt of "pt 2" is likelier to be Portuguese.
pub const full_part_word: Str = "part"

pub const one_part_words: [Str] = [full_part_word, "pt"]

// A title may also have the plural, as in "Parts 1 and 2".
pub const part_words: [Str] = one_part_words + ["parts"]

test "no word is in two rows" {
  words = rows.flat_map(((_, row)) => row.words().list())
  expect words.filter(word => words.count(other => other == word) > 1) == []
}
