// These tests add what a recorder or an encoder says to a name, in a series whose titles, numbers
// and dates all of that could be taken for.
import ./guide { Guide }
import ./readings { Context, read_name }
import ./samples { outcomes }

fn lookalike_guide() -> Guide {
  text = """
    Series: Harbour Lights
    Season 1
    1 Wrecked Part 1
    2 Wrecked Part 2
    3 Wrecked Part 3
    4 Wrecked Part 4
    5 The Web
    6 2019-03-11 Low Tide
    7 Dark
    8 Rip Tide
    9 Chapter 9
    10 Chapter 10
    11 The Channel
    12 Ray
    13 The One
    14 The DVD
    15 Opus
    16 Harbour Lights Out
    Season 2
    1 Bit Players
    2 Tangled Web
    3 Channel 4 News
    4 3 Men and a Boat
    5 Across the Channel Part 1
    6 Across the Channel Part 2
    7 Web 2.0
    8 Two Brothers
    9 Tangled
    10 Mono Part 2
    Season 5
    1 2010-01-05 Salvage
    """
  guide.parse(text) catch _ { panic("it's valid") }
}

const remarks: [Str] = [
  "AAC2.0", "AAC 2.0", "DD5.1", "DD+ 5.1", "DDP5.1.Atmos", "AC3", "AC-3", "EAC3.5.1", "MP3",
  "DTS.5.1", "DTS-HD.MA.5.1", "TrueHD.7.1.4", "Dolby Digital 2.0", "Opus 2.0", "FLAC 2", "Stereo",
  "2ch", "5.1ch", "BluRay.5.1", "DTS.5.1.10-bit", "WEB-DL", "web-dl", "WebRip", "WEB", "Blu-ray",
  "BluRay", "DVD", "DVD Rip", "DVD9", "HDTV", "10-bit", "10bit", "10.Bit", "8 bit", "Hi10P",
  "HDR10", "AV1", "MPEG-2", "4K", "BBC 2", "BBC2", "BBC1HD", "BBC One", "ITV 3", "ITV+1",
  "Channel 4", "Channel 4 +1", "Channel.4", "Channel 10",
]

// Each has a place for a remark, which goes where the _ is.
const names: [Str] = [
  "hl_",
  "hl_.720p",
  "hl S01E01_",
  "hl S01E09_.x265",
  "hl 1x09_",
  "hl 7_",
  "hl_ - 7",
  "hl_ 1x07",
  "hl S01E01 Wrecked Part 1_",
  "hl S01E03E04 Wrecked Parts 3 and 4_",
  "Wrecked_",
  "Wrecked Part 1_",
  "Wrecked Part 2_",
  "Wrecked Part 3_",
  "Chapter 9_",
  "hl S01E06 Low Tide_",
  "Tide_",
  "Dark_",
  "Salvage_",
  "The Web_",
  "hl_ - The Web",
  "hl_ - Harbour Lights Out",
  "hl 11 March_",
  "hl_ - 11.03.19",
  "hl 2023-06-01_",
  "holiday 7_",
  "Salvage.x264_-GRP",
]

test "a name is read as it is without its sound format, source, bit depth or channel" {
  episodes = lookalike_guide()
  gap = each(" ", ".", " - ")
  context = Context { is_subtitle: each(false, true) }
  for name in names {
    plain = read_name(episodes, name.replace("_", ""), context)
    for remark in remarks {
      stem = name.replace("_", "{gap}{remark}")
      found = read_name(episodes, stem, context)
      expect (stem, found.all, found.objection) == (stem, plain.all, plain.objection)
    }
  }
}

test "a remark doesn't part a subtitle from its recording, or make a track an episode" {
  episodes = lookalike_guide()
  others: List<Text> = ["S01E09/S01E09.mkv", "1x01.mkv", "1x02.mkv", "1x05.mkv", "1x10.mkv"]
  pattern = each("S01E09.R.en", "S01E09.R.en.Players", "Subs/2 English R", "Subs/English R")
  for remark in remarks {
    path = "S01E09/{pattern.replace("R", remark)}.srt"
    expect (path, outcomes([path] + others, episodes)[0].cut('.').0) == (path, "S01E09")
  }
}

fn read_as(stem: Text) -> Text { outcomes(["{stem}.mkv"], lookalike_guide())[0] }

test read_as {
  // Titles that have such words
  "The Web"                      => "S01E05"
  "hl Web"                       => "S01E05"
  "THE WEB"                      => "S01E05"
  "hl.the.web.x264"              => "S01E05"
  "hl Web HDTV"                  => "S01E05"
  "hl S01E07 The Web"            => "tie"
  "hl The DVD"                   => "S01E14"
  "Opus"                         => "S01E15"
  "Mono 2"                       => "S02E10"
  "Low Tide & Web"               => "S01E05-E06"
  "The Channel"                  => "S01E11"
  "Tangled.Web.x264"             => "S02E02"
  "Channel 4 News"               => "S02E03"
  "Across the Channel 2"         => "S02E06"
  "Web 2.0"                      => "S02E07"

  // Titles and numbers that only touch them
  "Tangled.WEB-DL"               => "S02E09"
  "BBC 3 Men and a Boat"         => "S02E04"
  "BBC Two Brothers"             => "S02E08"
  "hl BBC 1x02"                  => "S01E02"
  "hl BBC 5 January 2010"        => "S05E01"
  "hl BBC2 March 11"             => "S01E06"
  "hl BBC 9:10"                  => "no_reading"
  "hl BBC 2.1"                   => "no_reading"
  "hl AAC 1-2"                   => "no_reading"
  "hl 5.1 AAC"                   => "S05E01"
  "Dark BBC Scotland"            => "S01E07"

  // Episode 10, against a title or a piece of one
  "hl 10 Bit Players"            => "tie"
  "hl S01E10 Bit"                => "tie"
  "hl Episode 10 Bit"            => "tie"

  // Words and numbers that only their place shows to be technical
  "hl.s01e06.low.tide.web"       => "S01E06"
  "hl.s01e07.720p.web"           => "S01E07"
  "hl.s01e07.web.h264-grp"       => "S01E07"
  "Wrecked Part 2 [5.1]"         => "S01E02"
  "hl.S01E01.Wrecked.Part.1.2.0" => "S01E01"
  "Dark.1080p.5.1"               => "S01E07"
}
