import ./guide

fn place(series: Str, title: Str) -> Text {
  one_episode = guide.parse("Series: {series}\nSeason 1\n2 {title}")
  shelf_place(one_episode, Span { season: 1, first: 2 }, "MKV").path()
}

expect place("Show", "Low Tide") == "Season 01/Show - S01E02 - Low Tide.mkv"
expect place("Show", "") == "Season 01/Show - S01E02.mkv"
expect place(".hack//Sign", "Who: \"Me\"?...") == "Season 01/hack--Sign - S01E02 - Who - 'Me'.mkv"

test "long names are cut short, but never their numbers" {
  path = place("é".repeat(300), "ü".repeat(300))
  expect path.contains("é - S01E02 - ü") and split_path(path).1.size <= 184
}

test "whatever the title, the place is one visible file in the season's folder" (title: Text) {
  path = place("..", "x{title.replace("\n", " ")}")
  expect path.starts_with("Season 01/S01E02 - x") and path.count("/") == 1
}

expect File.at("a.b/c.d.MKV") == File { folder: "a.b", stem: "c.d", extension: "MKV" }
expect File.at("a.b/c") is none

// The plain way to build a name. Files on the shelf would be renamed if the two ever differed.
fn plain_stem(series: Str, label: Str, title: Str) -> Text {
  short_series = plain_portable(series).first_bytes(100)
  plain_portable(plain_portable("{short_series} - {label} - {title}").first_bytes(180))
}

fn plain_portable(text: Str) -> Text {
  var kept = text.replace(": ", " - ").replace("\"", "'")
  for part in ["/", "\\", "|", ":"] { kept = kept.replace(part, "-") }
  for part in ["*", "?", "<", ">", "\u{1b}"] { kept = kept.replace(part, "") }
  kept.trim_chars(ascii_set(" .-"))
}

const pieces: [Str] = [
  "a",
  "é",
  " ",
  ".",
  "-",
  ":",
  "/",
  "\\",
  "|",
  "\"",
  "*",
  "?",
  "<",
  ">",
  "\u{1b}",
  "S01E09",
  "a piece that soon makes a name long",
  "日本語日本語日本語日本語日本語日本語日本語日本語",
]

fn written(picks: [u8]) -> Text { picks.map(pick => pieces[pick % pieces.size]).join("") }

test "a name is the series, the label and the title, made portable and cut short" (
  series: List<u8>,
  title: List<u8>,
  span: Span,
) {
  numbers = if span.is_double { "{span.first}-{span.last()}" } else { "{span.first}" }
  episodes =
    guide.parse("Series: ?{written(series)}\nSeason {span.season}\n{numbers} ?{written(title)}")
  expect shelf_place(episodes, span, "mkv").stem
    == plain_stem(episodes.series, span.label(), episodes.episodes[0].title)
}

expect ["Specials", "season 01", "Season 100"].all(path => is_shelf_folder(path))
expect not ["Old", "Season 1", "Season 00", "Season 01/Raw"].any(path => is_shelf_folder(path))
