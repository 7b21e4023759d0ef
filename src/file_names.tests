import ./guide

fn place(series: Str, title: Str) -> Text {
  one_episode = guide.parse("Series: {series}\nSeason 1\n2 {title}")
  shelf_place(one_episode, Span { season: 1, first: 2 }, "MKV").path()
}

expect place("Show", "Low Tide") == "Season 01/Show - S01E02 - Low Tide.mkv"
expect place("Show", "") == "Season 01/Show - S01E02.mkv"
expect place(".hack//Sign", "Who: \"Me\"?...") == "Season 01/hack--Sign - S01E02 - Who - 'Me'.mkv"

test "long names are cut short, but never their numbers" {
  path = place("é".repeat(300), "ü".repeat(300))
  expect path.contains("é - S01E02 - ü") and split_path(path).1.size <= 184
}

test "whatever the title, the place is one visible file in the season's folder" (title: Text) {
  path = place("..", "x{title.replace("\n", " ")}")
  expect path.starts_with("Season 01/S01E02 - x") and path.count("/") == 1
}

expect File.at("a.b/c.d.MKV") == File { folder: "a.b", stem: "c.d", extension: "MKV" }
expect File.at("a.b/c") is none
