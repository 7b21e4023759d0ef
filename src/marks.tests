// The marks that are found even if the whole name counts as telling the episode. subtitles.tests
// tries what comes after that part.
fn marks_for(stem: Str, title: Str = "Low Tide") -> Text {
  marks_in(stem, ["Harbour Lights", "hl", title], told: stem.size)
}

test "marks keep their spelling and their order" {
  marks =
    each("", ".en", ".ENG.forced", ".pt-BR", ".zh_Hans.sdh", ".es-419", ".Français", ".tlh.cc")
  stem = each("1x02", "Harbour.Lights.Low.Tide", "hl 102 720p.x264-GRP", "2019-03-11.HDTV", "tide")
  expect marks_for(stem + marks) == marks
}

test "marks are found wherever they are" {
  expect marks_for(each("en_1x02", "1x02 [en]", "1x02-en", "1x02.en.Low Tide", "1x02 en 720p"))
    == ".en"
  expect marks_for("1x02 (Klingon) (forced)") == ".Klingon.forced"
}

test "a title's words aren't marks, unless they come again" {
  expect marks_for("let.it.be", "Let It Be") == ""
  expect marks_for(each("let.it.be.it", "2x04.it", "let_it_be_it"), "Let It Be") == ".it"
  expect marks_for("the.french.connection.en", "The French Connection") == ".en"
  expect marks_for("connection.french", "The French Connection") == ".french"
}

expect is_only_marks(".en-GB.forced") and is_only_marks("") and not is_only_marks(" Warning.en")

test "any name has some marks or none" (stem: Text, told: u8) {
  _ = marks_for(stem)
  _ = marks_in(stem, told: told % 8)
}
