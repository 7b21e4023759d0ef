// Compares the ranking of readings with a model that's written from README.md and NOTES.md. The
// model looks up what each part of a name means, and calls none of the code.
import random
import ./guide { Guide }
import ./neighbors { Name, read_together }
import ./readings { Readings }

// Most numbers, dates and titles that the names use can mean two of these.
table Show      | season: Int | number: Int | running: Int | day: Int | month: Int | title: Str {
  arrival       | 1           | 1           | 1            | 4        | 3          | "Arrival"
  low_tide      | 1           | 2           | 2            | 17       | 4          | "Low Tide"
  storm         | 1           | 3           | 3            | 5        | 6          | "Storm"
  salvage       | 1           | 6           | 6            | 6        | 5          | "Salvage"
  storm_warning | 2           | 1           | 101          | 3        | 4          | "Storm Warning"
  high_tide     | 2           | 2           | 102          | 20       | 1          | "High Tide"
  homecoming    | 2           | 3           | 103          | 21       | 1          | "Homecoming"
  wrecked       | 2           | 4           | 104          | 22       | 1          | "Wrecked"
}

fn Show.label(self) -> Text { "S0{@season}E0{@number}" }

fn model_guide() -> Guide {
  lines = Show.all.map(show => {
    date = "2019-{show.month.zero_pad(2)}-{show.day.zero_pad(2)}"
    "Season {show.season}\n{show.number} #{show.running} {date} {show.title}"
  })

  guide.parse("Series: Harbour Lights\n{lines.join("\n")}") catch _ { panic("it's valid") }
}

type Numbering = missing | bare(Int) | spelled(Show)

// A date's first two numbers are its day and its month, in either order.
data Sample { folder: Text, numbering: Numbering, date: (Int, Int)?, title: Text }

const folders: List<Text> = ["a", "b", "Season 1", "Season 2"]

const numberings: List<Numbering> = [
  :missing,
  :bare(2),
  :bare(3),
  :bare(4),
  :bare(6),
  :bare(102),
  :bare(103),
  :bare(104),
  :bare(106),
  :bare(201),
  :spelled(:low_tide),
  :spelled(:storm_warning),
]

const dates: List<(Int, Int)?> = [none, (4, 3), (5, 6), (17, 4), (1, 20), (9, 9)]

const titles: List<Text> = ["", "Storm", "Tide", "Low Tide", "Homecoming", "Warning"]

fn Sample.stem(self) -> Text {
  number = match @numbering {
    :missing => ""
    :bare(n) => "{n}"
    :spelled(show) => show.label()
  }

  "hl {number} - {@title} - {@date.map(((a, b)) => "{a}.{b}.2019") else ""}"
}

fn Sample.season(self) -> Int? { (try @folder.strip_prefix("Season ")).to_int() }

type Way = spelled | running | packed | in_season(Int) | day_first | month_first | title

// What speaks for one episode.
data Case { show: Show, by_number: List<Way>, by_date: List<Way>, by_title: Bool }

fn Case.ways(self) -> List<Way> {
  @by_number + @by_date + if @by_title { [Way.title] } else { [] }
}

fn Case.parts(self) -> List<Bool> {
  [not @by_number.is_empty(), not @by_date.is_empty(), @by_title]
}

// `counted` are the seasons that the neighbors count from.
fn Sample.cases(self, counted: [Int]) -> List<Case> {
  var cases = Show.all.map(show => Case {
    show,
    by_number: [],
    by_date: [],
    by_title: not @title.is_empty() and show.title.contains(@title),
  })

  for edit case in cases {
    show = case.show
    if @date == (show.day, show.month) { case.by_date.push(:day_first) }
    if @date == (show.month, show.day) { case.by_date.push(:month_first) }
    if @numbering == :spelled(show) { case.by_number.push(:spelled) }
    if @numbering == :bare(show.running) { case.by_number.push(:running) }
    if @numbering == :bare(100 * show.season + show.number) { case.by_number.push(:packed) }

    is_pointed_to = case.by_number.is_empty() and not case.ways().is_empty()
    is_counted = is_pointed_to or @season() == show.season or counted.has(show.season)
    if is_counted and @numbering == :bare(show.number) {
      case.by_number.push(:in_season(show.season))
    }
  }

  cases.filter(case => not case.ways().is_empty())
}

// A bare number or a title isn't enough to leave the folder's season.
fn Sample.is_too_far(self, case: Case) -> Bool {
  is_weak = case.ways() == [:title] or (case.ways() == case.by_number and @numbering is :bare(_))
  is_weak and @season() is some(season) and season != case.show.season
}

fn Sample.agreement(self, case: Case) -> Int {
  if @is_too_far(case) and not case.by_title { 0 } else { case.parts().count(part => part) }
}

fn Sample.contradicts_itself(self, cases: [Case]) -> Bool {
  leaders = best_of(cases, case => [@agreement(case)])
  leaders.any(case => case.parts() != leaders[0].parts())
}

// In README.md's order. `others` has the ways that explain each other name in the folder.
fn Sample.score(self, cases: [Case], case: Case, others: [List<Way>]) -> List<Int> {
  if @contradicts_itself(cases) { return [@agreement(case)] }
  [
    @agreement(case),
    Int(@season() == case.show.season),
    following(case, others),
    Int(case.by_title) + Int(case.by_title and case.show.title == @title),
  ]
}

fn following(case: Case, others: [List<Way>]) -> Int {
  (case.by_number + case.by_date).map(way => others.count(ways => ways.has(way))).max() else 0
}

fn best_of(cases: [Case], score: fn(Case) -> List<Int>) -> List<Case> {
  cases.filter(case => cases.all(other => score(other) <= score(case)))
}

fn Sample.explaining_ways(self, counted: [Int]) -> List<Way> {
  cases = @cases(counted)
  if @contradicts_itself(cases) { return [] }
  leaders = best_of(cases, case => @score(cases, case, []))
  leaders.filter(case => not @is_too_far(case)).flat_map(case => case.ways())
}

// Whether more neighbors use a scheme in which the number is an episode that the guide lacks.
fn Sample.is_unlike(self, case: Case, others: [List<Way>]) -> Bool {
  :bare(n) = @numbering else return false
  if case.ways() != case.by_number { return false }
  meanings = [(Way.packed, n / 100, n % 100), (Way.in_season(1), 1, n), (Way.in_season(2), 2, n)]
  meanings.any(((way, season, number)) => {
    season > 0
      and not Show.all.any(show => show.season == season and show.number == number)
      and others.count(ways => ways.has(way)) > following(case, others)
  })
}

// A reading, how many of the others are better, and how many neighbors it's shown to be like.
data Place { episode: Text, behind: Int, like: Int }

// `choice` is the reading that's acted on.
data Ranking { places: Set<Place>, choice: Text? }

fn model_ranking(samples: [Sample], at: Size) -> Ranking {
  sample = samples[at]
  together = samples.filter(other => other.folder == sample.folder)
  counted = [1, 2].filter(
    season => together.any(other => other.explaining_ways([]).has(:in_season(season)))
  )

  var others = List<List<Way>>()
  for other_at, other in samples {
    if other_at != at and other.folder == sample.folder {
      others.push(other.explaining_ways(counted))
    }
  }

  cases = sample.cases(counted)
  scores = cases.map(case => sample.score(cases, case, others))
  places = List.filled_by(cases.size, i => Place {
    episode: cases[i].show.label(),
    behind: scores.count(score => score > scores[i]),
    like: if sample.contradicts_itself(cases) { 0 } else { following(cases[i], others) },
  })

  leaders = best_of(cases, case => sample.score(cases, case, others))
  is_sure = leaders is [only] and not sample.is_too_far(only) and not sample.is_unlike(only, others)
  Ranking { places: Set.of(places), choice: if is_sure { leaders[0].show.label() } else { none } }
}

fn real_ranking(readings: Readings) -> Ranking {
  places = readings.all.map(reading => Place {
    episode: reading.span.label(),
    behind: readings.all.count(other => other.merit > reading.merit),
    like: reading.merit.neighbors,
  })

  Ranking {
    places: Set.of(places),
    choice: if readings.verdict() is :sure(span) { span.label() } else { none },
  }
}

fn expect_agreement(episodes: Guide, samples: [Sample]) {
  names = samples.map(sample => Name { folder: sample.folder, stem: sample.stem() })
  for at, readings in read_together(episodes, names) {
    expect (names, at, real_ranking(readings)) == (names, at, model_ranking(samples, at))
  }
}

test "every mix of a number, a date and a title is ranked as the model ranks it" {
  episodes = model_guide()
  folder = each("a", "Season 1", "Season 2")
  for numbering in numberings {
    for date in dates {
      for title in titles {
        expect_agreement(episodes, [Sample { folder, numbering, date, title }])
      }
    }
  }
}

// Most names get no date and no title, since those would leave nothing for the neighbors to settle.
fn draw_sample(edit rng: random.Rng, folder: Str) -> Sample {
  Sample {
    folder: if rng.below(5) == 0 { folders[rng.below(folders.size)] } else { folder },
    numbering: if rng.below(4) == 0 { :missing } else { numberings[rng.below(numberings.size)] },
    date: if rng.below(3) == 0 { dates[rng.below(dates.size)] } else { none },
    title: if rng.below(3) == 0 { titles[rng.below(titles.size)] } else { "" },
  }
}

test "whole folders are ranked as the model ranks them" (seed: u64) {
  episodes = model_guide()
  var rng = random.new(seed)
  for folder in folders {
    for size in 2..=6 {
      expect_agreement(episodes, List.filled_by(size, _ => draw_sample(edit rng, folder)))
    }
  }
}
