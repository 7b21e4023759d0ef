// Reads the names of a whole folder together, favoring the scheme that explains the most of them.
import ./extras { is_clip_name }
import ./guide { Guide }
import ./readings { Context, Readings, read_name }
import ./seasons { season_of_folder }
import ./verdict { Scheme }

// Names with the same folder are neighbors.
pub data Name { folder: Text, stem: Text, is_subtitle: Bool = false }

// Returns the readings of each name, in the same order.
pub fn read_together(guide: Guide, names: [Name]) -> List<Readings> {
  // A sample or a trailer has no say in how the episodes around it are read.
  may_vote = names.map(name => not is_clip_name(guide, name.stem))
  var all = read_with_seasons(guide, names, may_vote)
  ballots =
    List.filled_by(all.size, at => if may_vote[at] { explaining_schemes(all[at]) } else { Set() })
  var votes = Map<(Text, Scheme), Int>()
  for at, name in names {
    for scheme in ballots[at] { votes.increment((name.folder, scheme)) }
  }

  for at, edit readings in all {
    if readings.is_contradictory() { continue }
    for edit reading in readings.all {
      for scheme in reading.schemes {
        if scheme == :title { continue }  // One title says nothing about another.
        own_vote = if ballots[at].has(scheme) { 1 } else { 0 }
        others = (votes.get((names[at].folder, scheme)) else 0) - own_vote
        reading.merit.neighbors = max(reading.merit.neighbors, others)
      }

      // Next to 01-01, the name 01-03 is a season and an episode. Next to 1899, 1900 isn't a year.
      if reading.doubt is :may_be_range | :may_be_year and reading.merit.neighbors > 0 {
        reading.doubt = none
      }

      // Among 105 and 106, the name 107 isn't a running number just because the guide stops short.
      if reading.merit.parts > 1 or reading.schemes[0].part() != :number { continue }
      for miss in readings.misses {
        if (votes.get((names[at].folder, miss.scheme)) else 0) > reading.merit.neighbors {
          reading.doubt = :unlike_neighbors(miss.span)
        }
      }
    }
  }

  all
}

// If "02 Salvage" shows that a folder counts from the start of season 3, so may its "03".
fn read_with_seasons(guide: Guide, names: [Name], may_vote: [Bool]) -> List<Readings> {
  var contexts = Map<Text, Context>()
  var all = List<Readings>()
  for at, name in names {
    edit context = contexts.get_or_insert_by(name.folder, () => Context {
      folder_season: season_of_folder(name.folder),
    })

    readings = read_name(guide, name.stem, Context {
      folder_season: context.folder_season,
      is_subtitle: name.is_subtitle,
    })

    for scheme in explaining_schemes(readings) {
      if may_vote[at] and scheme is :in_season(season) {
        _ = context.counted_seasons.push_unique(season)
      }
    }

    all.push(readings)
  }

  for at, name in names {
    edit context = contexts[name.folder]
    context.is_subtitle = name.is_subtitle
    if not context.counted_seasons.is_empty() { all[at] = read_name(guide, name.stem, context) }
  }

  all
}

// The schemes behind a name's best readings. A name that two schemes explain votes for both, so it
// tips nothing, and no name's vote depends on another's.
fn explaining_schemes(readings: Readings) -> Set<Scheme> {
  if readings.objection is not none or readings.is_contradictory() { return Set() }
  best = readings.all.max_by(reading => reading.merit) else return Set()
  leaders = readings.all.filter(reading => reading.merit == best.merit and reading.doubt is none)
  Set.of(leaders.flat_map(reading => reading.schemes))
}
