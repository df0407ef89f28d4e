// Places a version's takers in levels.
import ./exam { Version }
import ./levels { Call, Levels }
import ./reliability { Reliability }
import ./scales { Conversion, Points }
import ./stats { Hundredths }

pub type StandardErrors = Hundredths where 0 < it <= 10, "has to be above 0, and at most 10"

pub data Criteria { levels_by_version: Map<Text, Levels>, margin: StandardErrors }

pub data Placement { name: Text, score: Int, scaled: Points, level: Size, call: Call }

pub data Placements {
  cuts_from: Text,  // The version whose cut scores were used, and whose points these are.
  levels: Levels,
  margin: Points?,
  takers: List<Placement>,
}

// Moves the versions that have cut scores to the front, so that they become their scales' bases.
pub fn Criteria.bases_first(self, edit versions: List<Version>) {
  versions.sort_by(version => not @levels_by_version.has(version.name))
}

// Uses the version's own cut scores, or else those of its scale's base. Returns none if neither
// has any.
pub fn place(
  versions: [Version],
  index: Size,
  to_base: Conversion,
  criteria: Criteria,
) -> Placements? {
  claim if result is some(placed) { placed.takers.size == versions[index].sheets.size }
  claim if result is some(placed) {
    placed.cuts_from == versions[index].name or placed.cuts_from == versions[to_base.base].name
  }

  claim if result is some(placed) {
    criteria.levels_by_version.get(placed.cuts_from) == placed.levels
  }

  version = versions[index]
  has_own_cuts = criteria.levels_by_version.has(version.name)
  conversion = if has_own_cuts { Conversion.own_scale(index) } else { to_base }
  cuts_from = versions[conversion.base].name
  levels = try criteria.levels_by_version.get(cuts_from)
  margin = margin_of(version, conversion, criteria.margin)

  takers = version.sheets.map(sheet => {
    scaled = conversion.scaled(sheet.score)
    Placement {
      name: sheet.taker,
      score: sheet.score,
      scaled,
      level: levels.level_of(scaled),
      call: levels.call(scaled, margin),
    }
  })

  Placements { cuts_from, levels, margin, takers }
}

// No test is free of error. A standard error of 0 only means that too few sheets came in.
fn margin_of(version: Version, conversion: Conversion, errors: StandardErrors) -> Points? {
  measured = try Reliability.of(version)
  if measured.standard_error == 0.0 { return none }
  conversion.scaled_gap(F64(errors) * measured.standard_error)
}
