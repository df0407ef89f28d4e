// Places a version's takers in levels.
import ./exam { Sheet, Version }
import ./fraction { Fraction, nearest_root }
import ./levels { Call, Extreme, Levels }
import ./linking { Link }
import ./reliability { Reliability, error_variance_of }
import ./scales { Conversion, is_worth }
import ./stats { Hundredths, Points }

pub type StandardErrors = Hundredths where 0 < it <= 10, "has to be above 0, and at most 10"

// A margin is always in points. The criteria say how many of its version's standard errors that is.
pub data Criteria { levels_by_version: Map<Text, Levels>, standard_errors: StandardErrors }

pub fn Criteria.has_cuts(self, version: Version) -> Bool { @levels_by_version.has(version.name) }

pub data Placement { name: Text, score: Int, scaled: Points, level: Size, call: Call }

pub data Placements {
  cuts_from: Text,  // The version whose cut scores were used, and whose points these are.
  levels: Levels,
  margin: Points?,
  takers: List<Placement>,
}

// Whether a taker's level and call come from their own score, converted by this link to the scale
// of `base`.
pub spec fn Placement.is_of(
  self,
  sheet: Sheet,
  version: Version,
  link: Link,
  base: Version,
  levels: Levels,
  margin: Points?,
) -> Bool {
  is_beyond_paper = (@score == version.scored.size and @level != levels.names.size - 1)
    or (@score == 0 and @level != 0)
  @name == sheet.taker
    and @score == sheet.score
    and is_worth(@scaled, sheet.score, version, link, base)
    and levels.is_level_of(@level, @scaled)
    and levels.is_call_of(@call, @scaled, margin, is_beyond_paper)
}

// So many of this version's standard errors, stretched just as its scores are.
pub spec fn is_margin_of(
  margin: Points?,
  version: Version,
  base: Version,
  errors: StandardErrors,
) -> Bool {
  if error_variance_of(version) is some((numerator, denominator)) and numerator != 0 {
    (asked, scored) = (base.asked.size, version.scored.size)
    margin is some(points)
      and points.units == nearest_root(
        100 * numerator * (errors.units * asked) * (errors.units * asked),
        denominator * (100 * scored) * (100 * scored),
      )
  } else {
    margin is none
  }
}

// Whether these are the placements of all a version's takers, and of nobody else.
pub spec fn Placements.are_of(
  self,
  version: Version,
  link: Link,
  base: Version,
  errors: StandardErrors,
) -> Bool {
  is_margin_of(@margin, version, base, errors)
    and @takers.size == version.sheets.size
    and every taker, sheet in version.sheets {
      @takers[taker].is_of(sheet, version, link, base, @levels, @margin)
    }
}

// Uses the version's own cut scores, or else those of its scale's base. Returns none if neither
// has any.
pub fn place(
  versions: [Version],
  index: Size,
  to_base: Conversion,
  criteria: Criteria,
) -> Placements? {
  require index < versions.size and to_base.base < versions.size
  spec own_levels = criteria.levels_by_version.get(versions[index].name)
  spec base_levels = criteria.levels_by_version.get(versions[to_base.base].name)
  claim (result is none) == (own_levels is none and base_levels is none)
  claim if result is some(placed) {
    if own_levels is none {
      placed.cuts_from == versions[to_base.base].name
        and placed.levels == base_levels
        and placed.are_of(
          versions[index],
          to_base.link,
          versions[to_base.base],
          criteria.standard_errors,
        )
    } else {
      placed.cuts_from == versions[index].name
        and placed.levels == own_levels
        and placed.are_of(
          versions[index],
          Link.identity(),
          versions[index],
          criteria.standard_errors,
        )
    }
  }

  // Nobody is told that their placement is clear if an error within the margin would change it.
  claim if result is some(placed) {
    every taker in placed.takers {
      if taker.call == :clear {
        placed.margin is some(margin) and every other: Points {
          if taker.scaled - margin <= other <= taker.scaled + margin {
            placed.levels.is_level_of(taker.level, other)
          }
        }
      }
    }
  }

  // A perfect score is only clear in the highest level, and a 0 only in the lowest.
  claim if result is some(placed) {
    every taker in placed.takers {
      if taker.call == :clear {
        (taker.score < versions[index].scored.size or taker.level == placed.levels.names.size - 1)
          and (taker.score > 0 or taker.level == 0)
      }
    }
  }

  version = versions[index]
  conversion = if criteria.has_cuts(version) { Conversion.own_scale(index) } else { to_base }
  cuts_from = versions[conversion.base].name
  levels = try criteria.levels_by_version.get(cuts_from)
  margin = margin_of(version, versions[conversion.base], criteria.standard_errors)

  takers = version.sheets.map(sheet => {
    scaled = conversion.scaled(sheet.score, version, versions)
    level = levels.level_of(scaled)
    call = levels.call(scaled, margin, extreme_of(sheet.score, version))
    Placement { name: sheet.taker, score: sheet.score, scaled, level, call }
  })

  Placements { cuts_from, levels, margin, takers }
}

fn extreme_of(score: Int, version: Version) -> Extreme? {
  if score == version.scored.size { :perfect } else if score == 0 { :zero } else { none }
}

// No test is free of error. A standard error of 0 only means that too few sheets came in.
fn margin_of(version: Version, base: Version, errors: StandardErrors) -> Points? {
  claim is_margin_of(result, version, base, errors)

  variance = (try Reliability.of(version)).error_variance
  if variance.numerator == 0 { return none }
  stretch = Fraction(errors.units * base.asked.size, 100 * version.scored.size)
  variance.times_square_of(stretch).rounded_root<Points>()
}
