// The class levels, and whether a score is safely inside one.
import ./scales { Points }

// The levels go from lowest to highest. Each cut is the lowest whole score of the level above it.
pub data Levels { names: List<Text>, cuts: Cuts } where names.size == cuts.size + 1

pub type Cuts = List<Points>
  where every upper in 0..it.size {
    every lower in 0..upper { it[lower] < it[upper] }
  }

// Scores are whole, so a cut at 12 really divides the levels at 11.5, and 11 is as close as 12.
fn border(cut: Points) -> Points { cut - 0.5 }

// A score is in the level that's above just the cuts which it rounds up to.
pub spec fn Levels.is_level_of(self, level: Int, score: Points) -> Bool {
  0 <= level < @names.size and every index, cut in @cuts { (level > index) == (score + 0.5 >= cut) }
}

// Returns a position in `names`.
pub fn Levels.level_of(self, score: Points) -> Size {
  claim @is_level_of(result, score)

  @cuts.find_where(cut => score < border(cut)) else @cuts.size
}

// A close call holds the lowest and highest levels that are in play.
pub type Call = clear | too_close(lowest: Size, highest: Size) | unknown

// A call is too close exactly when a border is within the margin, and it then names the levels on
// both sides of each such border, and no others.
pub spec fn Levels.is_call_of(self, call: Call, score: Points, margin: Points?) -> Bool {
  reach = margin else return call == :unknown
  match call {
    :clear => every cut in @cuts { not (score - reach <= cut - 0.5 <= score + reach) }
    :too_close(lowest, highest) => lowest < highest < @names.size and every index, cut in @cuts {
      (lowest <= index < highest) == (score - reach <= cut - 0.5 <= score + reach)
    }
    :unknown => false
  }
}

// There's no margin if the version's standard error couldn't be measured.
pub fn Levels.call(self, score: Points, margin: Points?) -> Call {
  require (margin else 0) >= 0
  claim @is_call_of(result, score, margin)

  reach = margin else return :unknown
  first = @cuts.find_where(cut => is_near(score, cut, reach)) else return :clear
  :too_close(first, @level_of(score + reach))
}

fn is_near(score: Points, cut: Points, margin: Points) -> Bool {
  (score - border(cut)).abs() <= margin
}

// Whoever is told that their placement is clear would get the same one after any error that's
// within the margin.
pub proof fn clear_survives_error(levels: Levels, score: Points, margin: Points, other: Points) {
  require margin >= 0 and score - margin <= other <= score + margin
  claim if levels.call(score, margin) == :clear { levels.level_of(other) == levels.level_of(score) }
}

pub proof fn higher_never_places_lower(levels: Levels, lower: Points, higher: Points) {
  require lower <= higher
  claim levels.level_of(lower) <= levels.level_of(higher)
}
