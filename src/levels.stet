// The class levels, and whether a score is safely inside one.
import ./stats { Points }

// The levels go from lowest to highest. Each cut is the lowest whole score of the level above it.
pub data Levels { names: List<Text>, cuts: Cuts } where names.size == cuts.size + 1

pub type Cuts = List<Points>
  where every upper in 0..it.size {
    every lower in 0..upper { it[lower] < it[upper] }
  }

// Scores are whole, so a cut at 12 really divides the levels at 11.5, and 11 is as close as 12.
fn border(cut: Points) -> Points { cut - 0.5 }

// A score is in the level that's above just the cuts which it rounds up to.
pub spec fn Levels.is_level_of(self, level: Int, score: Points) -> Bool {
  0 <= level < @names.size and every index, cut in @cuts { (level > index) == (score + 0.5 >= cut) }
}

// Returns a position in `names`.
pub fn Levels.level_of(self, score: Points) -> Size {
  claim @is_level_of(result, score)

  @cuts.find_where(cut => score < border(cut)) else @cuts.size
}

// A close call holds the lowest and highest levels that are in play.
pub type Call = clear | too_close(lowest: Size, highest: Size) | unknown(Cause)

// Why a placement can't be judged.
pub type Cause =
  | no_standard_error  // The version's sheets gave none, so there's no margin.
  | beyond_paper       // The taker may belong in a level that their paper can't reach.

// A paper can't tell how much better a perfect scorer is, or how much worse someone who scored 0.
pub type Extreme = zero | perfect

// A call is too close exactly when a border is within the margin, and it then names the levels on
// both sides of each such border, and no others.
pub spec fn Levels.is_call_of(
  self,
  call: Call,
  score: Points,
  margin: Points?,
  is_beyond_paper: Bool,
) -> Bool {
  reach = margin else return call == :unknown(:no_standard_error)
  is_safe = every cut in @cuts { not (score - reach <= cut - 0.5 <= score + reach) }
  match call {
    :clear => is_safe and not is_beyond_paper
    :too_close(lowest, highest) => lowest < highest < @names.size and every index, cut in @cuts {
      (lowest <= index < highest) == (score - reach <= cut - 0.5 <= score + reach)
    }
    :unknown(cause) => cause == :beyond_paper and is_safe and is_beyond_paper
  }
}

// `extreme` is none for any score between 0 and a perfect one.
pub fn Levels.call(self, score: Points, margin: Points?, extreme: Extreme?) -> Call {
  require (margin else 0) >= 0
  spec is_beyond_paper = (extreme == :perfect and not @is_level_of(@names.size - 1, score))
    or (extreme == :zero and not @is_level_of(0, score))
  claim @is_call_of(result, score, margin, is_beyond_paper)

  reach = margin else return :unknown(:no_standard_error)
  if @cuts.find_where(cut => is_near(score, cut, reach)) is some(first) {
    return :too_close(first, @level_of(score + reach))
  }

  match extreme {
    some(:perfect) if @level_of(score) < @cuts.size => :unknown(:beyond_paper)
    some(:zero) if @level_of(score) > 0 => :unknown(:beyond_paper)
    else => :clear
  }
}

fn is_near(score: Points, cut: Points, margin: Points) -> Bool {
  (score - border(cut)).abs() <= margin
}

// Whoever is told that their placement is clear would get the same one after any error that's
// within the margin.
pub proof fn clear_survives_error(
  levels: Levels,
  score: Points,
  margin: Points,
  extreme: Extreme?,
  other: Points,
) {
  require margin >= 0 and score - margin <= other <= score + margin
  claim if levels.call(score, margin, extreme) == :clear {
    levels.level_of(other) == levels.level_of(score)
  }
}

pub proof fn higher_never_places_lower(levels: Levels, lower: Points, higher: Points) {
  require lower <= higher
  claim levels.level_of(lower) <= levels.level_of(higher)
}
