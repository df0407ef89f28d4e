// Sorts the versions into scales. A scale counts in the points of its first version, its base, out
// of all the questions that it asks.
import ./exam { Version }
import ./fraction { Fraction, is_nearest }
import ./linking { Link, Policy, are_balanced, have_same_lead, share_enough }
import ./stats { Points }

// Two versions are on one scale if they have the same base, which is a position in their list.
pub data Conversion { base: Size, link: Link }

pub fn Conversion.own_scale(index: Size) -> Conversion {
  Conversion { base: index, link: Link.identity() }
}

// Whether these points are a score's share of its version, shifted by a link, out of all the
// questions that the base asks.
pub spec fn is_worth(scaled: Points, score: Int, from: Version, link: Link, base: Version) -> Bool {
  (length, shift) = (from.scored.size, link.shift)
  is_nearest(
    scaled.units,
    10 * base.asked.size * (score * shift.denominator + shift.numerator * length),
    length * shift.denominator,
  )
}

// This makes up for the base's dropped questions, so that its cut scores can stay as they're
// written.
pub fn Conversion.scaled(self, score: Int, from: Version, versions: [Version]) -> Points {
  require @base < versions.size
  claim is_worth(result, score, from, @link, versions[@base])

  share = @link.convert(Fraction(score, from.scored.size))
  share.times(versions[@base].asked.size).rounded<Points>()
}

// If two groups have the same lead, converting between their versions changes no percentage.
pub proof fn same_lead_keeps_shares(
  from: Version,
  base: Version,
  policy: Policy,
  score: Int,
  scaled: Points,
) {
  require have_same_lead(from, base)
  claim if linking.compare(from, base, policy) returns comparison and comparison is :linked(link) {
    link.shift.numerator == 0
      and if is_worth(scaled, score, from, link, base) {
        is_nearest(scaled.units, 10 * base.asked.size * score, from.scored.size)
      }
  }
}

// A pair is always compared as the report does it, from the later version to the earlier.
fn can_link(versions: [Version], a: Size, b: Size, policy: Policy) -> Bool {
  require a < versions.size and b < versions.size
  claim result == are_linked(versions, a, b, policy)

  linking.compare(versions[max(a, b)], versions[min(a, b)], policy) is :linked(_)
}

spec fn are_linked(versions: [Version], a: Int, b: Int, policy: Policy) -> Bool {
  opaque
  0 <= min(a, b)
    and max(a, b) < versions.size
    and linking.compare(versions[max(a, b)], versions[min(a, b)], policy) returns _
    and linking.compare(versions[max(a, b)], versions[min(a, b)], policy) is :linked(_)
}

spec fn are_all_linked(versions: [Version], placed: [Conversion], policy: Policy) -> Bool {
  every later in 0..placed.size {
    every earlier in 0..later {
      if placed[earlier].base == placed[later].base { are_linked(versions, later, earlier, policy) }
    }
  }
}

// Whether a version only passed over scales where it can't be linked to the base, or to an earlier
// member that has no cut scores. Every version with cut scores counts as offering a scale.
spec fn had_first_pick(
  index: Int,
  versions: [Version],
  has_cuts: [Bool],
  placed: [Conversion],
  policy: Policy,
) -> Bool {
  0 <= index < placed.size == has_cuts.size and every base in 0..min(placed[index].base, index) {
    if has_cuts[base] or placed[base].base == base {
      any member in 0..index {
        (member == base or (not has_cuts[member] and placed[member].base == base))
          and not are_linked(versions, index, member, policy)
      }
    }
  }
}

// Whether a version only passed over scales with a member that it can't be linked to, unless one
// without cut scores needs its own.
spec fn had_last_pick(
  index: Int,
  versions: [Version],
  has_cuts: [Bool],
  placed: [Conversion],
  policy: Policy,
) -> Bool {
  0 <= index < placed.size == has_cuts.size and every base in 0..min(placed[index].base, index) {
    if placed[base].base == base {
      any member in 0..placed.size {
        (placed[member].base == base and not are_linked(versions, index, member, policy))
          or (placed[member].base == index and not has_cuts[member])
      }
    }
  }
}

// Whether the versions with cut scores all come before those without.
pub spec fn are_cuts_first(has_cuts: [Bool]) -> Bool {
  every later in 0..has_cuts.size {
    every earlier in 0..later { has_cuts[earlier] or not has_cuts[later] }
  }
}

// Every version starts on its own scale. Those without cut scores join the first earlier scale that
// they can, and only then do those with cut scores that are still alone, since they don't need one.
pub fn assign(versions: [Version], has_cuts: [Bool], policy: Policy) -> List<Conversion> {
  require has_cuts.size == versions.size
  proved require are_cuts_first(has_cuts)
  claim result.size == versions.size
  claim every index, conversion in result {
    conversion.base <= index and result[conversion.base].base == conversion.base
  }

  claim are_all_linked(versions, result, policy)

  // Versions with too few shared questions are never on one scale, even by way of a third.
  claim every later in 0..versions.size {
    every earlier in 0..later {
      if result[earlier].base == result[later].base {
        share_enough(versions[later], versions[earlier], policy)
      }
    }
  }

  // Nor are two whose shared questions are over 20 points easier or harder than either version.
  claim every later in 0..versions.size {
    every earlier in 0..later {
      if result[earlier].base == result[later].base {
        are_balanced(versions[later], versions[earlier])
      }
    }
  }

  // Each version is converted by its own link to its base, and a base's scores stay as they are.
  claim every index, conversion in result {
    if conversion.base == index {
      identical(conversion.link, Link.identity())
    } else {
      identical(
        linking.compare(versions[index], versions[conversion.base], policy),
        :linked(conversion.link),
      )
    }
  }

  // A version with cut scores never keeps one that has none off another's scale.
  claim every index in 0..versions.size {
    if has_cuts[index] {
      had_last_pick(index, versions, has_cuts, result, policy)
    } else {
      had_first_pick(index, versions, has_cuts, result, policy)
    }
  }

  // Each pass keeps every scale linked throughout, and settles the picks of its own versions.
  var conversions = List.filled_by(versions.size, index => Conversion.own_scale(index))
  for index in 0..versions.size {
    // A version only joins a scale whose members can all be linked to it.
    invariant are_all_linked(versions, conversions, policy)
    invariant every other, conversion in conversions {
      conversion.base <= other and if other >= index or has_cuts[other] { conversion.base == other }
    }

    invariant every done in 0..index {
      has_cuts[done] or had_first_pick(done, versions, has_cuts, conversions, policy)
    }

    if has_cuts[index] { continue }
    conversions[index] = first_open_scale(versions, conversions, index, policy) else continue
  }

  for index in 0..versions.size {
    invariant are_all_linked(versions, conversions, policy)
    invariant every other, conversion in conversions {
      conversion.base <= other
        and if has_cuts[other] and other >= index { conversion.base == other }
    }

    invariant every other in 0..versions.size {
      has_cuts[other] or had_first_pick(other, versions, has_cuts, conversions, policy)
    }

    // This pass settles the picks of the versions with cut scores.
    invariant every done in 0..index {
      not has_cuts[done] or had_last_pick(done, versions, has_cuts, conversions, policy)
    }

    is_alone = not conversions[index + 1..].any(later => later.base == index)
    if not has_cuts[index] or not is_alone { continue }
    conversions[index] = first_open_scale(versions, conversions, index, policy) else continue
  }

  conversions
}

// Looks for a scale with an earlier base, whose versions can all be linked to the newcomer.
fn first_open_scale(
  versions: [Version],
  placed: [Conversion],
  newcomer: Size,
  policy: Policy,
) -> Conversion? {
  require newcomer < versions.size == placed.size
  claim if result is some(found) {
    found.base < newcomer
      and placed[found.base].base == found.base
      and identical(
        linking.compare(versions[newcomer], versions[found.base], policy),
        :linked(found.link),
      )
      and every member in 0..placed.size {
        if placed[member].base == found.base { are_linked(versions, newcomer, member, policy) }
      }
  }

  claim every base in 0..(result?.base else newcomer) {
    if placed[base].base == base {
      any member in 0..placed.size {
        placed[member].base == base and not are_linked(versions, newcomer, member, policy)
      }
    }
  }

  for base in 0..newcomer {
    if placed[base].base != base { continue }
    :linked(link) = linking.compare(versions[newcomer], versions[base], policy) else continue
    if fits_members(versions, placed, base, newcomer, policy) { return Conversion { base, link } }
  }

  none
}

// Whether the newcomer can be linked to each version that has joined a base.
fn fits_members(
  versions: [Version],
  placed: [Conversion],
  base: Size,
  newcomer: Size,
  policy: Policy,
) -> Bool {
  require newcomer < versions.size == placed.size
  claim result == every member in 0..placed.size {
    member == base or placed[member].base != base or are_linked(versions, newcomer, member, policy)
  }

  for member, conversion in placed {
    if member == base or conversion.base != base { continue }
    if not can_link(versions, newcomer, member, policy) { return false }
  }

  true
}
