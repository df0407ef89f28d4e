// Sorts the versions into scales. A scale counts in the points of its first version, its base, out
// of all the questions that it asks.
import ./exam { Version }
import ./fraction { Fraction, is_nearest }
import ./linking { Link, Policy, are_balanced, have_same_lead, share_enough }

// Two versions are on one scale if they have the same base, which is a position in their list.
pub data Conversion { base: Size, link: Link }

pub type Points = Decimal(1)

pub fn points(value: F64) -> Points {
  Points.from_float(value, :half_up) else panic("a score is finite")
}

pub fn Conversion.own_scale(index: Size) -> Conversion {
  Conversion { base: index, link: Link.identity() }
}

// Whether these points are a score's share of its version, shifted by a link, out of all the
// questions that the base asks.
pub spec fn is_worth(scaled: Points, score: Int, from: Version, link: Link, base: Version) -> Bool {
  (length, shift) = (from.questions.size, link.shift)
  is_nearest(
    scaled.units,
    10 * base.asked.size * (score * shift.denominator + shift.numerator * length),
    length * shift.denominator,
  )
}

// This makes up for the base's dropped questions, so that its cut scores can stay as they're
// written.
pub fn Conversion.scaled(self, score: Int, from: Version, versions: [Version]) -> Points {
  require @base < versions.size
  claim is_worth(result, score, from, @link, versions[@base])

  share = @link.convert(Fraction(score, from.questions.size))
  share.times(versions[@base].asked.size).rounded<Points>()
}

// If two groups have the same lead, converting between their versions changes no percentage.
pub proof fn same_lead_keeps_shares(
  from: Version,
  base: Version,
  policy: Policy,
  score: Int,
  scaled: Points,
) {
  require have_same_lead(from, base)
  claim if linking.compare(from, base, policy) returns comparison and comparison is :linked(link) {
    link.shift.numerator == 0
      and if is_worth(scaled, score, from, link, base) {
        is_nearest(scaled.units, 10 * base.asked.size * score, from.questions.size)
      }
  }
}

// A distance between two of a version's scores, times the questions that the base asks over those
// that the version scores.
pub spec fn gap_on(base: Version, gap: F64, from: Version) -> Points? {
  Points.from_float((gap * F64(base.asked.size) / F64(from.questions.size)).round_to(9), :half_up)
}

// Converts a distance between two scores, such as a standard error.
pub fn Conversion.scaled_gap(self, gap: F64, from: Version, versions: [Version]) -> Points {
  require @base < versions.size
  claim result == gap_on(versions[@base], gap, from)

  points((gap * F64(versions[@base].asked.size) / F64(from.questions.size)).round_to(9))
}

// Puts each version on the first scale that it can join, or else makes it the base of a new one.
pub fn assign(versions: [Version], policy: Policy) -> List<Conversion> {
  claim result.size == versions.size
  claim every index, conversion in result {
    conversion.base <= index and result[conversion.base].base == conversion.base
  }

  // Versions with too few shared questions are never on one scale, even by way of a third.
  claim every later in 0..versions.size {
    every earlier in 0..later {
      if result[earlier].base == result[later].base {
        share_enough(versions[later], versions[earlier], policy)
      }
    }
  }

  // Nor are two whose shared questions are over 20 points easier or harder than either version.
  claim every later in 0..versions.size {
    every earlier in 0..later {
      if result[earlier].base == result[later].base {
        are_balanced(versions[later], versions[earlier])
      }
    }
  }

  // Each version is converted by its own link to its base, and a base's scores stay as they are.
  claim every index, conversion in result {
    if conversion.base == index {
      identical(conversion.link, Link.identity())
    } else {
      identical(
        linking.compare(versions[index], versions[conversion.base], policy),
        :linked(conversion.link),
      )
    }
  }

  // A version starts a new scale only if each earlier one has a member that it can't be linked to.
  claim every index, conversion in result {
    every base in 0..index {
      if conversion.base == index and result[base].base == base {
        any member in 0..index {
          result[member].base == base
            and linking.compare(versions[index], versions[member], policy) is :refused(_)
        }
      }
    }
  }

  var conversions = List<Conversion>()
  for index in 0..versions.size {
    joined = first_open_scale(versions, conversions, policy)
    conversions.push(joined else Conversion.own_scale(index))
  }

  conversions
}

// Looks for a scale for the next version after those that are `placed`.
fn first_open_scale(versions: [Version], placed: [Conversion], policy: Policy) -> Conversion? {
  require placed.size < versions.size
  claim if result is some(found) {
    found.base < placed.size
      and placed[found.base].base == found.base
      and every member in 0..placed.size {
        if placed[member].base == found.base {
          share_enough(versions[placed.size], versions[member], policy)
            and are_balanced(versions[placed.size], versions[member])
        }
      }
  }

  claim if result is some(found) {
    identical(
      linking.compare(versions[placed.size], versions[found.base], policy),
      :linked(found.link),
    )
  }

  claim every base in 0..placed.size {
    if result is none and placed[base].base == base {
      any member in 0..placed.size {
        placed[member].base == base
          and linking.compare(versions[placed.size], versions[member], policy) is :refused(_)
      }
    }
  }

  newcomer = versions[placed.size]
  var open = List<Conversion>(), closed = Set<Size>()
  for member, conversion in placed {
    invariant every seen in 0..member {
      closed.has(placed[seen].base)
        or (share_enough(newcomer, versions[seen], policy)
          and are_balanced(newcomer, versions[seen]))
    }

    invariant every offer in open {
      offer.base < member
        and identical(linking.compare(newcomer, versions[offer.base], policy), :linked(offer.link))
    }

    invariant every base in 0..member {
      placed[base].base != base or closed.has(base) or any offer in open { offer.base == base }
    }

    invariant every base in closed {
      any seen in 0..member {
        placed[seen].base == base
          and linking.compare(newcomer, versions[seen], policy) is :refused(_)
      }
    }

    match linking.compare(newcomer, versions[member], policy) {
      :linked(link) => if conversion.base == member { open.push(Conversion { base: member, link }) }
      :refused(_) => _ = closed.add(conversion.base)
    }
  }

  open.first_where(conversion => not closed.has(conversion.base))
}
