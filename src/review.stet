// Works out all that depends on more than one version: their order, their scales and everyone's
// placement. That's done once, and the report's sections read it from here.
import ./exam { Rulings, Version }
import ./linking { Policy }
import ./placement { Criteria, Placements }
import ./scales { Conversion, are_cuts_first }

// Each list has an item for each version, in the report's order.
pub type Review {
  pub readonly rulings: Rulings,
  pub readonly policy: Policy,
  pub readonly criteria: Criteria,
  pub readonly originals: List<Version>,  // Scored by the keys.
  pub readonly versions: List<Version>,   // Scored by the rulings, if there are any.
  pub readonly conversions: List<Conversion>,
  pub readonly placements: List<Placements?>,  // None if it has no cut scores to go by.
}
  claim @originals.size == @versions.size == @conversions.size == @placements.size
  claim are_cuts_first(@originals.map(version => @criteria.has_cuts(version)))
  claim every index, original in @originals { @versions[index] == original.rescored(@rulings) }
  claim identical(@conversions, assign_scales(@versions, @policy, @criteria))

  // A version is placed by the conversion that was worked out for it, and by the user's criteria.
  claim every index, to_base in @conversions {
    to_base.base < @versions.size
      and @placements[index] == placement.place(@versions, index, to_base, @criteria)
  }

pub fn Review.new(
  versions: [Version],
  rulings: Rulings,
  policy: Policy,
  criteria: Criteria,
) -> Review {
  claim is_permutation(result.originals, versions)
  claim result.goes_by(rulings, policy, criteria)

  // A version can only join an earlier one's scale, so those with cut scores to lend come first.
  ordered = versions.sorted_by(version => not criteria.has_cuts(version))
  Review.in_order(ordered, rulings, policy, criteria)
}

// Returns the review that the same command would give without --rescore.
pub fn Review.without_rulings(self) -> Review {
  claim result.originals == @originals and result.rulings.is_empty()
  claim result.policy == @policy and identical(result.criteria, @criteria)

  Review.in_order(@originals, Rulings(), @policy, @criteria)
}

pub spec fn Review.goes_by(self, rulings: Rulings, policy: Policy, criteria: Criteria) -> Bool {
  identical(@rulings, rulings) and @policy == policy and identical(@criteria, criteria)
}

fn Review.in_order(
  take originals: List<Version>,
  rulings: Rulings,
  policy: Policy,
  criteria: Criteria,
) -> Review {
  proved require are_cuts_first(originals.map(version => criteria.has_cuts(version)))
  claim result.originals == originals and result.goes_by(rulings, policy, criteria)

  versions = originals.map(version => version.rescored(rulings))
  conversions = assign_scales(versions, policy, criteria)
  placements = List.filled_by(
    versions.size,
    index => placement.place(versions, index, conversions[index], criteria),
  )
  Review { rulings, policy, criteria, originals, versions, conversions, placements }
}

fn assign_scales(versions: [Version], policy: Policy, criteria: Criteria) -> List<Conversion> {
  proved require are_cuts_first(versions.map(version => criteria.has_cuts(version)))

  scales.assign(versions, versions.map(version => criteria.has_cuts(version)), policy)
}
