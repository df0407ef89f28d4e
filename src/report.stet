// Puts the report's sections in order. Each is laid out by a module of its own.
import ./comparison_report { add_comparisons }
import ./exam { Rulings, Version }
import ./guide { add_guide }
import ./level_changes { add_level_changes }
import ./linking { Policy }
import ./page { Page }
import ./placement { Criteria }
import ./placement_report { add_placements }
import ./ranking { Order }
import ./rescoring_report { add_rescoring }
import ./scale_report { add_scale }
import ./version_report { add_version }

pub data Settings {
  order: Order,
  policy: Policy,
  criteria: Criteria,
  lists_everyone: Bool,
  shows_halves: Bool = false,
  rulings: Rulings = Map(),
}

pub fn write(versions: [Version], settings: Settings) -> Text {
  // The review is of these versions, each rescored by the rulings.
  claim before add_review(_, reviewed, used) {
    identical(used, settings)
      and reviewed.size == versions.size
      and every index, version in versions { reviewed[index] == version.rescored(settings.rulings) }
  }

  // Changes of level go from the review that there would be without rulings to the one that's
  // shown.
  claim before add_level_changes(_, before, after, policy, criteria) {
    identical(before, versions)
      and identical(policy, settings.policy)
      and identical(criteria, settings.criteria)
      and last add_review(_, reviewed, _) returned _
      and identical(reviewed, after)
  }

  rescored = versions.map(version => version.rescored(settings.rulings))
  var page = Page.new()
  add_review(edit page, rescored, settings)
  if not settings.rulings.is_empty() {
    add_rescoring(edit page, versions, rescored, settings.rulings)
    add_level_changes(edit page, versions, rescored, settings.policy, settings.criteria)
  }

  add_guide(edit page)
  page.text()
}

fn add_review(edit page: Page, versions: [Version], settings: Settings) {
  // A version is placed by the conversion that was worked out for it, and by the user's criteria.
  claim before placement.place(among, index, to_base, criteria) {
    identical(among, versions)
      and identical(criteria, settings.criteria)
      and identical(settings.criteria.assign_scales(versions, settings.policy).get(index), to_base)
  }

  // The halves are shown only if they're asked for.
  claim before add_version(_, _, _, shows_halves) { shows_halves == settings.shows_halves }

  // The conversion tables show those same scales.
  claim before add_scale(_, _, among, conversions) {
    identical(among, versions)
      and identical(conversions, settings.criteria.assign_scales(versions, settings.policy))
  }

  for version in versions {
    add_version(edit page, version, settings.order, settings.shows_halves)
  }

  add_comparisons(edit page, versions, settings.policy)
  conversions = settings.criteria.assign_scales(versions, settings.policy)
  for base in 0..versions.size { add_scale(edit page, base, versions, conversions) }
  add_placements(edit page, versions, conversions, settings.criteria, settings.lists_everyone)
}
