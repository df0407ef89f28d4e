// Lays out the review as text.
import ./comparison_report { add_comparisons }
import ./exam { Rulings, Version }
import ./level_changes { add_level_changes }
import ./linking { Policy }
import ./page { Page }
import ./placement { Criteria }
import ./placement_report { add_placements }
import ./ranking { Order }
import ./rescoring_report { add_rescoring }
import ./scales { Conversion }
import ./version_report { add_version }

pub data Settings {
  order: Order,
  policy: Policy,
  criteria: Criteria,
  lists_everyone: Bool,
  shows_halves: Bool = false,
  rulings: Rulings = Map(),
}

pub fn write(versions: [Version], settings: Settings) -> Text {
  // The review is of these versions, each rescored if there are any rulings.
  claim before add_review(_, reviewed, used) {
    identical(used, settings)
      and reviewed.size == versions.size
      and every index, version in versions {
        reviewed[index]
          == if settings.rulings.is_empty() { version } else { version.rescored(settings.rulings) }
      }
  }

  // Changes of level go from the review that there would be without rulings to the one that's
  // shown.
  claim before add_level_changes(_, before, after, policy, criteria) {
    identical(before, versions)
      and identical(policy, settings.policy)
      and identical(criteria, settings.criteria)
      and last add_review(_, reviewed, _) returned _
      and identical(reviewed, after)
  }

  var page = Page.new()
  if settings.rulings.is_empty() {
    add_review(edit page, versions, settings)
  } else {
    rescored = versions.map(version => version.rescored(settings.rulings))
    add_review(edit page, rescored, settings)
    add_rescoring(edit page, versions, rescored, settings.rulings)
    add_level_changes(edit page, versions, rescored, settings.policy, settings.criteria)
  }

  add_guide(edit page)
  page.text()
}

fn add_review(edit page: Page, versions: [Version], settings: Settings) {
  // A version is placed by the conversion that was worked out for it, and by the user's criteria.
  claim before placement.place(among, index, to_base, criteria) {
    identical(among, versions)
      and identical(criteria, settings.criteria)
      and identical(settings.criteria.assign_scales(versions, settings.policy).get(index), to_base)
  }

  // The halves are shown only if they're asked for.
  claim before add_version(_, _, _, shows_halves) { shows_halves == settings.shows_halves }

  // The conversion tables show those same scales.
  claim before add_scale(_, _, among, conversions) {
    identical(among, versions)
      and identical(conversions, settings.criteria.assign_scales(versions, settings.policy))
  }

  for version in versions {
    add_version(edit page, version, settings.order, settings.shows_halves)
  }

  add_comparisons(edit page, versions, settings.policy)
  conversions = settings.criteria.assign_scales(versions, settings.policy)
  for base in 0..versions.size { add_scale(edit page, base, versions, conversions) }
  add_placements(edit page, versions, conversions, settings.criteria, settings.lists_everyone)
}

// Adds a conversion table, if any other version is on the scale of `base`, or it has dropped
// questions itself. A base comes before the others on its scale.
fn add_scale(edit page: Page, base: Size, versions: [Version], conversions: [Conversion]) {
  // No score gets into this table from another scale.
  claim before Conversion.scaled(conversion, _, _, _) { conversion.base == base }

  members = List
    .filled_by(versions.size, index => index)
    .filter(
      index => conversions[index].base == base and (index != base or versions[base].has_dropped())
    )
  longest = members.map(index => versions[index].questions.size).max() else return

  var rows = List<List<Text>>()
  for score in 0..=longest {
    var row: List<Text> = ["{score}"]
    for index in members {
      from = versions[index]
      is_possible = score <= from.questions.size
      row.push(if is_possible { "{conversions[index].scaled(score, from, versions)}" } else { "" })
    }

    rows.push(row)
  }

  var titles: List<Text> = ["Score"]
  for index in members { titles.push("From {versions[index].name}") }
  page.heading("What scores are worth on the scale of version {versions[base].name}")
  page.columns(titles, rows)
}

fn add_guide(edit page: Page) {
  page.heading("How to read this")
  page.paragraph("""
    Reliability should be 0.80 or more for placing people, and looks better than it is if many
    didn't reach the end. The standard error is how many points a score is typically off by. A dash
    stands for a figure that the sheets can't give, as when everyone has the same result.
    """)
  page.paragraph("""
    Success is the share of all takers who got the question right, so a late question looks harder
    than it is if people ran out of time. Separation, from -1 to 1, is the correlation between
    getting it right and the score on the other questions, among those who reached it. Hardest and
    Best rank the version's questions by those two figures. A question is backwards if weaker
    learners do better on it, so check its key.
    """)
  page.paragraph("""
    Pull is the same correlation for picking a wrong option. Beside it are the mean scores, on the
    other questions, of those who picked that option and of those who picked the key.
    """)
  page.paragraph("""
    A scaled score is placed as the nearest whole one. It can lie beyond the ends of its scale,
    since a harder or easier version measures further. A placement is too close to call if it's
    within the margin of a border between levels, which is half a point below each cut score. The
    margin doesn't cover errors in the conversion itself. Those can be large if a group was small, or
    if nearly all of it got the shared questions right, or wrong.
    """)
}
