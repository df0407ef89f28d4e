// Puts the report's sections in order. Each is laid out by a module of its own.
import ./comparison_report { add_comparisons }
import ./guide { add_guide }
import ./level_changes { add_level_changes }
import ./page { Page }
import ./placement_report { add_placements }
import ./ranking { Order }
import ./rescoring_report { add_rescoring }
import ./review { Review }
import ./scale_report { add_scale }
import ./version_report { add_version }

pub data Layout { order: Order, lists_everyone: Bool, shows_halves: Bool }

pub fn write(review: Review, layout: Layout) -> Text {
  // The halves are shown only if they're asked for.
  claim before add_version(_, version, _, shows_halves) {
    review.versions.has(version) and shows_halves == layout.shows_halves
  }

  // The conversion tables, the placements and the changes of level all come from this one review.
  claim before add_scale(_, _, versions, conversions) {
    identical(versions, review.versions) and identical(conversions, review.conversions)
  }

  claim before add_placements(_, shown, _) { identical(shown, review) }
  claim before add_level_changes(_, shown) { identical(shown, review) }

  var page = Page.new()
  for version in review.versions {
    add_version(edit page, version, layout.order, layout.shows_halves)
  }

  add_comparisons(edit page, review.versions, review.policy)
  for base in 0..review.versions.size {
    add_scale(edit page, base, review.versions, review.conversions)
  }

  add_placements(edit page, review, layout.lists_everyone)
  if not review.rulings.is_empty() {
    add_rescoring(edit page, review.originals, review.versions, review.rulings)
    add_level_changes(edit page, review)
  }

  add_guide(edit page)
  page.text()
}
