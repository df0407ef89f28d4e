// Lays out what each version's scores are worth on its scale.
import ./exam { Version }
import ./page { Page }
import ./scales { Conversion }

// Adds a conversion table, if any other version is on the scale of `base`, or it has dropped
// questions itself. A base comes before the others on its scale.
pub fn add_scale(edit page: Page, base: Size, versions: [Version], conversions: [Conversion]) {
  // No score gets into this table from another scale.
  claim before Conversion.scaled(conversion, _, _, _) { conversion.base == base }

  members = List
    .filled_by(versions.size, index => index)
    .filter(
      index => conversions[index].base == base and (index != base or versions[base].has_dropped())
    )
  longest = members.map(index => versions[index].scored.size).max() else return

  var rows = List<List<Text>>()
  for score in 0..=longest {
    var row: List<Text> = ["{score}"]
    for index in members {
      from = versions[index]
      is_possible = score <= from.scored.size
      row.push(if is_possible { "{conversions[index].scaled(score, from, versions)}" } else { "" })
    }

    rows.push(row)
  }

  var titles: List<Text> = ["Score"]
  for index in members { titles.push("From {versions[index].name}") }
  page.heading("What scores are worth on the scale of version {versions[base].name}")
  page.columns(titles, rows)
}
