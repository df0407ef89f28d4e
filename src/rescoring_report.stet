// Lays out what rescoring changed. `before` and `after` are the same versions, in the same order.
import ./exam { Ruling, Rulings, Version, key_text }
import ./page { Page, or_dash }
import ./reliability { Reliability }

pub fn add_rescoring(edit page: Page, before: [Version], after: [Version], rulings: Rulings) {
  page.heading("Rescoring")
  page.columns(
    ["<Question", "<Versions", "<Old key", "<Key"],
    rulings.map((name, ruling) => ruling_row(name, ruling, before)),
  )
  add_reliabilities(edit page, before, after, rulings)
  if after.any(version => version.has_dropped()) {
    page.paragraph(
      "Scaled scores are still out of all the questions asked, so the cut scores stay as they are."
    )
  }
}

fn ruling_row(name: Str, ruling: Ruling, versions: [Version]) -> List<Text> {
  var askers = List<Text>(), old_key = ""
  for version in versions {
    question = version.asked.first_where(asked => asked.name == name) else continue
    askers.push(version.name)
    old_key = key_text(question.key)
  }

  new_key = match ruling {
    :accept(key) => key_text(key)
    :drop => "dropped"
  }

  [name, askers.join(", "), old_key, new_key]
}

fn add_reliabilities(edit page: Page, before: [Version], after: [Version], rulings: Rulings) {
  var rows = List<List<Text>>()
  for index, version in after {
    if not version.asked.any(question => rulings.has(question.name)) { continue }
    rows.push([
      version.name,
      "{version.asked.size}",
      "{version.scored.size}",
      or_dash(Reliability.of(before[index])?.kr20),
      or_dash(Reliability.of(version)?.kr20),
    ])
  }

  page.columns(["<Version", "Asked", "Scored", "Old reliability", "Reliability"], rows)
}
