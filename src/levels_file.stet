// Reads the cut scores, which have a row for each level of a version, from the lowest up.
import unicode
import ./exam { Version }
import ./keys_file { find_version }
import ./levels { Cuts, Levels }
import ./spreadsheet { Row, Spreadsheet }
import ./stats { Points }

// Returns the levels of each version that has any, by its name.
pub fn parse(text: Str, versions: [Version]) -> Map<Text, Levels> {
  file = Spreadsheet.parse(text, versions.map(version => version.name))
  version_column = file.column("version")
  level_column = file.column("level")
  from_column = file.column("from")
  if file.rows.is_empty() { fail file.header.mistake("there are no levels") }

  var by_version = Map<Text, Levels>()
  for row in file.rows {
    version = versions[find_version(versions, row, version_column)]
    name = row.required(level_column)
    from = parse_score(row, row.required(from_column), version)
    if edit by_version.get(version.name) is some(known) {
      add_level(edit known, row, name, from)
    } else if from == 0 {
      by_version[version.name] = Levels { names: [name], cuts: [] }
    } else {
      fail row.mistake("the first level of version {version.name} should be from 0")
    }
  }

  by_version
}

fn parse_score(row: Row, cell: Str, version: Version) -> Points {
  top = version.asked.size
  if cell.to_int() is some(score) and 0 <= score <= top { return Points(score) }
  fail row.mistake("\"{cell}\" isn't a whole score from 0 to {top}")
}

fn add_level(edit known: Levels, row: Row, name: Str, from: Points) {
  if known.names.any(other => unicode.name_key(other) == unicode.name_key(name)) {
    fail row.mistake("level {name} is listed twice")
  }

  if from == 0 or known.cuts.any(cut => cut >= from) {
    fail row.mistake("level {name} should begin above the one before it")
  }

  // allow(slow-guard): a version has only a few levels.
  known = Levels { names: copy known.names + [copy name], cuts: Cuts(copy known.cuts + [from]) }
}
