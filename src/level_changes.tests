import ./levels { Cuts }
import ./linking { Policy }
import ./samples { criteria_of, dropping, version_of }

// Drops some questions, and returns the lines that are printed, with single spaces.
fn changes(versions: [Version], dropped: Str, levels: [(Str, Str, Cuts)]) -> List<Text> {
  policy = Policy { min_shared: 2, min_takers: 1 }
  review = Review(versions, dropping(dropped), policy, criteria_of(levels))
  var page = Page.new()
  add_level_changes(edit page, review)
  page.text().lines().map(line => line.words().list().join(" "))
}

const titles = "Taker Version Old score Score Old level Level Call"

test "without cut scores, a sentence asks for them" {
  expect changes([version_of("a b", ["AA"])], "a", [])
    == ["To see whose level changes, give cut scores with --levels."]
}

test "there's no table if nobody changed, and those who are never placed are still counted" {
  versions = [version_of("a b", ["AA"], "A"), version_of("c d", ["AA", "BB"], "B")]
  expect changes(versions, "a", [("A", "low,high", [2])]) == ["Changed level: 0 of 3 takers."]
}

test "a version that asks no rescored question can gain a level through its link" {
  versions = [
    version_of("s t a b c d e f g h i", ["AAAAAAAAAAA", "BBBBBBBBBBB"], "A"),
    version_of("s t", ["AA", "BB"], "B"),
  ]
  expect changes(versions, "a", [("A", "low,high", [2])]) == [
    titles,
    "taker 1 B 2 2 not placed high unknown",
    "taker 2 B 0 0 not placed low unknown",
    "",
    "Changed level: 2 of 4 takers.",
  ]
}

test "a level that's named \"not placed\" is still a level" {
  versions = [version_of("s t", ["AA", "BB"], "A"), version_of("s t", ["AA", "BB"], "B")]
  expect changes(versions, "s", [("A", "not placed,high", [2])])[1..3]
    == ["taker 1 B 2 1 high not placed -", "taker 2 B 0 0 not placed not placed -"]
}

test "on another version's scale, levels are compared by name, in any case" {
  versions = [
    version_of("s t a b", ["AAAA", "BBBB"], "A"),
    version_of("u v c d", ["AAAA", "BBBB"], "B"),
    version_of("s t u v", ["AAAA", "BBBB"], "C"),
  ]
  expect changes(versions, "s", [("A", "Débutant,Moyen", [2]), ("B", "DÉBUTANT,Avancé", [2])])
    == [titles, "taker 1 C 4 3 Moyen Avancé unknown", "", "Changed level: 1 of 6 takers."]
}
