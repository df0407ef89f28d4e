import ./samples { dropping, version_of }

fn section(before: [Version], rulings: Rulings) -> Text {
  var page = Page.new()
  add_rescoring(edit page, before, before.map(version => version.rescored(rulings)), rulings)
  page.text()
}

test "each ruling is listed in order, and then each version that it touches" {
  versions = [
    version_of("a b c", ["AAA", "AAB", "ABB", "BBB"], "Z"),
    version_of("x y", ["AA", "BB"], "Apart"),
    version_of("c x", [], "Unused"),
  ]
  var rulings = dropping("c")
  rulings["a"] = :accept(['A', 'C'])
  expected = """
    Question  Versions   Old key  Key
    c         Z, Unused  A        dropped
    a         Z          A        AC

    Version  Asked  Scored  Old reliability  Reliability
    Z            3       2             0.75         0.73
    Unused       2       1                -            -

    Scaled scores are still out of all the questions asked, so the cut scores stay as they are.
    """
  expect section(versions, rulings).contains("\n\n{expected}\n")
}

test "scaled scores are mentioned only if something is dropped" {
  text = section([version_of("a b", [])], Map.of_pairs([("a", Ruling.accept(['B']))]))
  expect not text.contains("Scaled scores")
}
