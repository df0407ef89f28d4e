import ./samples { Cells, dropping, generated_version, version_of }

test "a wrong option that the strong learners pick is found, and the weak learners' one isn't" {
  version = version_of("a b c", ["BAA", "BAA", "BAA", "AAD", "CDD", "CDD", "CDD"])
  expect find(version) == [
    Lure {
      question: "a",
      option: 'B',
      key: ['A'],
      pickers: 3,
      pull: 0.94,
      pickers_mean: 2.0,
      correct_mean: 1.0,
    },
  ]
}

test "a lure is found even if nobody was right" {
  lures = find(version_of("a b c", ["BAA", "BAA", "BAA", "CDD"]))
  expect lures.map(lure => (lure.option, lure.correct_mean)) == [('B', none)]
}

test "an accepted option is never a lure, and counts toward the key's score" {
  sheets: List<Str> = ["BAAA", "BAAA", "BAAA", "CAAA", "CAAA", "CAAA", "ADDD", "ADDD", "DDDD"]
  expect find(version_of("a b c d", sheets)).map(lure => lure.option) == ['B', 'C']
  expect find(version_of("a b c d", sheets, key: "AC"))
      .map(lure => (lure.option, lure.correct_mean))
    == [('B', 1.8)]
}

test "a dropped question has no lures, and takes no part in another's" {
  version = version_of("x a b c", ["CBAA", "CBAA", "CBAA", "AAAD", "ACDD", "ACDD", "ACDD"])
  expect find(version).any(lure => lure.question == "x")
  expect find(version.rescored(dropping("x")))
    == find(version_of("a b c", ["BAA", "BAA", "BAA", "AAD", "CDD", "CDD", "CDD"]))
}

test "two people aren't enough" {
  expect find(version_of("a b c", ["BAA", "BAA", "ADD", "ADD"])).is_empty()
}

test "a small group needs a stronger pull" {
  expect stands_out(0.20, 25) and not stands_out(0.19, 25)
  expect stands_out(0.10, 5000) and not stands_out(0.09, 5000)
}

test "a lure's pickers did better on the other questions than the rest did" (sheets: List<Cells>) {
  for lure in find(generated_version(sheets)) {
    at = try ["a", "b", "c", "d", "e"].find(lure.question)
    var pickers = List<Int>(), others = List<Int>()
    for cells in sheets {
      if cells[at..].all(cell => cell == :blank) { continue }
      rest = (cells[..at] + cells[at + 1..]).count(cell => cell == :right)
      if cells[at].letter == "{lure.option}" { pickers.push(rest) } else { others.push(rest) }
    }

    expect lure.option != 'A' and lure.pickers == pickers.size
    expect pickers.sum() * others.size > others.sum() * pickers.size
  }
}
