import ./samples { Cells, Choice, generated_rulings, generated_version, version_of }

// Each half is given as its right answers and its takers.
fn halves_of(stronger: (Int, Int), weaker: (Int, Int)) -> Halves {
  Halves {
    stronger: Half { correct: stronger.0, takers: stronger.1 },
    weaker: Half { correct: weaker.0, takers: weaker.1 },
  }
}

test "a question can't put its own takers in the stronger half" {
  // The first question has nothing to do with the second. By the totals, its gap would be 100.
  version = version_of("a b", ["AA", "AB", "BA", "BB"])
  expect split(version, 0) == halves_of((1, 2), (1, 2))
}

test "anyone on the median is in neither half" {
  version = version_of("a b c", ["AAA", "AAB", "ABA", "BBB", "ABB"])
  expect split(version, 0) == halves_of((1, 1), (1, 2))
}

test "with an even number of takers, the median is midway between the middle two" {
  version = version_of("a b c d", ["BBBB", "AAAA", "AABB", "AAAB"])
  expect split(version, 0) == halves_of((2, 2), (1, 2))
}

test "a skip or a spoiled mark isn't right, and those who stopped earlier don't move the median" {
  version = version_of("a b c", ["A-A", "AAA", "B*B", "BAB", "B--", "B--", "---"])
  expect split(version, 1) == halves_of((1, 2), (1, 2))
}

test "both halves are empty if all are tied, or nobody reached the question" {
  version = version_of("a b c", ["AA-", "BA-"])
  expect split(version, each(0, 2)) == halves_of((0, 0), (0, 0))
}

expect halves_of((2, 3), (1, 3)).gap() == 0.34
expect halves_of((1, 8), (8, 8)).gap() == -0.87
expect halves_of((0, 0), (1, 1)).gap() is none
expect halves_of((1, 1), (0, 0)).gap() is none

// This finds no median. A taker is above it just if they beat at least half of the group, and below
// it just if at least half beat them.
fn model_halves(sheets: [Cells], choices: [Choice; 5], slot: Int) -> Halves {
  var takers = List<(Int, Bool)>()
  for cells in sheets {
    if cells[slot..].all(cell => cell == :blank) { continue }
    rights = List.filled_by(5, each => choices[each].right_letters.contains(cells[each].letter))
    takers.push(((rights[..slot] + rights[slot + 1..]).count(is_right => is_right), rights[slot]))
  }

  stronger = takers.filter(taker => 2 * takers.count(other => other.0 < taker.0) >= takers.size)
  weaker = takers.filter(taker => 2 * takers.count(other => other.0 > taker.0) >= takers.size)
  halves_of(
    (stronger.count(taker => taker.1), stronger.size),
    (weaker.count(taker => taker.1), weaker.size),
  )
}

test "the halves are a plain model's, however the questions are rescored" (
  sheets: List<Cells>,
  choices: [Choice; 5],
) {
  version = generated_version(sheets).rescored(generated_rulings(choices))
  for at, slot in version.slots {
    expect split(version, at) == model_halves(sheets, choices, slot)
  }
}
