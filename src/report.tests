import ./levels { Levels }
import ./samples { Cells, generated_version }

test "any sheets give a report, with no broken figure" (first: List<Cells>, second: List<Cells>) {
  var levels_by_version = Map<Text, Levels>()
  levels_by_version["A"] = Levels { names: ["low", "middle", "high"], cuts: [1, 5] }
  text = write(
    [generated_version(first, "A"), generated_version(second, "B", "x y c b a")],
    Settings {
      order: :usefulness,
      policy: Policy { min_shared: 1, min_takers: 1 },
      criteria: Criteria { levels_by_version, margin: 1 },
      lists_everyone: true,
    },
  )
  expect not text.contains("NaN") and not text.contains("Infinity")

  // B's takers are placed exactly when it could be compared with A.
  placed = if text.contains("not compared") { first.size } else { first.size + second.size }
  expect text.lines().count(line => line.starts_with("taker ")) == placed
}
